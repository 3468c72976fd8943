{"id":"mansard-in-pieces","width":4000,"height":3000,"focal_px":2000,"segments":[[375,1722,386.455,1911.67],[386.455,1911.67,397.91,2101.34],[397.91,2101.34,409.365,2291.01],[409.365,2291.01,420.82,2480.68],[1234,1990,1241.16,2178.33],[1241.16,2178.33,1248.32,2366.66],[1248.32,2366.66,1255.48,2554.99],[1255.48,2554.99,1262.64,2743.32],[2045,1242,2048.105,1434.07],[2048.105,1434.07,2051.21,1626.14],[2051.21,1626.14,2054.315,1818.21],[2054.315,1818.21,2057.42,2010.28],[2817,894,2816.245,1087.81],[2816.245,1087.81,2815.49,1281.62],[2815.49,1281.62,2814.735,1475.43],[2814.735,1475.43,2813.98,1669.24],[3645,388,3640.105,584.34],[3640.105,584.34,3635.21,780.68],[3635.21,780.68,3630.315,977.02],[3630.315,977.02,3625.42,1173.36],[1026,2181,1193.82,1503.24],[3318,2465,3439.98,1781.56],[3681,2801,3795.72,2110.84],[1295,2502,1457.44,1817.82],[3544,2135,3661.46,1458.16],[382,2947,562.7,2253.92],[2909,2736,3039.16,2047.14],[2506,2021,2644.22,1346.44],[2324,908,2465.86,255.7],[3963,583,3368.705,752.74],[1834,373,1556.8,746.68],[2004,446,1646.8,812.7],[1362,2213,1190.65,1751.85],[3274,2470,2765.7,2226.43],[3268,1576,2761.08,1538.05],[367,2780,638.83,2246.09],[3450,328,2877.36,587.92],[3431,2888,3938.825,2826.025],[2137,964,2662.07,1170.57],[1845,2017,2364.72,2081.32],[2868,1463,3264.96,1593.8],[2509,472,2949.04,721.72],[995,66,1487.195,302.265]]}
{"id":"five-posts","width":160,"height":120,"focal_px":100,"segments":[[11,17,12.2925,28.6325],[12.2925,28.6325,13.585,40.265],[13.585,40.265,14.8775,51.8975],[14.8775,51.8975,16.17,63.53],[16.17,63.53,17.4625,75.1625],[17.4625,75.1625,18.755,86.795],[18.755,86.795,20.0475,98.4275],[20.0475,98.4275,21.34,110.06],[44,9,44.915,21.81],[44.915,21.81,45.83,34.62],[45.83,34.62,46.745,47.43],[46.745,47.43,47.66,60.24],[47.66,60.24,48.575,73.05],[48.575,73.05,49.49,85.86],[49.49,85.86,50.405,98.67],[50.405,98.67,51.32,111.48],[82,18,82.345,30.675],[82.345,30.675,82.69,43.35],[82.69,43.35,83.035,56.025],[83.035,56.025,83.38,68.7],[83.38,68.7,83.725,81.375],[83.725,81.375,84.07,94.05],[84.07,94.05,84.415,106.725],[84.415,106.725,84.76,119.4],[113,10,112.875,23.328125],[112.875,23.328125,112.75,36.65625],[112.75,36.65625,112.625,49.984375],[112.625,49.984375,112.5,63.3125],[112.5,63.3125,112.375,76.640625],[112.375,76.640625,112.25,89.96875],[112.25,89.96875,112.125,103.296875],[112.125,103.296875,112,116.625],[146,14,145.410625,26.204375],[145.410625,26.204375,144.82125,38.40875],[144.82125,38.40875,144.231875,50.613125],[144.231875,50.613125,143.6425,62.8175],[143.6425,62.8175,143.053125,75.021875],[143.053125,75.021875,142.46375,87.22625],[142.46375,87.22625,141.874375,99.430625],[141.874375,99.430625,141.285,111.635],[85,108,113.495,94.88],[4,93,34.8,86.14],[85,54,119.75,51.5],[25,100,54.85,91.6],[56,5,89.6,12.8],[6,15,39.79,19.495],[15,119,47.395,107.375],[77,44,109.34,44],[120,107,150.16,88.73],[71,17,101.6,22.4],[99,95,129,82.76],[102,111,131.89,94.585],[119,6,151.55,17.78],[106,24,74.475,32.45],[21,107,14.04,73.94],[106,40,78.355,42.85],[135,78,106.65,71.7],[46,12,23.8,34.8],[101,80,73.86,71.15],[70,116,48.65,92.9],[29,110,19.5,81.5],[133,104,102.62,90.77],[88,14,56.005,28.58],[71,108,50.54,88.86]]}
{"id":"four-posts","width":160,"height":120,"focal_px":100,"segments":[[11,17,12.2925,28.6325],[12.2925,28.6325,13.585,40.265],[13.585,40.265,14.8775,51.8975],[14.8775,51.8975,16.17,63.53],[16.17,63.53,17.4625,75.1625],[17.4625,75.1625,18.755,86.795],[18.755,86.795,20.0475,98.4275],[20.0475,98.4275,21.34,110.06],[44,9,44.915,21.81],[44.915,21.81,45.83,34.62],[45.83,34.62,46.745,47.43],[46.745,47.43,47.66,60.24],[47.66,60.24,48.575,73.05],[48.575,73.05,49.49,85.86],[49.49,85.86,50.405,98.67],[50.405,98.67,51.32,111.48],[113,10,112.875,23.328125],[112.875,23.328125,112.75,36.65625],[112.75,36.65625,112.625,49.984375],[112.625,49.984375,112.5,63.3125],[112.5,63.3125,112.375,76.640625],[112.375,76.640625,112.25,89.96875],[112.25,89.96875,112.125,103.296875],[112.125,103.296875,112,116.625],[146,14,145.410625,26.204375],[145.410625,26.204375,144.82125,38.40875],[144.82125,38.40875,144.231875,50.613125],[144.231875,50.613125,143.6425,62.8175],[143.6425,62.8175,143.053125,75.021875],[143.053125,75.021875,142.46375,87.22625],[142.46375,87.22625,141.874375,99.430625],[141.874375,99.430625,141.285,111.635],[85,108,113.495,94.88],[4,93,34.8,86.14],[85,54,119.75,51.5],[25,100,54.85,91.6],[56,5,89.6,12.8],[6,15,39.79,19.495],[15,119,47.395,107.375],[77,44,109.34,44],[120,107,150.16,88.73],[71,17,101.6,22.4],[99,95,129,82.76],[102,111,131.89,94.585],[119,6,151.55,17.78],[106,24,74.475,32.45],[21,107,14.04,73.94],[106,40,78.355,42.85],[135,78,106.65,71.7],[46,12,23.8,34.8],[101,80,73.86,71.15],[70,116,48.65,92.9],[29,110,19.5,81.5],[133,104,102.62,90.77],[88,14,56.005,28.58],[71,108,50.54,88.86]]}
