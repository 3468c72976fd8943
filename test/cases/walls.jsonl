{"id":"mansard-in-pieces","width":4000,"height":3000,"focal_px":2000,"segments":[[375,1722,386.455,1911.67],[386.455,1911.67,397.91,2101.34],[397.91,2101.34,409.365,2291.01],[409.365,2291.01,420.82,2480.68],[1234,1990,1241.16,2178.33],[1241.16,2178.33,1248.32,2366.66],[1248.32,2366.66,1255.48,2554.99],[1255.48,2554.99,1262.64,2743.32],[2045,1242,2048.105,1434.07],[2048.105,1434.07,2051.21,1626.14],[2051.21,1626.14,2054.315,1818.21],[2054.315,1818.21,2057.42,2010.28],[2817,894,2816.245,1087.81],[2816.245,1087.81,2815.49,1281.62],[2815.49,1281.62,2814.735,1475.43],[2814.735,1475.43,2813.98,1669.24],[3645,388,3640.105,584.34],[3640.105,584.34,3635.21,780.68],[3635.21,780.68,3630.315,977.02],[3630.315,977.02,3625.42,1173.36],[1026,2181,1193.82,1503.24],[3318,2465,3439.98,1781.56],[3681,2801,3795.72,2110.84],[1295,2502,1457.44,1817.82],[3544,2135,3661.46,1458.16],[382,2947,562.7,2253.92],[2909,2736,3039.16,2047.14],[2506,2021,2644.22,1346.44],[2324,908,2465.86,255.7],[3963,583,3368.705,752.74],[1834,373,1556.8,746.68],[2004,446,1646.8,812.7],[1362,2213,1190.65,1751.85],[3274,2470,2765.7,2226.43],[3268,1576,2761.08,1538.05],[367,2780,638.83,2246.09],[3450,328,2877.36,587.92],[3431,2888,3938.825,2826.025],[2137,964,2662.07,1170.57],[1845,2017,2364.72,2081.32],[2868,1463,3264.96,1593.8],[2509,472,2949.04,721.72],[995,66,1487.195,302.265]]}
{"status":"review","id":"mansard-in-pieces","transform":{"to_corrected":[[1.000000000000,0.000000000000,0.000000000000],[0.000000000000,1.000000000000,0.000000000000],[0.000000000000,0.000000000000,1.000000000000]],"to_original":[[1.000000000000,0.000000000000,0.000000000000],[0.000000000000,1.000000000000,0.000000000000],[0.000000000000,0.000000000000,1.000000000000]]},"crop":{"left":0,"top":0,"right":4000,"bottom":3000},"vanishing_points":[{"point":[2666,39656,1],"segments":[0,1,2,3,4,5,6,7,8,9,10,11,12,13,14,15,16,17,18,19]},{"point":[9417,-31707,1],"segments":[20,21,22,23,24,25,26,27,28]},{"point":[1064,1411,1],"segments":[29,30,31,32,33,34,35,36]},{"point":[6176,2553,1],"segments":[37,38,39,40,41,42]}],"reason":"ambiguous_vertical"}
{"id":"five-posts","width":160,"height":120,"focal_px":100,"segments":[[11,17,12.2925,28.6325],[12.2925,28.6325,13.585,40.265],[13.585,40.265,14.8775,51.8975],[14.8775,51.8975,16.17,63.53],[16.17,63.53,17.4625,75.1625],[17.4625,75.1625,18.755,86.795],[18.755,86.795,20.0475,98.4275],[20.0475,98.4275,21.34,110.06],[44,9,44.915,21.81],[44.915,21.81,45.83,34.62],[45.83,34.62,46.745,47.43],[46.745,47.43,47.66,60.24],[47.66,60.24,48.575,73.05],[48.575,73.05,49.49,85.86],[49.49,85.86,50.405,98.67],[50.405,98.67,51.32,111.48],[82,18,82.345,30.675],[82.345,30.675,82.69,43.35],[82.69,43.35,83.035,56.025],[83.035,56.025,83.38,68.7],[83.38,68.7,83.725,81.375],[83.725,81.375,84.07,94.05],[84.07,94.05,84.415,106.725],[84.415,106.725,84.76,119.4],[113,10,112.875,23.328125],[112.875,23.328125,112.75,36.65625],[112.75,36.65625,112.625,49.984375],[112.625,49.984375,112.5,63.3125],[112.5,63.3125,112.375,76.640625],[112.375,76.640625,112.25,89.96875],[112.25,89.96875,112.125,103.296875],[112.125,103.296875,112,116.625],[146,14,145.410625,26.204375],[145.410625,26.204375,144.82125,38.40875],[144.82125,38.40875,144.231875,50.613125],[144.231875,50.613125,143.6425,62.8175],[143.6425,62.8175,143.053125,75.021875],[143.053125,75.021875,142.46375,87.22625],[142.46375,87.22625,141.874375,99.430625],[141.874375,99.430625,141.285,111.635],[85,108,113.495,94.88],[4,93,34.8,86.14],[85,54,119.75,51.5],[25,100,54.85,91.6],[56,5,89.6,12.8],[6,15,39.79,19.495],[15,119,47.395,107.375],[77,44,109.34,44],[120,107,150.16,88.73],[71,17,101.6,22.4],[99,95,129,82.76],[102,111,131.89,94.585],[119,6,151.55,17.78],[106,24,74.475,32.45],[21,107,14.04,73.94],[106,40,78.355,42.85],[135,78,106.65,71.7],[46,12,23.8,34.8],[101,80,73.86,71.15],[70,116,48.65,92.9],[29,110,19.5,81.5],[133,104,102.62,90.77],[88,14,56.005,28.58],[71,108,50.54,88.86]]}
{"status":"straightened","id":"five-posts","transform":{"to_corrected":[[0.996417022208,-0.130648101563,8.125524317156],[0.029034292604,0.932581478446,1.722367884902],[-0.000038733627,-0.001244124109,1.077746136708]],"to_original":[[0.999515712392,0.129695472577,-7.742985345966],[-0.031118172864,1.065973265088,-1.468942076170],[0.000000000000,0.001235194977,0.925888301384]]},"crop":{"left":7,"top":8,"right":156,"bottom":120},"vanishing_points":[{"point":[105,863,1],"segments":[0,1,2,3,4,5,6,7,8,9,10,11,12,13,14,15,16,17,18,19,20,21,22,23,24,25,26,27,28,29,30,31,32,33,34,35,36,37,38,39]},{"point":[224,44,1],"segments":[40,41,42,43,44,45,46,47,48,49,50,51,52]},{"point":[9,50,1],"segments":[53,54,55,56,57,58,59,60,61,62,63]}],"tilt_degrees":-7.1,"roll_degrees":1.78,"focal_px":100,"focal_source":"given","vertical":0}
{"id":"four-posts","width":160,"height":120,"focal_px":100,"segments":[[11,17,12.2925,28.6325],[12.2925,28.6325,13.585,40.265],[13.585,40.265,14.8775,51.8975],[14.8775,51.8975,16.17,63.53],[16.17,63.53,17.4625,75.1625],[17.4625,75.1625,18.755,86.795],[18.755,86.795,20.0475,98.4275],[20.0475,98.4275,21.34,110.06],[44,9,44.915,21.81],[44.915,21.81,45.83,34.62],[45.83,34.62,46.745,47.43],[46.745,47.43,47.66,60.24],[47.66,60.24,48.575,73.05],[48.575,73.05,49.49,85.86],[49.49,85.86,50.405,98.67],[50.405,98.67,51.32,111.48],[113,10,112.875,23.328125],[112.875,23.328125,112.75,36.65625],[112.75,36.65625,112.625,49.984375],[112.625,49.984375,112.5,63.3125],[112.5,63.3125,112.375,76.640625],[112.375,76.640625,112.25,89.96875],[112.25,89.96875,112.125,103.296875],[112.125,103.296875,112,116.625],[146,14,145.410625,26.204375],[145.410625,26.204375,144.82125,38.40875],[144.82125,38.40875,144.231875,50.613125],[144.231875,50.613125,143.6425,62.8175],[143.6425,62.8175,143.053125,75.021875],[143.053125,75.021875,142.46375,87.22625],[142.46375,87.22625,141.874375,99.430625],[141.874375,99.430625,141.285,111.635],[85,108,113.495,94.88],[4,93,34.8,86.14],[85,54,119.75,51.5],[25,100,54.85,91.6],[56,5,89.6,12.8],[6,15,39.79,19.495],[15,119,47.395,107.375],[77,44,109.34,44],[120,107,150.16,88.73],[71,17,101.6,22.4],[99,95,129,82.76],[102,111,131.89,94.585],[119,6,151.55,17.78],[106,24,74.475,32.45],[21,107,14.04,73.94],[106,40,78.355,42.85],[135,78,106.65,71.7],[46,12,23.8,34.8],[101,80,73.86,71.15],[70,116,48.65,92.9],[29,110,19.5,81.5],[133,104,102.62,90.77],[88,14,56.005,28.58],[71,108,50.54,88.86]]}
{"status":"review","id":"four-posts","transform":{"to_corrected":[[1.000000000000,0.000000000000,0.000000000000],[0.000000000000,1.000000000000,0.000000000000],[0.000000000000,0.000000000000,1.000000000000]],"to_original":[[1.000000000000,0.000000000000,0.000000000000],[0.000000000000,1.000000000000,0.000000000000],[0.000000000000,0.000000000000,1.000000000000]]},"crop":{"left":0,"top":0,"right":160,"bottom":120},"vanishing_points":[{"point":[105,863,1],"segments":[0,1,2,3,4,5,6,7,8,9,10,11,12,13,14,15,16,17,18,19,20,21,22,23,24,25,26,27,28,29,30,31]},{"point":[224,44,1],"segments":[32,33,34,35,36,37,38,39,40,41,42,43,44]},{"point":[9,50,1],"segments":[45,46,47,48,49,50,51,52,53,54,55]}],"reason":"too_few_verticals"}
{"id":"cluttered-mansard","width":4000,"height":3000,"focal_px":2000,"segments":[[375,1722,409.365,2291.01],[1234,1990,1255.48,2554.99],[2045,1242,2054.315,1818.21],[2817,894,2814.735,1475.43],[3645,388,3630.315,977.02],[1026,2181,1235.775,1333.8],[3318,2465,3470.475,1610.7],[3681,2801,3795.72,2110.84],[1295,2502,1498.05,1646.775],[3544,2135,3661.46,1458.16],[382,2947,607.875,2080.65],[2909,2736,3039.16,2047.14],[2506,2021,2678.775,1177.8],[2324,908,2465.86,255.7],[991,1189,1159.52,531.08],[2137,964,2319,147.225],[2868,1463,2998.98,799.6],[490,1602,668.54,935.82],[3837,2782,3920.7,2264.665],[1743,2541,1417.08,1998.6],[2649,1233,1951.6,1311.32],[738,250,941.75,975.625],[161,2443,576.38,1968.28],[3704,2996,3070.4,2615.6],[3695,2333,3076.715,2116.33],[2755,833,1909.5,1122],[237,2769,571.935,2219.01],[2790,1678,1927,1544.5],[3583,2083,2739.135,1857.88],[2658,1462,1940.7,1439.05],[2693,1027,3285.11,1286.42],[2829,50,3414.725,488.025],[323,1375,1142.42,1539.92],[2229,1150,2840.785,1367.465],[1179,2758,1878.58,2729.3],[542,2931,1246.25,2883.75],[3065,1697,3889.415,1923.84],[913,2610,1649.82,2602.02],[1697,129,2324.06,468.36],[2874,2324,2267,2667],[2025,1335,1805,1872],[3313,1700,3655,2532],[2593,341,2791,18],[60,1645,583,1473],[13,874,763,942],[3369,2767,3016,2703],[1146,2820,1503,2771],[3497,1624,3279,1399],[3743,1855,3857,1503],[2641,1421,2935,1681],[3486,76,3895,187],[1063,2287,857,2765],[1878,2622,1122,2947],[730,851,393,1185],[567,618,500,1116],[146,168,98,555],[2389,1185,1816,1870],[531,1201,1085,1689],[3824,197,3534,958],[2984,290,2724,1048],[1225,1698,1719,2100],[1970,1941,1565,2606],[3327,1407,3589,1667],[2814,637,3406,310],[811,905,1093,1019],[2001,2395,1906,1975],[342,1508,510,2392],[2397,682,1929,898],[261,2875,867,2981],[1050,848,482,152],[3266,884,3007,630],[1877,1548,1363,2156],[429,2442,816,2400],[2029,2782,2457,2536],[2041,2042,1496,1423],[2223,2497,2501,2369],[2890,1303,3023,1011],[1887,1520,1047,1494],[3059,1746,3411,1510]]}
{"status":"review","id":"cluttered-mansard","transform":{"to_corrected":[[1.000000000000,0.000000000000,0.000000000000],[0.000000000000,1.000000000000,0.000000000000],[0.000000000000,0.000000000000,1.000000000000]],"to_original":[[1.000000000000,0.000000000000,0.000000000000],[0.000000000000,1.000000000000,0.000000000000],[0.000000000000,0.000000000000,1.000000000000]]},"crop":{"left":0,"top":0,"right":4000,"bottom":3000},"vanishing_points":[{"point":[9417,-31707,1],"segments":[5,6,7,8,9,10,11,12,13,14,15,16,17,18]},{"point":[1064,1411,1],"segments":[19,20,21,22,23,24,25,26,27,28,29]},{"point":[6176,2553,1],"segments":[30,31,32,33,34,35,36,37,38]}],"reason":"ambiguous_vertical"}
{"id":"up-the-stairs","width":4000,"height":3000,"focal_px":2000,"segments":[[3458,1577,3057.05,851.825],[2094,1990,2071.91,1273.25],[1466,2389,1599.5,1526.75],[894,2067,1109.67,1457.235],[1026,2181,1284.11,1322.135],[3318,2465,3014.86,1654.25],[3681,2801,3403.635,2163.935],[1295,2502,1450.1,1718.36],[3544,2135,3379.525,2799.65],[2506,2021,2396.275,2873.72],[1364,999,1362.96,1798.84],[2882,257,2790.14,901.4],[2324,908,2260.755,1563.785],[1178,1822,1190.11,2464.25],[3268,1576,3133.81,2235.47],[991,1189,1014.4,1826.52],[2137,964,2070.19,1816.805],[3890,1717,3686.88,2459.4],[1845,2017,2574.125,2043.15],[2868,1463,3430.84,1495],[2509,472,3221.525,536.775],[995,66,1745.375,140.925],[479,2889,1089.62,2892.48],[3254,698,3947.9,757.125],[772,2483,1679.14,2500.4],[490,1602,1100.4,1631.22],[88,797,1015.66,864.98],[2649,1233,3358.025,1278.75],[2755,833,3602.65,899.9],[2829,50,3533.525,125.325],[2909,2759,3611.525,2766.6],[2874,2324,2391.76,2649.16],[2712,2904,2207.64,2989.86],[645,1828,1052.88,2272.6],[0,159,311.15,667.2],[1278,1912,1480.5,2378.155],[3369,1700,2963.295,2047.565]]}
{"status":"review","id":"up-the-stairs","transform":{"to_corrected":[[1.000000000000,0.000000000000,0.000000000000],[0.000000000000,1.000000000000,0.000000000000],[0.000000000000,0.000000000000,1.000000000000]],"to_original":[[1.000000000000,0.000000000000,0.000000000000],[0.000000000000,1.000000000000,0.000000000000],[0.000000000000,0.000000000000,1.000000000000]]},"crop":{"left":0,"top":0,"right":4000,"bottom":3000},"vanishing_points":[{"point":[31010,3063,1],"segments":[18,19,20,21,22,23,24,25,26,27,28,29,30]},{"point":[1351,10997,1],"segments":[8,9,10,11,12,13,14,15,16,17]},{"point":[2000,-1060,1],"segments":[0,1,2,3,4,5,6,7]},{"point":[1778,3063,1],"segments":[31,32,33,34,35,36]}],"reason":"ambiguous_vertical"}
{"id":"no-lens","width":4000,"height":3000,"segments":[[3458,1577,3057.05,851.825],[2094,1990,2071.91,1273.25],[1466,2389,1599.5,1526.75],[894,2067,1109.67,1457.235],[1026,2181,1284.11,1322.135],[3318,2465,3014.86,1654.25],[3681,2801,3403.635,2163.935],[1295,2502,1450.1,1718.36],[3544,2135,3379.525,2799.65],[2506,2021,2396.275,2873.72],[1364,999,1362.96,1798.84],[2882,257,2790.14,901.4],[2324,908,2260.755,1563.785],[1178,1822,1190.11,2464.25],[3268,1576,3133.81,2235.47],[991,1189,1014.4,1826.52],[2137,964,2070.19,1816.805],[3890,1717,3686.88,2459.4],[1845,2017,2574.125,2043.15],[2868,1463,3430.84,1495],[2509,472,3221.525,536.775],[995,66,1745.375,140.925],[479,2889,1089.62,2892.48],[3254,698,3947.9,757.125],[772,2483,1679.14,2500.4],[490,1602,1100.4,1631.22],[88,797,1015.66,864.98],[2649,1233,3358.025,1278.75],[2755,833,3602.65,899.9],[2829,50,3533.525,125.325],[2909,2759,3611.525,2766.6],[2874,2324,2391.76,2649.16],[2712,2904,2207.64,2989.86],[645,1828,1052.88,2272.6],[0,159,311.15,667.2],[1278,1912,1480.5,2378.155],[3369,1700,2963.295,2047.565]]}
{"status":"review","id":"no-lens","transform":{"to_corrected":[[1.000000000000,0.000000000000,0.000000000000],[0.000000000000,1.000000000000,0.000000000000],[0.000000000000,0.000000000000,1.000000000000]],"to_original":[[1.000000000000,0.000000000000,0.000000000000],[0.000000000000,1.000000000000,0.000000000000],[0.000000000000,0.000000000000,1.000000000000]]},"crop":{"left":0,"top":0,"right":4000,"bottom":3000},"vanishing_points":[{"point":[31010,3063,1],"segments":[18,19,20,21,22,23,24,25,26,27,28,29,30]},{"point":[1351,10997,1],"segments":[8,9,10,11,12,13,14,15,16,17]},{"point":[2000,-1060,1],"segments":[0,1,2,3,4,5,6,7]},{"point":[1778,3063,1],"segments":[31,32,33,34,35,36]}],"reason":"ambiguous_vertical"}
{"id":"gable","width":160,"height":120,"focal_px":100,"segments":[[11,17,17.58,76.22],[27,9,33.24,77.32],[45,40,49.8,105.84],[66,33,68.535,86.95],[81,51,82.92,115.96],[99,18,99.48,85.6],[113,10,112.36,78.24],[129,37,127.08,103.08],[148,56,144.99,112.49],[98,40,57.34,44.815],[74,23,40.98,39.51],[33,112,26.73,76.09],[9,107,16.8,72.2],[138,87,100.88,74.84],[60,108,39.86,76.73],[150,105,109.04,87.08],[85,108,57.91,82.63],[4,93,29.5,65.8],[56,47,84.52,15.49],[85,54,111.28,20.28],[25,100,48.715,72.205],[136,77,156.16,40.52],[139,54,159.625,18.875],[66,8,85.75,32.875],[77,44,99.785,69.265],[15,64,43.215,83.305],[100,25,118.6,52.3],[145,21,159.615,55.41]]}
{"status":"review","id":"gable","transform":{"to_corrected":[[1.000000000000,0.000000000000,0.000000000000],[0.000000000000,1.000000000000,0.000000000000],[0.000000000000,0.000000000000,1.000000000000]],"to_original":[[1.000000000000,0.000000000000,0.000000000000],[0.000000000000,1.000000000000,0.000000000000],[0.000000000000,0.000000000000,1.000000000000]]},"crop":{"left":0,"top":0,"right":160,"bottom":120},"vanishing_points":[{"point":[105,863,1],"segments":[0,1,2,3,4,5,6,7,8]},{"point":[22,49,1],"segments":[9,10,11,12,13,14,15,16]},{"point":[304,-227,1],"segments":[17,18,19,20,21,22]},{"point":[224,207,1],"segments":[23,24,25,26,27]}],"reason":"ambiguous_vertical"}
{"id":"gable-marked","width":160,"height":120,"focal_px":100,"plumb":[0,4,8],"segments":[[11,17,17.58,76.22],[27,9,33.24,77.32],[45,40,49.8,105.84],[66,33,68.535,86.95],[81,51,82.92,115.96],[99,18,99.48,85.6],[113,10,112.36,78.24],[129,37,127.08,103.08],[148,56,144.99,112.49],[98,40,57.34,44.815],[74,23,40.98,39.51],[33,112,26.73,76.09],[9,107,16.8,72.2],[138,87,100.88,74.84],[60,108,39.86,76.73],[150,105,109.04,87.08],[85,108,57.91,82.63],[4,93,29.5,65.8],[56,47,84.52,15.49],[85,54,111.28,20.28],[25,100,48.715,72.205],[136,77,156.16,40.52],[139,54,159.625,18.875],[66,8,85.75,32.875],[77,44,99.785,69.265],[15,64,43.215,83.305],[100,25,118.6,52.3],[145,21,159.615,55.41]]}
{"status":"straightened","id":"gable-marked","marked":true,"transform":{"to_corrected":[[0.996417022208,-0.130648101563,8.125524317156],[0.029034292604,0.932581478446,1.722367884902],[-0.000038733627,-0.001244124109,1.077746136708]],"to_original":[[0.999515712392,0.129695472577,-7.742985345966],[-0.031118172864,1.065973265088,-1.468942076170],[0.000000000000,0.001235194977,0.925888301384]]},"crop":{"left":7,"top":8,"right":156,"bottom":120},"vanishing_points":[{"point":[105,863,1],"segments":[0,1,2,3,4,5,6,7,8]},{"point":[22,49,1],"segments":[9,10,11,12,13,14,15,16]},{"point":[304,-227,1],"segments":[17,18,19,20,21,22]},{"point":[224,207,1],"segments":[23,24,25,26,27]}],"tilt_degrees":-7.1,"roll_degrees":1.78,"focal_px":100,"focal_source":"given","vertical":0}
{"id":"gable-with-end-wall","width":160,"height":120,"focal_px":100,"segments":[[11,17,17.58,76.22],[27,9,33.24,77.32],[45,40,49.8,105.84],[66,33,68.535,86.95],[81,51,82.92,115.96],[99,18,99.48,85.6],[113,10,112.36,78.24],[129,37,127.08,103.08],[148,56,144.99,112.49],[98,40,57.34,44.815],[74,23,40.98,39.51],[33,112,26.73,76.09],[9,107,16.8,72.2],[138,87,100.88,74.84],[60,108,39.86,76.73],[150,105,109.04,87.08],[85,108,57.91,82.63],[4,93,29.5,65.8],[56,47,84.52,15.49],[85,54,111.28,20.28],[25,100,48.715,72.205],[136,77,156.16,40.52],[139,54,159.625,18.875],[66,8,85.75,32.875],[77,44,99.785,69.265],[15,64,43.215,83.305],[100,25,118.6,52.3],[145,21,159.615,55.41],[52,98,76.24,91.4],[40,108,64.61,100.525],[79,83,106.125,76.8],[64,19,92.5,22.6]]}
{"status":"straightened","id":"gable-with-end-wall","transform":{"to_corrected":[[0.996417022208,-0.130648101563,8.125524317156],[0.029034292604,0.932581478446,1.722367884902],[-0.000038733627,-0.001244124109,1.077746136708]],"to_original":[[0.999515712392,0.129695472577,-7.742985345966],[-0.031118172864,1.065973265088,-1.468942076170],[0.000000000000,0.001235194977,0.925888301384]]},"crop":{"left":7,"top":8,"right":156,"bottom":120},"vanishing_points":[{"point":[105,863,1],"segments":[0,1,2,3,4,5,6,7,8]},{"point":[22,49,1],"segments":[9,10,11,12,13,14,15,16]},{"point":[304,-227,1],"segments":[17,18,19,20,21,22]},{"point":[224,207,1],"segments":[23,24,25,26,27]},{"point":[254,43,1],"segments":[28,29,30,31]}],"tilt_degrees":-7.1,"roll_degrees":1.78,"focal_px":100,"focal_source":"given","vertical":0}
{"id":"rug-bed-and-sofa","width":160,"height":120,"focal_px":100,"segments":[[11,17,16.17,63.53],[37,9,41.42,64.51],[68,60,70.405,112.195],[93,40,93.72,89.38],[123,33,122.01,78.65],[149,51,146.14,103.78],[85,31,39.02,42.495],[130,119,91.28,96.92],[77,70,35.86,57.9],[138,26,88.98,35.12],[113,11,69.84,27.185],[33,112,18,73.25],[60,108,32.205,76.39],[150,105,104.175,87.125],[91,10,52.05,29],[85,108,51.56,82.48],[136,77,90.28,67.28],[66,8,32.085,32.99],[40,108,20.315,71.17],[145,111,104.2,92.7],[102,111,62.475,85.075],[107,98,149.12,78.56],[11,21,54.665,25.715],[66,89,106.29,77.525],[106,24,150.84,31.6],[3,91,49.41,81.13],[30,77,75.59,69.245],[29,110,68.975,96.47],[88,14,135.6,24.5],[71,108,107.72,92.64],[98,1,137.06,14.33],[56,1,98,11.75],[19,95,62.05,84.29],[120,99,156.92,79.475],[32,116,73.28,100.52],[75,117,60.59,71.805],[146,112,111.125,88],[128,89,88.25,67.27],[108,118,82.7,85.8],[106,99,76.055,70.185],[7,101,36.21,67.345],[106,3,71.815,32.025],[141,81,100.52,65.82],[151,10,112.78,24.82],[11,110,34.1,75.9],[120,11,76.785,34.865],[134,113,98.36,84.4],[146,66,100.43,57.18],[31,89,71.375,84.155],[55,3,99.11,6.85],[100,113,148.06,102.875],[101,0,143.6,4.56],[29,79,69.565,75.105],[69,111,115.44,102.24],[74,93,121.75,86.125],[48,13,92.88,15.75],[89,101,138.545,92.495],[44,29,89.32,29.99],[13,20,57.3,21.8],[113,65,159.305,61.355],[25,22,69.64,37.5],[1,94,41.8,74.025],[109,109,101.32,69.32],[35,103,64.76,76.12],[6,103,41.035,81.44],[155,75,117.88,57.08],[127,115,107.2,70.12],[157,106,128.2,77.68],[20,33,60.81,40.42],[15,26,53.95,35.975],[37,10,73.9,32.755],[143,21,95.375,24.15],[109,118,60.92,113.6],[96,3,48.96,7.8],[74,85,31.55,83.35],[146,70,104.53,69.545],[84,103,35.04,99.6],[62,75,14.91,73.98],[65,95,17.655,92.28],[146,114,104.53,110.685],[130,7,89.57,10.64],[34,116,71.74,92.2],[11,93,56.56,77.02],[11,105,52.54,86.71],[116,116,131.95,77.5],[8,114,50.47,92.92],[18,24,63.72,31.92],[85,116,115.3,80.65],[87,0,124.7,29.9],[20,13,62.5,24.22],[90,72,45.45,66.6],[96,65,52.395,61.685],[49,5,7.46,20.745],[99,116,60.72,101.92],[65,86,23,75.8],[99,8,56.37,18.78],[141,95,93.48,85.54],[123,113,78.45,99.275]]}
{"status":"straightened","id":"rug-bed-and-sofa","transform":{"to_corrected":[[0.996417022208,-0.130648101563,8.125524317156],[0.029034292604,0.932581478446,1.722367884902],[-0.000038733627,-0.001244124109,1.077746136708]],"to_original":[[0.999515712392,0.129695472577,-7.742985345966],[-0.031118172864,1.065973265088,-1.468942076170],[0.000000000000,0.001235194977,0.925888301384]]},"crop":{"left":7,"top":8,"right":156,"bottom":120},"vanishing_points":[{"point":[9,50,1],"segments":[6,7,8,9,10,11,12,13,14,15,16,17,18,19,20]},{"point":[224,44,1],"segments":[21,22,23,24,25,26,27,28,29,30,31,32,33,34]},{"point":[53,48,1],"segments":[35,36,37,38,39,40,41,42,43,44,45,46,47]},{"point":[456,38,1],"segments":[48,49,50,51,52,53,54,55,56,57,58,59]},{"point":[97,47,1],"segments":[60,61,62,63,64,65,66,67,68,69,70]},{"point":[-492,63,1],"segments":[71,72,73,74,75,76,77,78,79,80]},{"point":[145,46,1],"segments":[81,82,83,84,85,86,87,88,89]},{"point":[-75,52,1],"segments":[90,91,92,93,94,95,96,97]},{"point":[105,863,1],"segments":[0,1,2,3,4,5]}],"tilt_degrees":-7.1,"roll_degrees":1.78,"focal_px":100,"focal_source":"given","vertical":8}
