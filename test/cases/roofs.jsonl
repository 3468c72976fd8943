{"id":"mansard","width":4000,"height":3000,"focal_px":2000,"segments":[[385,970,349,358],[2255,2512,2249,1924],[1490,1833,1472,1235],[1977,2164,1966,1570],[2529,1503,2527,899],[3059,1897,3066,1299],[3459,2441,3472,1852],[0,1296,728,1299],[677,747,1345,816],[1218,701,1822,775],[1658,637,2210,718],[2302,2580,2777,2430],[2717,2756,3143,2585],[3430,2154,3771,2055],[349,1489,374,931],[3416,1540,3236,980],[1601,836,1542,323],[1970,1672,1887,1102],[2502,2944,2383,2290],[3035,889,2880,372],[3721,982,3521,459],[290,613,477,963],[851,342,908,755],[1447,271,1365,700],[2109,107,1873,574],[2830,1976,2427,2009],[3278,1470,2770,1620],[3841,986,3203,1249]]}
{"status":"review","id":"mansard","transform":{"to_corrected":[[1.000000000000,0.000000000000,0.000000000000],[0.000000000000,1.000000000000,0.000000000000],[0.000000000000,0.000000000000,1.000000000000]],"to_original":[[1.000000000000,0.000000000000,0.000000000000],[0.000000000000,1.000000000000,0.000000000000],[0.000000000000,0.000000000000,1.000000000000]]},"crop":{"left":0,"top":0,"right":4000,"bottom":3000},"vanishing_points":[{"point":[2639.5,39333.3,1],"segments":[0,1,2,3,4,5,6]},{"point":[721.9,-6846.6,1],"segments":[14,15,16,17,18,19,20]},{"point":[6290.6,1321.9,1],"segments":[7,8,9,10,11,12,13]},{"point":[1094.3,2117,1],"segments":[21,22,23,24,25,26,27]}],"reason":"ambiguous_vertical"}
{"id":"side-mansard","width":4000,"height":3000,"segments":[[344,960,389,379],[997,2396,1028,1786],[1468,1925,1490,1324],[2025,1102,2035,518],[2438,2946,2439,2324],[2991,722,2981,146],[3652,2941,3628,2319],[0,1369,667,1430],[734,1804,1290,1771],[1166,1691,1622,1684],[1720,2244,2049,2110],[2426,147,2593,494],[1323,1898,1744,1844],[3715,181,3587,520],[473,2709,596,2150],[839,1506,969,922],[1505,1684,1649,1104],[1961,1402,2116,815],[2391,1687,2554,1107],[2983,1446,3159,860],[3555,2046,3743,1473],[391,1869,667,2095],[770,1330,1109,1468],[1238,2500,1651,2827],[1721,2384,2213,2692],[2262,2387,2842,2696],[2657,1126,3301,1232],[3181,776,3909,825]]}
{"status":"review","id":"side-mansard","transform":{"to_corrected":[[1.000000000000,0.000000000000,0.000000000000],[0.000000000000,1.000000000000,0.000000000000],[0.000000000000,0.000000000000,1.000000000000]],"to_original":[[1.000000000000,0.000000000000,0.000000000000],[0.000000000000,1.000000000000,0.000000000000],[0.000000000000,0.000000000000,1.000000000000]]},"crop":{"left":0,"top":0,"right":4000,"bottom":3000},"vanishing_points":[{"point":[2502.2,-26918.9,1],"segments":[0,1,2,3,4,5,6]},{"point":[-5311.8,29065.1,1],"segments":[14,15,16,17,18,19,20]},{"point":[-1322.6,474,1],"segments":[21,22,23,24,25,26,27]},{"point":[3155.5,1660.4,1],"segments":[7,8,9,10,11,12,13]}],"reason":"ambiguous_vertical"}
{"id":"bare-mansard","width":4000,"height":3000,"focal_px":2000,"segments":[[0,626,720,705],[599,1642,1277,1603],[1187,772,1795,838],[1623,2721,2179,2554],[2337,1684,2808,1641],[2876,2788,3283,2613],[3364,945,3712,989],[435,2817,585,2481],[2868,2671,2437,2370],[1433,2862,1345,2515],[2111,2709,1861,2399],[2672,2145,2288,1969],[3399,1640,2841,1585],[3911,1587,3230,1545],[331,2081,357,1484],[952,2574,937,1945],[1426,805,1379,293],[2048,2522,1959,1896],[2606,1011,2480,485],[3024,2997,2870,2340],[3588,1255,3397,713],[263,841,456,1138],[3496,2754,2937,2606],[1450,342,1367,755],[2078,732,1849,1054],[2645,271,2284,700],[3307,107,2792,574],[4000,1977,3346,2009]]}
{"status":"review","id":"bare-mansard","transform":{"to_corrected":[[1.000000000000,0.000000000000,0.000000000000],[0.000000000000,1.000000000000,0.000000000000],[0.000000000000,0.000000000000,1.000000000000]],"to_original":[[1.000000000000,0.000000000000,0.000000000000],[0.000000000000,1.000000000000,0.000000000000],[0.000000000000,0.000000000000,1.000000000000]]},"crop":{"left":0,"top":0,"right":4000,"bottom":3000},"vanishing_points":[{"point":[720.8,-6860.2,1],"segments":[14,15,16,17,18,19,20]},{"point":[1092.1,2117.6,1],"segments":[21,22,23,24,25,26,27]},{"point":[6292.6,1318.9,1],"segments":[0,1,2,3,4,5,6]},{"point":[1063.9,1410,1],"segments":[7,8,9,10,11,12,13]}],"reason":"ambiguous_vertical"}
{"id":"upright-slope","width":4000,"height":3000,"focal_px":2000,"segments":[[421,976,309,336],[2249,2483,2255,1941],[1508,1497,1466,891],[2027,1882,2018,1301],[2418,2414,2434,1867],[2951,1588,3002,988],[3588,1090,3679,458],[111,724,843,756],[550,659,1230,698],[1193,2600,1799,2413],[1608,2775,2165,2568],[2320,2174,2793,2037],[2736,1214,3161,1189],[3341,2635,3695,2444],[330,2426,496,2113],[837,2897,885,2473],[1490,2923,1385,2493],[2235,2842,1954,2431],[2821,283,2403,473],[3363,2472,2818,2148],[4000,260,3329,448],[511,1778,451,1184],[3743,2738,3640,2132],[1614,1695,1539,1103],[2078,1408,1998,819],[2515,1698,2429,1106],[3049,2412,2955,1810],[3527,2329,3427,1728]]}
{"status":"review","id":"upright-slope","transform":{"to_corrected":[[1.000000000000,0.000000000000,0.000000000000],[0.000000000000,1.000000000000,0.000000000000],[0.000000000000,0.000000000000,1.000000000000]],"to_original":[[1.000000000000,0.000000000000,0.000000000000],[0.000000000000,1.000000000000,0.000000000000],[0.000000000000,0.000000000000,1.000000000000]]},"crop":{"left":0,"top":0,"right":4000,"bottom":3000},"vanishing_points":[{"point":[-3989.5,-42842.9,1],"segments":[21,22,23,24,25,26,27]},{"point":[2163.5,10942.3,1],"segments":[0,1,2,3,4,5,6]},{"point":[6383.3,997.3,1],"segments":[7,8,9,10,11,12,13]},{"point":[1040.3,1090.9,1],"segments":[14,15,16,17,18,19,20]}],"reason":"ambiguous_vertical"}
{"id":"steep-slope","width":4000,"height":3000,"focal_px":2000,"segments":[[393,972,340,352],[2254,2506,2250,1927],[1499,1502,1476,897],[2027,1894,2018,1299],[2425,2436,2426,1855],[2968,1595,2983,992],[3616,1088,3649,471],[108,706,844,771],[548,641,1231,714],[1192,2585,1799,2426],[1607,2760,2165,2581],[2320,2158,2793,2050],[2737,1197,3160,1203],[3342,2620,3694,2457],[232,2863,430,2500],[887,2889,928,2520],[1633,2808,1497,2458],[2221,242,1944,504],[2765,2437,2358,2175],[3435,210,2869,480],[3999,1500,3298,1462],[416,2177,415,1572],[3813,1695,3647,1113],[1546,1402,1490,835],[1992,1698,1914,1116],[2535,2425,2431,1808],[3022,2340,2894,1727],[3740,1929,3578,1336]]}
{"status":"straightened","id":"steep-slope","transform":{"to_corrected":[[0.998385857098,-0.104333341201,159.728297605337],[0.015785524007,0.938049700898,61.354400638668],[-0.000000736291,-0.000043753849,1.067103355396]],"to_original":[[0.999858438849,0.103948379978,-155.639447664249],[-0.016825643007,1.061441064565,-58.510310833813],[0.000000000000,0.000043593405,0.934609892979]]},"crop":{"left":138,"top":174,"right":3906,"bottom":3000},"vanishing_points":[{"point":[390.1,-10301.8,1],"segments":[21,22,23,24,25,26,27]},{"point":[2384.5,24348.7,1],"segments":[0,1,2,3,4,5,6]},{"point":[6295.3,1251.7,1],"segments":[7,8,9,10,11,12,13]},{"point":[1061.3,1340.6,1],"segments":[14,15,16,17,18,19,20]}],"tilt_degrees":-5,"roll_degrees":0.96,"focal_px":2000,"focal_source":"given","vertical":1}
{"id":"shallow-ceiling","width":4000,"height":3000,"segments":[[339,960,394,379],[992,2396,1033,1786],[1463,1925,1495,1324],[2020,1102,2040,518],[2433,2946,2445,2324],[3108,1965,3106,1364],[3619,3000,3606,2387],[22,904,780,1023],[537,324,1223,524],[1244,2697,1832,2566],[1617,1371,2153,1426],[2377,1787,2807,1783],[2742,2201,3121,2140],[3406,228,3693,442],[3739,2759,3074,2493],[4000,2026,3405,1946],[1671,190,1480,513],[2281,2557,1950,2337],[2705,1160,2277,1261],[3478,1367,2872,1420],[4000,1040,3281,1168],[316,2910,446,2451],[1072,2490,1032,2125],[1655,2576,1484,2192],[2254,2878,1949,2426],[2713,484,2305,570],[3420,473,2853,561],[4000,915,3321,904]]}
{"status":"straightened","id":"shallow-ceiling","transform":{"to_corrected":[[0.996967900491,0.104497456168,-150.681985233758],[-0.036696566317,1.054097194267,-7.752658766763],[-0.000001213334,0.000034852633,0.950147717823]],"to_original":[[0.999394568510,-0.104286773074,157.641022590240],[0.034792189240,0.944792689666,13.226587022044],[0.000000000000,-0.000034789378,1.052184066826]]},"crop":{"left":141,"top":0,"right":3953,"bottom":2859},"vanishing_points":[{"point":[2997.7,-27157.5,1],"segments":[0,1,2,3,4,5,6]},{"point":[839,1599.7,1],"segments":[14,15,16,17,18,19,20]},{"point":[5460.9,1760.3,1],"segments":[7,8,9,10,11,12,13]},{"point":[894.6,865.6,1],"segments":[21,22,23,24,25,26,27]}],"tilt_degrees":3.99,"roll_degrees":-1.99,"focal_px":1998.2,"focal_source":"estimated","vertical":0}
{"id":"looking-down","width":4000,"height":3000,"focal_px":2000,"segments":[[569,2334,409,1817],[1015,1888,898,1328],[1542,1110,1476,474],[1932,2854,1904,2388],[2571,1927,2605,1370],[3054,2915,3135,2454],[3490,1264,3614,643],[0,405,733,455],[689,2794,1338,2484],[1065,1459,1657,1351],[1830,1878,2306,1706],[2239,1771,2654,1616],[2765,2295,3100,2060],[3388,2818,3628,2505],[429,2858,445,2448],[3192,1807,2630,1618],[1553,2915,1334,2494],[2283,2835,1911,2430],[2859,323,2366,444],[3391,2472,2787,2143],[4000,300,3306,419]]}
{"status":"straightened","id":"looking-down","transform":{"to_corrected":[[0.987810489869,-0.360108537665,564.541826759251],[0.028749281242,0.807345663570,231.482942161088],[-0.000005778045,-0.000162260731,1.254947186394]],"to_original":[[0.999366579428,0.342698580319,-512.781029333956],[-0.035587075218,1.182146379303,-202.045418518480],[0.000000000000,0.000154425673,0.768361490711]]},"crop":{"left":351,"top":474,"right":3718,"bottom":3000},"vanishing_points":[{"point":[2219.2,7655.1,1],"segments":[0,1,2,3,4,5,6]},{"point":[505.2,900.7,1],"segments":[14,15,16,17,18,19,20]},{"point":[4977.2,744.7,1],"segments":[7,8,9,10,11,12,13]}],"tilt_degrees":-17.99,"roll_degrees":2.04,"focal_px":2000,"focal_source":"given","vertical":0}
