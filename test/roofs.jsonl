{"id":"mansard","width":4000,"height":3000,"focal_px":2000,"segments":[[385,970,349,358],[2255,2512,2249,1924],[1490,1833,1472,1235],[1977,2164,1966,1570],[2529,1503,2527,899],[3059,1897,3066,1299],[3459,2441,3472,1852],[0,1296,728,1299],[677,747,1345,816],[1218,701,1822,775],[1658,637,2210,718],[2302,2580,2777,2430],[2717,2756,3143,2585],[3430,2154,3771,2055],[349,1489,374,931],[3416,1540,3236,980],[1601,836,1542,323],[1970,1672,1887,1102],[2502,2944,2383,2290],[3035,889,2880,372],[3721,982,3521,459],[290,613,477,963],[851,342,908,755],[1447,271,1365,700],[2109,107,1873,574],[2830,1976,2427,2009],[3278,1470,2770,1620],[3841,986,3203,1249]]}
{"id":"side-mansard","width":4000,"height":3000,"segments":[[344,960,389,379],[997,2396,1028,1786],[1468,1925,1490,1324],[2025,1102,2035,518],[2438,2946,2439,2324],[2991,722,2981,146],[3652,2941,3628,2319],[0,1369,667,1430],[734,1804,1290,1771],[1166,1691,1622,1684],[1720,2244,2049,2110],[2426,147,2593,494],[1323,1898,1744,1844],[3715,181,3587,520],[473,2709,596,2150],[839,1506,969,922],[1505,1684,1649,1104],[1961,1402,2116,815],[2391,1687,2554,1107],[2983,1446,3159,860],[3555,2046,3743,1473],[391,1869,667,2095],[770,1330,1109,1468],[1238,2500,1651,2827],[1721,2384,2213,2692],[2262,2387,2842,2696],[2657,1126,3301,1232],[3181,776,3909,825]]}
{"id":"bare-mansard","width":4000,"height":3000,"focal_px":2000,"segments":[[0,626,720,705],[599,1642,1277,1603],[1187,772,1795,838],[1623,2721,2179,2554],[2337,1684,2808,1641],[2876,2788,3283,2613],[3364,945,3712,989],[435,2817,585,2481],[2868,2671,2437,2370],[1433,2862,1345,2515],[2111,2709,1861,2399],[2672,2145,2288,1969],[3399,1640,2841,1585],[3911,1587,3230,1545],[331,2081,357,1484],[952,2574,937,1945],[1426,805,1379,293],[2048,2522,1959,1896],[2606,1011,2480,485],[3024,2997,2870,2340],[3588,1255,3397,713],[263,841,456,1138],[3496,2754,2937,2606],[1450,342,1367,755],[2078,732,1849,1054],[2645,271,2284,700],[3307,107,2792,574],[4000,1977,3346,2009]]}
