{"id":"no-rafters","width":160,"height":120,"focal_px":100,"plumb":[],"ignore":[6,7,8,9,10,11,12,13],"segments":[[6,110,15.8,52],[24,100,30.8,51.55],[92,112,93.26,50.89],[112,104,111.32,55.21],[132,110,129.06,49.1],[152,112,146.96,50.89],[4,2,5.2,73.85],[17,4,17.225,75.7],[30,2,29.25,73.85],[98,4,92.15,75.7],[112,2,105.1,73.85],[126,4,118.05,75.7],[140,2,131,73.85],[154,4,143.95,75.7],[60,100,60.22,97.15]]}
{"id":"four-left","width":160,"height":120,"focal_px":100,"plumb":null,"ignore":[13,12,11,10,9,8,7,6,3,1,1],"segments":[[6,110,15.8,52],[24,100,30.8,51.55],[92,112,93.26,50.89],[112,104,111.32,55.21],[132,110,129.06,49.1],[152,112,146.96,50.89],[4,2,5.2,73.85],[17,4,17.225,75.7],[30,2,29.25,73.85],[98,4,92.15,75.7],[112,2,105.1,73.85],[126,4,118.05,75.7],[140,2,131,73.85],[154,4,143.95,75.7],[60,100,60.22,97.15]]}
{"id":"attic","width":160,"height":120,"focal_px":100,"segments":[[6,110,15.8,52],[24,100,30.8,51.55],[92,112,93.26,50.89],[112,104,111.32,55.21],[132,110,129.06,49.1],[152,112,146.96,50.89],[4,2,5.2,73.85],[17,4,17.225,75.7],[30,2,29.25,73.85],[98,4,92.15,75.7],[112,2,105.1,73.85],[126,4,118.05,75.7],[140,2,131,73.85],[154,4,143.95,75.7],[60,100,60.22,97.15]]}
{"id":"attic","width":160,"height":120,"focal_px":100,"plumb":[0,2,5],"segments":[[6,110,15.8,52],[24,100,30.8,51.55],[92,112,93.26,50.89],[112,104,111.32,55.21],[132,110,129.06,49.1],[152,112,146.96,50.89],[4,2,5.2,73.85],[17,4,17.225,75.7],[30,2,29.25,73.85],[98,4,92.15,75.7],[112,2,105.1,73.85],[126,4,118.05,75.7],[140,2,131,73.85],[154,4,143.95,75.7],[60,100,60.22,97.15]]}
{"id":"bare","width":160,"height":120,"plumb":[4,1,2,4],"ignore":[3],"segments":[[10,112,150,104],[12,10,16.085,90.75],[60,20,59.65,78.8],[104,20,100.57,78.8],[148,10,139.165,90.75]]}
{"id":"stairwell","width":160,"height":120,"focal_px":104,"plumb":[0,1,2],"segments":[[10,10,29.95,66.715],[70,20,73.15,79.535],[150,10,130.05,66.715]]}
{"id":"steeper","width":160,"height":120,"focal_px":104,"plumb":[0,1,2],"segments":[[10,10,29.95,66.43],[70,20,73.2,80.16],[150,10,130.05,66.43]]}
{"id":"corner","width":160,"height":120,"plumb":[0,1,2],"segments":[[8,110,13.4,51.8],[104,108,102.2,49.95],[152,110,146.6,51.8],[6,2,70.02,29.06],[10,18,76.5,41.1],[6,34,73.9,51.5],[10,50,79.35,62.41],[6,66,75.84,72.48],[8,100,78.08,94.16],[10,116,79.35,104.32],[70,4,129.8,40.8],[100,2,146.5,40.13],[154,4,106.96,20.8],[150,30,101.6,41.88],[154,56,104.72,62.16],[150,116,100.5,108.8],[80,6,35.75,29.01]]}
{"id":"roof-corner","width":160,"height":120,"plumb":[0,1,2],"segments":[[14,60,16.3,91],[112,60,109.4,91],[146,60,141.7,91],[6,2,70.02,29.06],[10,18,76.5,41.1],[6,34,73.9,51.5],[10,50,79.35,62.41],[6,66,75.84,72.48],[8,100,78.08,94.16],[10,116,79.35,104.32],[70,4,129.8,40.8],[100,2,146.5,40.13],[8,110,13.4,51.8],[26,108,30.05,49.95],[44,110,46.7,51.8],[104,108,102.2,49.95],[120,110,117,51.8],[136,108,131.8,49.95],[152,110,146.6,51.8],[154,4,106.96,20.8],[150,30,101.6,41.88],[154,56,104.72,62.16],[150,116,100.5,108.8],[80,6,35.75,29.01]]}
{"id":"rafter-marked","width":160,"height":120,"focal_px":100,"plumb":[0,2,5,11],"segments":[[6,110,15.8,52],[24,100,30.8,51.55],[92,112,93.26,50.89],[112,104,111.32,55.21],[132,110,129.06,49.1],[152,112,146.96,50.89],[4,2,5.2,73.85],[17,4,17.225,75.7],[30,2,29.25,73.85],[98,4,92.15,75.7],[112,2,105.1,73.85],[126,4,118.05,75.7],[140,2,131,73.85],[154,4,143.95,75.7],[60,100,60.22,97.15]]}
{"id":"two-lines","width":160,"height":120,"focal_px":100,"plumb":[0,5,15],"segments":[[6,110,15.8,52],[24,100,30.8,51.55],[92,112,93.26,50.89],[112,104,111.32,55.21],[132,110,129.06,49.1],[152,112,146.96,50.89],[4,2,5.2,73.85],[17,4,17.225,75.7],[30,2,29.25,73.85],[98,4,92.15,75.7],[112,2,105.1,73.85],[126,4,118.05,75.7],[140,2,131,73.85],[154,4,143.95,75.7],[60,100,60.22,97.15],[17.76,40.4,22.072,14.88]]}
{"id":"one-door","width":160,"height":120,"focal_px":100,"plumb":[0,1,2],"segments":[[70,110,75.27,20.1],[79,110,82.875,20.1],[88,110,90.48,20.1],[6,110,15.8,52],[152,112,146.96,50.89]]}
{"id":"short-mark","width":160,"height":120,"focal_px":100,"plumb":[0,1,2,5],"segments":[[6,110,15.8,52],[24,100,30.8,51.55],[92,112,93.26,50.89],[112,104,111.32,55.21],[132,110,129.06,49.1],[152,112,146.96,50.89],[4,2,5.2,73.85],[17,4,17.225,75.7],[30,2,29.25,73.85],[98,4,92.15,75.7],[112,2,105.1,73.85],[126,4,118.05,75.7],[140,2,131,73.85],[154,4,143.95,75.7],[60,100,60.22,97.15]]}
{"id":"short-and-alone","width":160,"height":120,"focal_px":100,"plumb":[14],"segments":[[6,110,15.8,52],[24,100,30.8,51.55],[92,112,93.26,50.89],[112,104,111.32,55.21],[132,110,129.06,49.1],[152,112,146.96,50.89],[4,2,5.2,73.85],[17,4,17.225,75.7],[30,2,29.25,73.85],[98,4,92.15,75.7],[112,2,105.1,73.85],[126,4,118.05,75.7],[140,2,131,73.85],[154,4,143.95,75.7],[60,100,60.22,97.15]]}
{"id":"long-marks","width":160,"height":120,"focal_px":100,"plumb":[0,2,5],"segments":[[6,110,15.8,52],[24,100,30.8,51.55],[92,112,93.26,50.89],[112,104,111.32,55.21],[132,110,129.06,49.1],[152,112,146.96,50.89],[4,2,5.2,73.85],[17,4,17.225,75.7],[30,2,29.25,73.85],[98,4,92.15,75.7],[112,2,105.1,73.85],[126,4,118.05,75.7],[140,2,131,73.85],[154,4,143.95,75.7],[60,100,60.22,97.15]]}
