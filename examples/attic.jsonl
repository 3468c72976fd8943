{"id":"attic","width":160,"height":120,"focal_px":100,"segments":[[6,110,15.8,52],[24,100,30.8,51.55],[92,112,93.26,50.89],[112,104,111.32,55.21],[132,110,129.06,49.1],[152,112,146.96,50.89],[4,2,5.2,73.85],[17,4,17.225,75.7],[30,2,29.25,73.85],[98,4,92.15,75.7],[112,2,105.1,73.85],[126,4,118.05,75.7],[140,2,131,73.85],[154,4,143.95,75.7],[60,100,60.22,97.15]]}
{"id":"attic","width":160,"height":120,"focal_px":100,"plumb":[0,2,5],"segments":[[6,110,15.8,52],[24,100,30.8,51.55],[92,112,93.26,50.89],[112,104,111.32,55.21],[132,110,129.06,49.1],[152,112,146.96,50.89],[4,2,5.2,73.85],[17,4,17.225,75.7],[30,2,29.25,73.85],[98,4,92.15,75.7],[112,2,105.1,73.85],[126,4,118.05,75.7],[140,2,131,73.85],[154,4,143.95,75.7],[60,100,60.22,97.15]]}
