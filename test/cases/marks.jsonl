{"id":"no-rafters","width":160,"height":120,"focal_px":100,"plumb":[],"ignore":[6,7,8,9,10,11,12,13],"segments":[[6,110,15.8,52],[24,100,30.8,51.55],[92,112,93.26,50.89],[112,104,111.32,55.21],[132,110,129.06,49.1],[152,112,146.96,50.89],[4,2,5.2,73.85],[17,4,17.225,75.7],[30,2,29.25,73.85],[98,4,92.15,75.7],[112,2,105.1,73.85],[126,4,118.05,75.7],[140,2,131,73.85],[154,4,143.95,75.7],[60,100,60.22,97.15]]}
{"status":"straightened","id":"no-rafters","transform":{"to_corrected":[[0.992155112732,0.195871174916,-11.124679513558],[-0.051149100284,1.129542631264,-3.680629853137],[-0.000085264818,0.001882931404,0.893845301198]],"to_original":[[0.998976298198,-0.192633554699,11.639909426163],[0.045236662560,0.870555487584,4.147737740173],[0.000000000000,-0.001852245718,1.111134743096]]},"crop":{"left":10,"top":0,"right":154,"bottom":109},"vanishing_points":[{"point":[104,-470,1],"segments":[0,1,2,3,4,5]}],"tilt_degrees":10.67,"roll_degrees":-2.59,"focal_px":100,"focal_source":"given","vertical":0}
{"id":"four-left","width":160,"height":120,"focal_px":100,"plumb":null,"ignore":[13,12,11,10,9,8,7,6,3,1,1],"segments":[[6,110,15.8,52],[24,100,30.8,51.55],[92,112,93.26,50.89],[112,104,111.32,55.21],[132,110,129.06,49.1],[152,112,146.96,50.89],[4,2,5.2,73.85],[17,4,17.225,75.7],[30,2,29.25,73.85],[98,4,92.15,75.7],[112,2,105.1,73.85],[126,4,118.05,75.7],[140,2,131,73.85],[154,4,143.95,75.7],[60,100,60.22,97.15]]}
{"status":"review","id":"four-left","transform":{"to_corrected":[[1.000000000000,0.000000000000,0.000000000000],[0.000000000000,1.000000000000,0.000000000000],[0.000000000000,0.000000000000,1.000000000000]],"to_original":[[1.000000000000,0.000000000000,0.000000000000],[0.000000000000,1.000000000000,0.000000000000],[0.000000000000,0.000000000000,1.000000000000]]},"crop":{"left":0,"top":0,"right":160,"bottom":120},"vanishing_points":[{"point":[104,-470,1],"segments":[0,2,4,5]}],"reason":"too_few_verticals"}
{"id":"attic","width":160,"height":120,"focal_px":100,"segments":[[6,110,15.8,52],[24,100,30.8,51.55],[92,112,93.26,50.89],[112,104,111.32,55.21],[132,110,129.06,49.1],[152,112,146.96,50.89],[4,2,5.2,73.85],[17,4,17.225,75.7],[30,2,29.25,73.85],[98,4,92.15,75.7],[112,2,105.1,73.85],[126,4,118.05,75.7],[140,2,131,73.85],[154,4,143.95,75.7],[60,100,60.22,97.15]]}
{"status":"review","id":"attic","transform":{"to_corrected":[[1.000000000000,0.000000000000,0.000000000000],[0.000000000000,1.000000000000,0.000000000000],[0.000000000000,0.000000000000,1.000000000000]],"to_original":[[1.000000000000,0.000000000000,0.000000000000],[0.000000000000,1.000000000000,0.000000000000],[0.000000000000,0.000000000000,1.000000000000]]},"crop":{"left":0,"top":0,"right":160,"bottom":120},"vanishing_points":[{"point":[20,960,1],"segments":[6,7,8,9,10,11,12,13]},{"point":[104,-470,1],"segments":[0,1,2,3,4,5]}],"reason":"ambiguous_vertical"}
{"id":"attic","width":160,"height":120,"focal_px":100,"plumb":[0,2,5],"segments":[[6,110,15.8,52],[24,100,30.8,51.55],[92,112,93.26,50.89],[112,104,111.32,55.21],[132,110,129.06,49.1],[152,112,146.96,50.89],[4,2,5.2,73.85],[17,4,17.225,75.7],[30,2,29.25,73.85],[98,4,92.15,75.7],[112,2,105.1,73.85],[126,4,118.05,75.7],[140,2,131,73.85],[154,4,143.95,75.7],[60,100,60.22,97.15]]}
{"status":"straightened","id":"attic","marked":true,"transform":{"to_corrected":[[0.992155112732,0.195871174916,-11.124679513558],[-0.051149100284,1.129542631264,-3.680629853137],[-0.000085264818,0.001882931404,0.893845301198]],"to_original":[[0.998976298198,-0.192633554699,11.639909426163],[0.045236662560,0.870555487584,4.147737740173],[0.000000000000,-0.001852245718,1.111134743096]]},"crop":{"left":10,"top":0,"right":154,"bottom":109},"vanishing_points":[{"point":[104,-470,1],"segments":[0,1,2,3,4,5]},{"point":[20,960,1],"segments":[6,7,8,9,10,11,12,13]}],"tilt_degrees":10.67,"roll_degrees":-2.59,"focal_px":100,"focal_source":"given","vertical":0}
{"id":"bare","width":160,"height":120,"plumb":[4,1,2,4],"ignore":[3],"segments":[[10,112,150,104],[12,10,16.085,90.75],[60,20,59.65,78.8],[104,20,100.57,78.8],[148,10,139.165,90.75]]}
{"status":"straightened","id":"bare","marked":true,"transform":{"to_corrected":[[1.002634027307,-0.068667686647,3.909339014273],[-0.029136128400,0.932356108794,6.389523744353],[0.000039024390,-0.001248780488,1.071804878049]],"to_original":[[0.999512076087,0.068186330011,-4.052145887633],[0.031234752378,1.066186251083,-6.469955255188],[0.000000000000,0.001239751455,0.925614912715]]},"crop":{"left":4,"top":8,"right":153,"bottom":120},"vanishing_points":[{"point":[55,860,1],"segments":[1,2,4]}],"tilt_degrees":-7.12,"roll_degrees":-1.79,"focal_px":100,"focal_source":"assumed","vertical":0}
{"id":"stairwell","width":160,"height":120,"focal_px":104,"plumb":[0,1,2],"segments":[[10,10,29.95,66.715],[70,20,73.15,79.535],[150,10,130.05,66.715]]}
{"status":"straightened","id":"stairwell","marked":true,"transform":{"to_corrected":[[1.000000000000,-0.536912751678,32.214765100671],[0.000000000000,0.816817491150,10.990950531016],[0.000000000000,-0.006711409396,1.402684563758]],"to_original":[[1.000000000000,0.440272117228,-26.416327033658],[0.000000000000,1.150210906257,-9.012654375432],[0.000000000000,0.005503401465,0.669795912079]]},"crop":{"left":16,"top":24,"right":144,"bottom":120},"vanishing_points":[{"point":[80,209,1],"segments":[0,1,2]}],"tilt_degrees":-34.91,"roll_degrees":0,"focal_px":104,"focal_source":"given","vertical":0}
{"id":"steeper","width":160,"height":120,"focal_px":104,"plumb":[0,1,2],"segments":[[10,10,29.95,66.43],[70,20,73.2,80.16],[150,10,130.05,66.43]]}
{"status":"review","id":"steeper","marked":true,"transform":{"to_corrected":[[1.000000000000,0.000000000000,0.000000000000],[0.000000000000,1.000000000000,0.000000000000],[0.000000000000,0.000000000000,1.000000000000]],"to_original":[[1.000000000000,0.000000000000,0.000000000000],[0.000000000000,1.000000000000,0.000000000000],[0.000000000000,0.000000000000,1.000000000000]]},"crop":{"left":0,"top":0,"right":160,"bottom":120},"vanishing_points":[],"reason":"leans_too_far"}
{"id":"corner","width":160,"height":120,"plumb":[0,1,2],"segments":[[8,110,13.4,51.8],[104,108,102.2,49.95],[152,110,146.6,51.8],[6,2,70.02,29.06],[10,18,76.5,41.1],[6,34,73.9,51.5],[10,50,79.35,62.41],[6,66,75.84,72.48],[8,100,78.08,94.16],[10,116,79.35,104.32],[70,4,129.8,40.8],[100,2,146.5,40.13],[154,4,106.96,20.8],[150,30,101.6,41.88],[154,56,104.72,62.16],[150,116,100.5,108.8],[80,6,35.75,29.01]]}
{"status":"straightened","id":"corner","marked":true,"transform":{"to_corrected":[[1.000000000000,0.110192837466,-6.611570247934],[0.000000000000,1.099039163326,-5.942349799581],[0.000000000000,0.001377410468,0.917355371901]],"to_original":[[1.000000000000,-0.108415417091,6.504925025454],[0.000000000000,0.902558347282,5.846499163096],[0.000000000000,-0.001355192714,1.081311562818]]},"crop":{"left":6,"top":0,"right":154,"bottom":111},"vanishing_points":[{"point":[80,-666,1],"segments":[0,1,2]},{"point":[200,84,1],"segments":[3,4,5,6,7,8,9,10,11]},{"point":[-70,84,1],"segments":[12,13,14,15,16]}],"tilt_degrees":10.3,"roll_degrees":0,"focal_px":132,"focal_source":"estimated","vertical":0}
{"id":"roof-corner","width":160,"height":120,"plumb":[0,1,2],"segments":[[14,60,16.3,91],[112,60,109.4,91],[146,60,141.7,91],[6,2,70.02,29.06],[10,18,76.5,41.1],[6,34,73.9,51.5],[10,50,79.35,62.41],[6,66,75.84,72.48],[8,100,78.08,94.16],[10,116,79.35,104.32],[70,4,129.8,40.8],[100,2,146.5,40.13],[8,110,13.4,51.8],[26,108,30.05,49.95],[44,110,46.7,51.8],[104,108,102.2,49.95],[120,110,117,51.8],[136,108,131.8,49.95],[152,110,146.6,51.8],[154,4,106.96,20.8],[150,30,101.6,41.88],[154,56,104.72,62.16],[150,116,100.5,108.8],[80,6,35.75,29.01]]}
{"status":"straightened","id":"roof-corner","marked":true,"transform":{"to_corrected":[[1.003638118498,-0.096656834887,5.508360613414],[-0.029539039652,0.915710229199,7.420509420206],[0.000051975052,-0.001611226611,1.092515592516]],"to_original":[[0.999480114340,0.095491052112,-5.687872273889],[0.032241294011,1.082231923935,-7.513218956958],[0.000000000000,0.001591517535,0.904508947888]]},"crop":{"left":5,"top":10,"right":152,"bottom":120},"vanishing_points":[{"point":[60,680,1],"segments":[0,1,2]},{"point":[200,84,1],"segments":[3,4,5,6,7,8,9,10,11]},{"point":[80,-666,1],"segments":[12,13,14,15,16,17,18]},{"point":[-70,84,1],"segments":[19,20,21,22,23]}],"tilt_degrees":-9.16,"roll_degrees":-1.85,"focal_px":100,"focal_source":"assumed","vertical":0}
{"id":"rafter-marked","width":160,"height":120,"focal_px":100,"plumb":[0,2,5,11],"segments":[[6,110,15.8,52],[24,100,30.8,51.55],[92,112,93.26,50.89],[112,104,111.32,55.21],[132,110,129.06,49.1],[152,112,146.96,50.89],[4,2,5.2,73.85],[17,4,17.225,75.7],[30,2,29.25,73.85],[98,4,92.15,75.7],[112,2,105.1,73.85],[126,4,118.05,75.7],[140,2,131,73.85],[154,4,143.95,75.7],[60,100,60.22,97.15]]}
{"status":"review","id":"rafter-marked","marked":true,"transform":{"to_corrected":[[1.000000000000,0.000000000000,0.000000000000],[0.000000000000,1.000000000000,0.000000000000],[0.000000000000,0.000000000000,1.000000000000]],"to_original":[[1.000000000000,0.000000000000,0.000000000000],[0.000000000000,1.000000000000,0.000000000000],[0.000000000000,0.000000000000,1.000000000000]]},"crop":{"left":0,"top":0,"right":160,"bottom":120},"vanishing_points":[],"reason":"marks_disagree"}
{"id":"two-lines","width":160,"height":120,"focal_px":100,"plumb":[0,5,15],"segments":[[6,110,15.8,52],[24,100,30.8,51.55],[92,112,93.26,50.89],[112,104,111.32,55.21],[132,110,129.06,49.1],[152,112,146.96,50.89],[4,2,5.2,73.85],[17,4,17.225,75.7],[30,2,29.25,73.85],[98,4,92.15,75.7],[112,2,105.1,73.85],[126,4,118.05,75.7],[140,2,131,73.85],[154,4,143.95,75.7],[60,100,60.22,97.15],[17.76,40.4,22.072,14.88]]}
{"status":"review","id":"two-lines","marked":true,"transform":{"to_corrected":[[1.000000000000,0.000000000000,0.000000000000],[0.000000000000,1.000000000000,0.000000000000],[0.000000000000,0.000000000000,1.000000000000]],"to_original":[[1.000000000000,0.000000000000,0.000000000000],[0.000000000000,1.000000000000,0.000000000000],[0.000000000000,0.000000000000,1.000000000000]]},"crop":{"left":0,"top":0,"right":160,"bottom":120},"vanishing_points":[],"reason":"too_few_verticals"}
{"id":"one-door","width":160,"height":120,"focal_px":100,"plumb":[0,1,2],"segments":[[70,110,75.27,20.1],[79,110,82.875,20.1],[88,110,90.48,20.1],[6,110,15.8,52],[152,112,146.96,50.89]]}
{"status":"review","id":"one-door","marked":true,"transform":{"to_corrected":[[1.000000000000,0.000000000000,0.000000000000],[0.000000000000,1.000000000000,0.000000000000],[0.000000000000,0.000000000000,1.000000000000]],"to_original":[[1.000000000000,0.000000000000,0.000000000000],[0.000000000000,1.000000000000,0.000000000000],[0.000000000000,0.000000000000,1.000000000000]]},"crop":{"left":0,"top":0,"right":160,"bottom":120},"vanishing_points":[],"reason":"verticals_too_close"}
{"id":"short-mark","width":160,"height":120,"focal_px":100,"plumb":[0,1,2,5],"segments":[[6,110,15.8,52],[24,100,30.8,51.55],[92,112,93.26,50.89],[112,104,111.32,55.21],[132,110,129.06,49.1],[152,112,146.96,50.89],[4,2,5.2,73.85],[17,4,17.225,75.7],[30,2,29.25,73.85],[98,4,92.15,75.7],[112,2,105.1,73.85],[126,4,118.05,75.7],[140,2,131,73.85],[154,4,143.95,75.7],[60,100,60.22,97.15]]}
{"status":"review","id":"short-mark","marked":true,"transform":{"to_corrected":[[1.000000000000,0.000000000000,0.000000000000],[0.000000000000,1.000000000000,0.000000000000],[0.000000000000,0.000000000000,1.000000000000]],"to_original":[[1.000000000000,0.000000000000,0.000000000000],[0.000000000000,1.000000000000,0.000000000000],[0.000000000000,0.000000000000,1.000000000000]]},"crop":{"left":0,"top":0,"right":160,"bottom":120},"vanishing_points":[],"reason":"mark_too_short"}
{"id":"short-and-alone","width":160,"height":120,"focal_px":100,"plumb":[14],"segments":[[6,110,15.8,52],[24,100,30.8,51.55],[92,112,93.26,50.89],[112,104,111.32,55.21],[132,110,129.06,49.1],[152,112,146.96,50.89],[4,2,5.2,73.85],[17,4,17.225,75.7],[30,2,29.25,73.85],[98,4,92.15,75.7],[112,2,105.1,73.85],[126,4,118.05,75.7],[140,2,131,73.85],[154,4,143.95,75.7],[60,100,60.22,97.15]]}
{"status":"review","id":"short-and-alone","marked":true,"transform":{"to_corrected":[[1.000000000000,0.000000000000,0.000000000000],[0.000000000000,1.000000000000,0.000000000000],[0.000000000000,0.000000000000,1.000000000000]],"to_original":[[1.000000000000,0.000000000000,0.000000000000],[0.000000000000,1.000000000000,0.000000000000],[0.000000000000,0.000000000000,1.000000000000]]},"crop":{"left":0,"top":0,"right":160,"bottom":120},"vanishing_points":[],"reason":"mark_too_short"}
{"id":"long-marks","width":160,"height":120,"focal_px":100,"plumb":[0,2,5],"segments":[[6,110,15.8,52],[24,100,30.8,51.55],[92,112,93.26,50.89],[112,104,111.32,55.21],[132,110,129.06,49.1],[152,112,146.96,50.89],[4,2,5.2,73.85],[17,4,17.225,75.7],[30,2,29.25,73.85],[98,4,92.15,75.7],[112,2,105.1,73.85],[126,4,118.05,75.7],[140,2,131,73.85],[154,4,143.95,75.7],[60,100,60.22,97.15]]}
{"status":"straightened","id":"long-marks","marked":true,"transform":{"to_corrected":[[0.992155112732,0.195871174916,-11.124679513558],[-0.051149100284,1.129542631264,-3.680629853137],[-0.000085264818,0.001882931404,0.893845301198]],"to_original":[[0.998976298198,-0.192633554699,11.639909426163],[0.045236662560,0.870555487584,4.147737740173],[0.000000000000,-0.001852245718,1.111134743096]]},"crop":{"left":10,"top":0,"right":154,"bottom":109},"vanishing_points":[{"point":[104,-470,1],"segments":[0,2,4,5]},{"point":[20,960,1],"segments":[6,7,8,9,10,11,12,13]}],"tilt_degrees":10.67,"roll_degrees":-2.59,"focal_px":100,"focal_source":"given","vertical":0}
