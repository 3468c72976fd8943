{"id":"lounge","width":160,"height":120,"focal_px":100,"segments":[[8,110,17.12,54.9],[30,110,37.03,54.9],[60,110,64.18,54.9],[100,110,100.38,54.9],[128,110,125.72,54.9],[152,110,147.44,54.9]]}
{"status":"straightened","id":"lounge","transform":{"to_corrected":[[0.992155112732,0.195871174916,-11.124679513558],[-0.051149100284,1.129542631264,-3.680629853137],[-0.000085264818,0.001882931404,0.893845301198]],"to_original":[[0.998976298198,-0.192633554699,11.639909426163],[0.045236662560,0.870555487584,4.147737740173],[0.000000000000,-0.001852245718,1.111134743096]]},"crop":{"left":10,"top":0,"right":154,"bottom":109},"vanishing_points":[{"point":[104,-470,1],"segments":[0,1,2,3,4,5]}],"tilt_degrees":10.67,"roll_degrees":-2.59,"focal_px":100,"focal_source":"given","vertical":0}
{"id":"kitchen","width":160,"height":120,"focal_px":100,"segments":[[8,8,11.055,63.38],[30,8,31.625,63.38],[60,8,59.675,63.38],[100,8,97.075,63.38],[128,8,123.255,63.38],[152,8,145.695,63.38]]}
{"status":"straightened","id":"kitchen","transform":{"to_corrected":[[1.002634027307,-0.068667686647,3.909339014273],[-0.029136128400,0.932356108794,6.389523744353],[0.000039024390,-0.001248780488,1.071804878049]],"to_original":[[0.999512076087,0.068186330011,-4.052145887633],[0.031234752378,1.066186251083,-6.469955255188],[0.000000000000,0.001239751455,0.925614912715]]},"crop":{"left":4,"top":8,"right":153,"bottom":120},"vanishing_points":[{"point":[55,860,1],"segments":[0,1,2,3,4,5]}],"tilt_degrees":-7.12,"roll_degrees":-1.79,"focal_px":100,"focal_source":"given","vertical":0}
{"id":"hall","width":160,"height":120,"focal_px":132,"segments":[[8,110,13.04,55.68],[30,110,33.5,55.68],[60,110,61.4,55.68],[100,110,98.6,55.68],[128,110,124.64,55.68],[152,110,146.96,55.68]]}
{"status":"straightened","id":"hall","transform":{"to_corrected":[[1.000000000000,0.110192837466,-6.611570247934],[0.000000000000,1.099039163326,-5.942349799581],[0.000000000000,0.001377410468,0.917355371901]],"to_original":[[1.000000000000,-0.108415417091,6.504925025454],[0.000000000000,0.902558347282,5.846499163096],[0.000000000000,-0.001355192714,1.081311562818]]},"crop":{"left":6,"top":0,"right":154,"bottom":111},"vanishing_points":[{"point":[80,-666,1],"segments":[0,1,2,3,4,5]}],"tilt_degrees":10.3,"roll_degrees":0,"focal_px":132,"focal_source":"given","vertical":0}
{"id":"stairwell","width":160,"height":120,"focal_px":104,"plumb":[0,1,2],"segments":[[10,8,28.2,60.26],[70,8,72.75,63.275],[150,8,131.8,60.26]]}
{"status":"straightened","id":"stairwell","marked":true,"transform":{"to_corrected":[[1.000000000000,-0.536912751678,32.214765100671],[0.000000000000,0.816817491150,10.990950531016],[0.000000000000,-0.006711409396,1.402684563758]],"to_original":[[1.000000000000,0.440272117228,-26.416327033658],[0.000000000000,1.150210906257,-9.012654375432],[0.000000000000,0.005503401465,0.669795912079]]},"crop":{"left":16,"top":24,"right":144,"bottom":120},"vanishing_points":[{"point":[80,209,1],"segments":[0,1,2]}],"tilt_degrees":-34.91,"roll_degrees":0,"focal_px":104,"focal_source":"given","vertical":0}
{"id":"level","width":160,"height":120,"focal_px":100,"segments":[[5,10,5,100],[25,10,25,100],[50,10,50,100],[75,10,75,100],[95,10,95,100],[115,10,115,100]]}
{"status":"straightened","id":"level","transform":{"to_corrected":[[1.000000000000,0.000000000000,0.000000000000],[0.000000000000,1.000000000000,0.000000000000],[0.000000000000,0.000000000000,1.000000000000]],"to_original":[[1.000000000000,0.000000000000,0.000000000000],[0.000000000000,1.000000000000,0.000000000000],[0.000000000000,0.000000000000,1.000000000000]]},"crop":{"left":0,"top":0,"right":160,"bottom":120},"vanishing_points":[{"point":[0,1,0],"segments":[0,1,2,3,4,5]}],"tilt_degrees":0,"roll_degrees":0,"focal_px":100,"focal_source":"given","vertical":0}
{"id":"tall","width":120,"height":161,"focal_px":100,"segments":[[5,10,5,100],[25,10,25,100],[50,10,50,100],[75,10,75,100],[95,10,95,100],[115,10,115,100]]}
{"status":"straightened","id":"tall","transform":{"to_corrected":[[1.000000000000,0.000000000000,0.000000000000],[0.000000000000,1.000000000000,0.000000000000],[0.000000000000,0.000000000000,1.000000000000]],"to_original":[[1.000000000000,0.000000000000,0.000000000000],[0.000000000000,1.000000000000,0.000000000000],[0.000000000000,0.000000000000,1.000000000000]]},"crop":{"left":0,"top":0,"right":120,"bottom":161},"vanishing_points":[{"point":[0,1,0],"segments":[0,1,2,3,4,5]}],"tilt_degrees":0,"roll_degrees":0,"focal_px":100,"focal_source":"given","vertical":0}
