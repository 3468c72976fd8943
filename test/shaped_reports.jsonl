{"status":"straightened","id":"lounge","transform":{"to_corrected":[[0.992155112732,0.195871174916,-11.124679513558],[-0.051149100284,1.129542631264,-3.680629853137],[-0.000085264818,0.001882931404,0.893845301198]],"to_original":[[0.998976298198,-0.192633554699,11.639909426163],[0.045236662560,0.870555487584,4.147737740173],[0.000000000000,-0.001852245718,1.111134743096]]},"crop":{"left":10,"top":0,"right":154,"bottom":109},"vanishing_points":[{"point":[104,-470,1],"segments":[0,1,2,3,4,5]}],"tilt_degrees":10.67,"roll_degrees":-2.59,"focal_px":100,"focal_source":"given","vertical":0}
{"status":"straightened","id":"kitchen","transform":{"to_corrected":[[1.002634027307,-0.068667686647,3.909339014273],[-0.029136128400,0.932356108794,6.389523744353],[0.000039024390,-0.001248780488,1.071804878049]],"to_original":[[0.999512076087,0.068186330011,-4.052145887633],[0.031234752378,1.066186251083,-6.469955255188],[0.000000000000,0.001239751455,0.925614912715]]},"crop":{"left":4,"top":8,"right":153,"bottom":120},"vanishing_points":[{"point":[55,860,1],"segments":[0,1,2,3,4,5]}],"tilt_degrees":-7.12,"roll_degrees":-1.79,"focal_px":100,"focal_source":"given","vertical":0}
{"status":"straightened","id":"hall","transform":{"to_corrected":[[1.000000000000,0.110192837466,-6.611570247934],[0.000000000000,1.099039163326,-5.942349799581],[0.000000000000,0.001377410468,0.917355371901]],"to_original":[[1.000000000000,-0.108415417091,6.504925025454],[0.000000000000,0.902558347282,5.846499163096],[0.000000000000,-0.001355192714,1.081311562818]]},"crop":{"left":6,"top":0,"right":154,"bottom":111},"vanishing_points":[{"point":[80,-666,1],"segments":[0,1,2,3,4,5]}],"tilt_degrees":10.3,"roll_degrees":0,"focal_px":132,"focal_source":"given","vertical":0}
{"status":"straightened","id":"stairwell","marked":true,"transform":{"to_corrected":[[1.000000000000,-0.536912751678,32.214765100671],[0.000000000000,0.816817491150,10.990950531016],[0.000000000000,-0.006711409396,1.402684563758]],"to_original":[[1.000000000000,0.440272117228,-26.416327033658],[0.000000000000,1.150210906257,-9.012654375432],[0.000000000000,0.005503401465,0.669795912079]]},"crop":{"left":16,"top":24,"right":144,"bottom":120},"vanishing_points":[{"point":[80,209,1],"segments":[0,1,2]}],"tilt_degrees":-34.91,"roll_degrees":0,"focal_px":104,"focal_source":"given","vertical":0}
{"status":"straightened","id":"level","transform":{"to_corrected":[[1.000000000000,0.000000000000,0.000000000000],[0.000000000000,1.000000000000,0.000000000000],[0.000000000000,0.000000000000,1.000000000000]],"to_original":[[1.000000000000,0.000000000000,0.000000000000],[0.000000000000,1.000000000000,0.000000000000],[0.000000000000,0.000000000000,1.000000000000]]},"crop":{"left":0,"top":0,"right":160,"bottom":120},"vanishing_points":[{"point":[0,1,0],"segments":[0,1,2,3,4,5]}],"tilt_degrees":0,"roll_degrees":0,"focal_px":100,"focal_source":"given","vertical":0}
{"status":"straightened","id":"tall","transform":{"to_corrected":[[1.000000000000,0.000000000000,0.000000000000],[0.000000000000,1.000000000000,0.000000000000],[0.000000000000,0.000000000000,1.000000000000]],"to_original":[[1.000000000000,0.000000000000,0.000000000000],[0.000000000000,1.000000000000,0.000000000000],[0.000000000000,0.000000000000,1.000000000000]]},"crop":{"left":0,"top":0,"right":120,"bottom":161},"vanishing_points":[{"point":[0,1,0],"segments":[0,1,2,3,4,5]}],"tilt_degrees":0,"roll_degrees":0,"focal_px":100,"focal_source":"given","vertical":0}
