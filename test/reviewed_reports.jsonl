{"status":"straightened","id":"no-rafters","transform":{"to_corrected":[[0.992155112732,0.195871174916,-11.124679513558],[-0.051149100284,1.129542631264,-3.680629853137],[-0.000085264818,0.001882931404,0.893845301198]],"to_original":[[0.998976298198,-0.192633554699,11.639909426163],[0.045236662560,0.870555487584,4.147737740173],[0.000000000000,-0.001852245718,1.111134743096]]},"crop":{"left":10,"top":0,"right":154,"bottom":109},"vanishing_points":[{"point":[104,-470,1],"segments":[0,1,2,3,4,5]}],"tilt_degrees":10.67,"roll_degrees":-2.59,"focal_px":100,"focal_source":"given","vertical":0}
{"status":"review","id":"four-left","transform":{"to_corrected":[[1.000000000000,0.000000000000,0.000000000000],[0.000000000000,1.000000000000,0.000000000000],[0.000000000000,0.000000000000,1.000000000000]],"to_original":[[1.000000000000,0.000000000000,0.000000000000],[0.000000000000,1.000000000000,0.000000000000],[0.000000000000,0.000000000000,1.000000000000]]},"crop":{"left":0,"top":0,"right":160,"bottom":120},"vanishing_points":[{"point":[104,-470,1],"segments":[0,2,4,5]}],"reason":"too_few_verticals"}
