{"status":"review","id":"mansard","transform":{"to_corrected":[[1.000000000000,0.000000000000,0.000000000000],[0.000000000000,1.000000000000,0.000000000000],[0.000000000000,0.000000000000,1.000000000000]],"to_original":[[1.000000000000,0.000000000000,0.000000000000],[0.000000000000,1.000000000000,0.000000000000],[0.000000000000,0.000000000000,1.000000000000]]},"crop":{"left":0,"top":0,"right":4000,"bottom":3000},"vanishing_points":[{"point":[2639.5,39333.3,1],"segments":[0,1,2,3,4,5,6]},{"point":[721.9,-6846.6,1],"segments":[14,15,16,17,18,19,20]},{"point":[6290.6,1321.9,1],"segments":[7,8,9,10,11,12,13]},{"point":[1094.3,2117,1],"segments":[21,22,23,24,25,26,27]}],"reason":"ambiguous_vertical"}
{"status":"review","id":"side-mansard","transform":{"to_corrected":[[1.000000000000,0.000000000000,0.000000000000],[0.000000000000,1.000000000000,0.000000000000],[0.000000000000,0.000000000000,1.000000000000]],"to_original":[[1.000000000000,0.000000000000,0.000000000000],[0.000000000000,1.000000000000,0.000000000000],[0.000000000000,0.000000000000,1.000000000000]]},"crop":{"left":0,"top":0,"right":4000,"bottom":3000},"vanishing_points":[{"point":[2502.2,-26918.9,1],"segments":[0,1,2,3,4,5,6]},{"point":[-5311.8,29065.1,1],"segments":[14,15,16,17,18,19,20]},{"point":[-1322.6,474,1],"segments":[21,22,23,24,25,26,27]},{"point":[3155.5,1660.4,1],"segments":[7,8,9,10,11,12,13]}],"reason":"ambiguous_vertical"}
{"status":"review","id":"bare-mansard","transform":{"to_corrected":[[1.000000000000,0.000000000000,0.000000000000],[0.000000000000,1.000000000000,0.000000000000],[0.000000000000,0.000000000000,1.000000000000]],"to_original":[[1.000000000000,0.000000000000,0.000000000000],[0.000000000000,1.000000000000,0.000000000000],[0.000000000000,0.000000000000,1.000000000000]]},"crop":{"left":0,"top":0,"right":4000,"bottom":3000},"vanishing_points":[{"point":[720.8,-6860.2,1],"segments":[14,15,16,17,18,19,20]},{"point":[1092.1,2117.6,1],"segments":[21,22,23,24,25,26,27]},{"point":[6292.6,1318.9,1],"segments":[0,1,2,3,4,5,6]},{"point":[1063.9,1410,1],"segments":[7,8,9,10,11,12,13]}],"reason":"ambiguous_vertical"}
