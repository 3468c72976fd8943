{"status":"review","id":"mansard","transform":{"to_corrected":[[1.000000000000,0.000000000000,0.000000000000],[0.000000000000,1.000000000000,0.000000000000],[0.000000000000,0.000000000000,1.000000000000]],"to_original":[[1.000000000000,0.000000000000,0.000000000000],[0.000000000000,1.000000000000,0.000000000000],[0.000000000000,0.000000000000,1.000000000000]]},"crop":{"left":0,"top":0,"right":4000,"bottom":3000},"vanishing_points":[{"point":[2639.5,39333.3,1],"segments":[0,1,2,3,4,5,6]},{"point":[721.9,-6846.6,1],"segments":[14,15,16,17,18,19,20]},{"point":[6290.6,1321.9,1],"segments":[7,8,9,10,11,12,13]},{"point":[1094.3,2117,1],"segments":[21,22,23,24,25,26,27]}],"reason":"ambiguous_vertical"}
{"status":"review","id":"side-mansard","transform":{"to_corrected":[[1.000000000000,0.000000000000,0.000000000000],[0.000000000000,1.000000000000,0.000000000000],[0.000000000000,0.000000000000,1.000000000000]],"to_original":[[1.000000000000,0.000000000000,0.000000000000],[0.000000000000,1.000000000000,0.000000000000],[0.000000000000,0.000000000000,1.000000000000]]},"crop":{"left":0,"top":0,"right":4000,"bottom":3000},"vanishing_points":[{"point":[2502.2,-26918.9,1],"segments":[0,1,2,3,4,5,6]},{"point":[-5311.8,29065.1,1],"segments":[14,15,16,17,18,19,20]},{"point":[-1322.6,474,1],"segments":[21,22,23,24,25,26,27]},{"point":[3155.5,1660.4,1],"segments":[7,8,9,10,11,12,13]}],"reason":"ambiguous_vertical"}
{"status":"review","id":"bare-mansard","transform":{"to_corrected":[[1.000000000000,0.000000000000,0.000000000000],[0.000000000000,1.000000000000,0.000000000000],[0.000000000000,0.000000000000,1.000000000000]],"to_original":[[1.000000000000,0.000000000000,0.000000000000],[0.000000000000,1.000000000000,0.000000000000],[0.000000000000,0.000000000000,1.000000000000]]},"crop":{"left":0,"top":0,"right":4000,"bottom":3000},"vanishing_points":[{"point":[720.8,-6860.2,1],"segments":[14,15,16,17,18,19,20]},{"point":[1092.1,2117.6,1],"segments":[21,22,23,24,25,26,27]},{"point":[6292.6,1318.9,1],"segments":[0,1,2,3,4,5,6]},{"point":[1063.9,1410,1],"segments":[7,8,9,10,11,12,13]}],"reason":"ambiguous_vertical"}
{"status":"review","id":"upright-slope","transform":{"to_corrected":[[1.000000000000,0.000000000000,0.000000000000],[0.000000000000,1.000000000000,0.000000000000],[0.000000000000,0.000000000000,1.000000000000]],"to_original":[[1.000000000000,0.000000000000,0.000000000000],[0.000000000000,1.000000000000,0.000000000000],[0.000000000000,0.000000000000,1.000000000000]]},"crop":{"left":0,"top":0,"right":4000,"bottom":3000},"vanishing_points":[{"point":[-3989.5,-42842.9,1],"segments":[21,22,23,24,25,26,27]},{"point":[2163.5,10942.3,1],"segments":[0,1,2,3,4,5,6]},{"point":[6383.3,997.3,1],"segments":[7,8,9,10,11,12,13]},{"point":[1040.3,1090.9,1],"segments":[14,15,16,17,18,19,20]}],"reason":"ambiguous_vertical"}
{"status":"straightened","id":"steep-slope","transform":{"to_corrected":[[0.998385857098,-0.104333341201,159.728297605337],[0.015785524007,0.938049700898,61.354400638668],[-0.000000736291,-0.000043753849,1.067103355396]],"to_original":[[0.999858438849,0.103948379978,-155.639447664249],[-0.016825643007,1.061441064565,-58.510310833813],[0.000000000000,0.000043593405,0.934609892979]]},"crop":{"left":138,"top":174,"right":3906,"bottom":3000},"vanishing_points":[{"point":[390.1,-10301.8,1],"segments":[21,22,23,24,25,26,27]},{"point":[2384.5,24348.7,1],"segments":[0,1,2,3,4,5,6]},{"point":[6295.3,1251.7,1],"segments":[7,8,9,10,11,12,13]},{"point":[1061.3,1340.6,1],"segments":[14,15,16,17,18,19,20]}],"tilt_degrees":-5,"roll_degrees":0.96,"focal_px":2000,"focal_source":"given","vertical":1}
{"status":"straightened","id":"shallow-ceiling","transform":{"to_corrected":[[0.996967900491,0.104497456168,-150.681985233758],[-0.036696566317,1.054097194267,-7.752658766763],[-0.000001213334,0.000034852633,0.950147717823]],"to_original":[[0.999394568510,-0.104286773074,157.641022590240],[0.034792189240,0.944792689666,13.226587022044],[0.000000000000,-0.000034789378,1.052184066826]]},"crop":{"left":141,"top":0,"right":3953,"bottom":2859},"vanishing_points":[{"point":[2997.7,-27157.5,1],"segments":[0,1,2,3,4,5,6]},{"point":[839,1599.7,1],"segments":[14,15,16,17,18,19,20]},{"point":[5460.9,1760.3,1],"segments":[7,8,9,10,11,12,13]},{"point":[894.6,865.6,1],"segments":[21,22,23,24,25,26,27]}],"tilt_degrees":3.99,"roll_degrees":-1.99,"focal_px":1998.2,"focal_source":"estimated","vertical":0}
{"status":"straightened","id":"looking-down","transform":{"to_corrected":[[0.987810489869,-0.360108537665,564.541826759251],[0.028749281242,0.807345663570,231.482942161088],[-0.000005778045,-0.000162260731,1.254947186394]],"to_original":[[0.999366579428,0.342698580319,-512.781029333956],[-0.035587075218,1.182146379303,-202.045418518480],[0.000000000000,0.000154425673,0.768361490711]]},"crop":{"left":351,"top":474,"right":3718,"bottom":3000},"vanishing_points":[{"point":[2219.2,7655.1,1],"segments":[0,1,2,3,4,5,6]},{"point":[505.2,900.7,1],"segments":[14,15,16,17,18,19,20]},{"point":[4977.2,744.7,1],"segments":[7,8,9,10,11,12,13]}],"tilt_degrees":-17.99,"roll_degrees":2.04,"focal_px":2000,"focal_source":"given","vertical":0}
