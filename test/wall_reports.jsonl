{"status":"review","id":"mansard-in-pieces","transform":{"to_corrected":[[1.000000000000,0.000000000000,0.000000000000],[0.000000000000,1.000000000000,0.000000000000],[0.000000000000,0.000000000000,1.000000000000]],"to_original":[[1.000000000000,0.000000000000,0.000000000000],[0.000000000000,1.000000000000,0.000000000000],[0.000000000000,0.000000000000,1.000000000000]]},"crop":{"left":0,"top":0,"right":4000,"bottom":3000},"vanishing_points":[{"point":[2666,39656,1],"segments":[0,1,2,3,4,5,6,7,8,9,10,11,12,13,14,15,16,17,18,19]},{"point":[9417,-31707,1],"segments":[20,21,22,23,24,25,26,27,28]},{"point":[1064,1411,1],"segments":[29,30,31,32,33,34,35,36]},{"point":[6176,2553,1],"segments":[37,38,39,40,41,42]}],"reason":"ambiguous_vertical"}
{"status":"straightened","id":"five-posts","transform":{"to_corrected":[[0.996417022208,-0.130648101563,8.125524317156],[0.029034292604,0.932581478446,1.722367884902],[-0.000038733627,-0.001244124109,1.077746136708]],"to_original":[[0.999515712392,0.129695472577,-7.742985345966],[-0.031118172864,1.065973265088,-1.468942076170],[0.000000000000,0.001235194977,0.925888301384]]},"crop":{"left":7,"top":8,"right":156,"bottom":120},"vanishing_points":[{"point":[105,863,1],"segments":[0,1,2,3,4,5,6,7,8,9,10,11,12,13,14,15,16,17,18,19,20,21,22,23,24,25,26,27,28,29,30,31,32,33,34,35,36,37,38,39]},{"point":[224,44,1],"segments":[40,41,42,43,44,45,46,47,48,49,50,51,52]},{"point":[9,50,1],"segments":[53,54,55,56,57,58,59,60,61,62,63]}],"tilt_degrees":-7.1,"roll_degrees":1.78,"focal_px":100,"focal_source":"given","vertical":0}
{"status":"review","id":"four-posts","transform":{"to_corrected":[[1.000000000000,0.000000000000,0.000000000000],[0.000000000000,1.000000000000,0.000000000000],[0.000000000000,0.000000000000,1.000000000000]],"to_original":[[1.000000000000,0.000000000000,0.000000000000],[0.000000000000,1.000000000000,0.000000000000],[0.000000000000,0.000000000000,1.000000000000]]},"crop":{"left":0,"top":0,"right":160,"bottom":120},"vanishing_points":[{"point":[105,863,1],"segments":[0,1,2,3,4,5,6,7,8,9,10,11,12,13,14,15,16,17,18,19,20,21,22,23,24,25,26,27,28,29,30,31]},{"point":[224,44,1],"segments":[32,33,34,35,36,37,38,39,40,41,42,43,44]},{"point":[9,50,1],"segments":[45,46,47,48,49,50,51,52,53,54,55]}],"reason":"too_few_verticals"}
{"status":"review","id":"cluttered-mansard","transform":{"to_corrected":[[1.000000000000,0.000000000000,0.000000000000],[0.000000000000,1.000000000000,0.000000000000],[0.000000000000,0.000000000000,1.000000000000]],"to_original":[[1.000000000000,0.000000000000,0.000000000000],[0.000000000000,1.000000000000,0.000000000000],[0.000000000000,0.000000000000,1.000000000000]]},"crop":{"left":0,"top":0,"right":4000,"bottom":3000},"vanishing_points":[{"point":[9417,-31707,1],"segments":[5,6,7,8,9,10,11,12,13,14,15,16,17,18]},{"point":[1064,1411,1],"segments":[19,20,21,22,23,24,25,26,27,28,29]},{"point":[6176,2553,1],"segments":[30,31,32,33,34,35,36,37,38]}],"reason":"ambiguous_vertical"}
{"status":"review","id":"up-the-stairs","transform":{"to_corrected":[[1.000000000000,0.000000000000,0.000000000000],[0.000000000000,1.000000000000,0.000000000000],[0.000000000000,0.000000000000,1.000000000000]],"to_original":[[1.000000000000,0.000000000000,0.000000000000],[0.000000000000,1.000000000000,0.000000000000],[0.000000000000,0.000000000000,1.000000000000]]},"crop":{"left":0,"top":0,"right":4000,"bottom":3000},"vanishing_points":[{"point":[31010,3063,1],"segments":[18,19,20,21,22,23,24,25,26,27,28,29,30]},{"point":[1351,10997,1],"segments":[8,9,10,11,12,13,14,15,16,17]},{"point":[2000,-1060,1],"segments":[0,1,2,3,4,5,6,7]},{"point":[1778,3063,1],"segments":[31,32,33,34,35,36]}],"reason":"ambiguous_vertical"}
{"status":"review","id":"no-lens","transform":{"to_corrected":[[1.000000000000,0.000000000000,0.000000000000],[0.000000000000,1.000000000000,0.000000000000],[0.000000000000,0.000000000000,1.000000000000]],"to_original":[[1.000000000000,0.000000000000,0.000000000000],[0.000000000000,1.000000000000,0.000000000000],[0.000000000000,0.000000000000,1.000000000000]]},"crop":{"left":0,"top":0,"right":4000,"bottom":3000},"vanishing_points":[{"point":[31010,3063,1],"segments":[18,19,20,21,22,23,24,25,26,27,28,29,30]},{"point":[1351,10997,1],"segments":[8,9,10,11,12,13,14,15,16,17]},{"point":[2000,-1060,1],"segments":[0,1,2,3,4,5,6,7]},{"point":[1778,3063,1],"segments":[31,32,33,34,35,36]}],"reason":"ambiguous_vertical"}
{"status":"review","id":"gable","transform":{"to_corrected":[[1.000000000000,0.000000000000,0.000000000000],[0.000000000000,1.000000000000,0.000000000000],[0.000000000000,0.000000000000,1.000000000000]],"to_original":[[1.000000000000,0.000000000000,0.000000000000],[0.000000000000,1.000000000000,0.000000000000],[0.000000000000,0.000000000000,1.000000000000]]},"crop":{"left":0,"top":0,"right":160,"bottom":120},"vanishing_points":[{"point":[105,863,1],"segments":[0,1,2,3,4,5,6,7,8]},{"point":[22,49,1],"segments":[9,10,11,12,13,14,15,16]},{"point":[304,-227,1],"segments":[17,18,19,20,21,22]},{"point":[224,207,1],"segments":[23,24,25,26,27]}],"reason":"ambiguous_vertical"}
{"status":"straightened","id":"gable-marked","marked":true,"transform":{"to_corrected":[[0.996417022208,-0.130648101563,8.125524317156],[0.029034292604,0.932581478446,1.722367884902],[-0.000038733627,-0.001244124109,1.077746136708]],"to_original":[[0.999515712392,0.129695472577,-7.742985345966],[-0.031118172864,1.065973265088,-1.468942076170],[0.000000000000,0.001235194977,0.925888301384]]},"crop":{"left":7,"top":8,"right":156,"bottom":120},"vanishing_points":[{"point":[105,863,1],"segments":[0,1,2,3,4,5,6,7,8]},{"point":[22,49,1],"segments":[9,10,11,12,13,14,15,16]},{"point":[304,-227,1],"segments":[17,18,19,20,21,22]},{"point":[224,207,1],"segments":[23,24,25,26,27]}],"tilt_degrees":-7.1,"roll_degrees":1.78,"focal_px":100,"focal_source":"given","vertical":0}
{"status":"straightened","id":"gable-with-end-wall","transform":{"to_corrected":[[0.996417022208,-0.130648101563,8.125524317156],[0.029034292604,0.932581478446,1.722367884902],[-0.000038733627,-0.001244124109,1.077746136708]],"to_original":[[0.999515712392,0.129695472577,-7.742985345966],[-0.031118172864,1.065973265088,-1.468942076170],[0.000000000000,0.001235194977,0.925888301384]]},"crop":{"left":7,"top":8,"right":156,"bottom":120},"vanishing_points":[{"point":[105,863,1],"segments":[0,1,2,3,4,5,6,7,8]},{"point":[22,49,1],"segments":[9,10,11,12,13,14,15,16]},{"point":[304,-227,1],"segments":[17,18,19,20,21,22]},{"point":[224,207,1],"segments":[23,24,25,26,27]},{"point":[254,43,1],"segments":[28,29,30,31]}],"tilt_degrees":-7.1,"roll_degrees":1.78,"focal_px":100,"focal_source":"given","vertical":0}
{"status":"straightened","id":"rug-bed-and-sofa","transform":{"to_corrected":[[0.996417022208,-0.130648101563,8.125524317156],[0.029034292604,0.932581478446,1.722367884902],[-0.000038733627,-0.001244124109,1.077746136708]],"to_original":[[0.999515712392,0.129695472577,-7.742985345966],[-0.031118172864,1.065973265088,-1.468942076170],[0.000000000000,0.001235194977,0.925888301384]]},"crop":{"left":7,"top":8,"right":156,"bottom":120},"vanishing_points":[{"point":[9,50,1],"segments":[6,7,8,9,10,11,12,13,14,15,16,17,18,19,20]},{"point":[224,44,1],"segments":[21,22,23,24,25,26,27,28,29,30,31,32,33,34]},{"point":[53,48,1],"segments":[35,36,37,38,39,40,41,42,43,44,45,46,47]},{"point":[456,38,1],"segments":[48,49,50,51,52,53,54,55,56,57,58,59]},{"point":[97,47,1],"segments":[60,61,62,63,64,65,66,67,68,69,70]},{"point":[-492,63,1],"segments":[71,72,73,74,75,76,77,78,79,80]},{"point":[145,46,1],"segments":[81,82,83,84,85,86,87,88,89]},{"point":[-75,52,1],"segments":[90,91,92,93,94,95,96,97]},{"point":[105,863,1],"segments":[0,1,2,3,4,5]}],"tilt_degrees":-7.1,"roll_degrees":1.78,"focal_px":100,"focal_source":"given","vertical":8}
