{"id":"tilted","width":160,"height":120,"focal_px":100,"segments":[[8,110,16.64,56],[34,110,39.52,56],[62,110,64.16,56],[98,110,95.84,56],[126,110,120.48,56],[152,110,143.36,56]]}
{"status":"straightened","id":"tilted","transform":{"to_corrected":[[1.000000000000,0.200000000000,-12.000000000000],[0.000000000000,1.180776406404,-10.846584384265],[0.000000000000,0.002500000000,0.850000000000]],"to_original":[[1.000000000000,-0.194028500029,11.641710001744],[0.000000000000,0.824621125124,10.522732492588],[0.000000000000,-0.002425356250,1.145521375022]]},"crop":{"left":10,"top":0,"right":150,"bottom":106},"vanishing_points":[{"point":[80,-340,1],"segments":[0,1,2,3,4,5]}],"tilt_degrees":14.04,"roll_degrees":0,"focal_px":100,"focal_source":"given","vertical":0}
{"id":"tilted-more","width":160,"height":120,"focal_px":100,"segments":[[8,110,17.36,56.05],[34,110,39.98,56.05],[62,110,64.34,56.05],[98,110,95.66,56.05],[126,110,120.02,56.05],[152,110,142.64,56.05]]}
{"status":"review","id":"tilted-more","transform":{"to_corrected":[[1.000000000000,0.000000000000,0.000000000000],[0.000000000000,1.000000000000,0.000000000000],[0.000000000000,0.000000000000,1.000000000000]],"to_original":[[1.000000000000,0.000000000000,0.000000000000],[0.000000000000,1.000000000000,0.000000000000],[0.000000000000,0.000000000000,1.000000000000]]},"crop":{"left":0,"top":0,"right":160,"bottom":120},"vanishing_points":[{"point":[80,-305,1],"segments":[0,1,2,3,4,5]}],"reason":"leans_too_far"}
{"id":"rolled","width":160,"height":120,"focal_px":100,"segments":[[8,110,16.6,54.65],[34,110,41.3,54.65],[62,110,67.9,54.65],[98,110,102.1,54.65],[126,110,128.7,54.65],[152,110,153.4,54.65]]}
{"status":"straightened","id":"rolled","transform":{"to_corrected":[[0.988457618145,0.169201288377,-9.228686754244],[-0.099926349305,1.056221512155,4.620817215120],[-0.000088711545,0.000937681027,0.950836061953]],"to_original":[[0.995554541718,-0.168789226625,10.482990260091],[0.094186806217,0.934904771917,-3.629230812433],[0.000000000000,-0.000937717926,1.056263075542]]},"crop":{"left":16,"top":3,"right":159,"bottom":110},"vanishing_points":[{"point":[180,-997,1],"segments":[0,1,2,3,4,5]}],"tilt_degrees":5.38,"roll_degrees":-5.4,"focal_px":100,"focal_source":"given","vertical":0}
{"id":"rolled-more","width":160,"height":120,"focal_px":100,"segments":[[8,110,17.1,57.5],[34,110,41.8,57.5],[62,110,68.4,57.5],[98,110,102.6,57.5],[126,110,129.2,57.5],[152,110,153.9,57.5]]}
{"status":"review","id":"rolled-more","transform":{"to_corrected":[[1.000000000000,0.000000000000,0.000000000000],[0.000000000000,1.000000000000,0.000000000000],[0.000000000000,0.000000000000,1.000000000000]],"to_original":[[1.000000000000,0.000000000000,0.000000000000],[0.000000000000,1.000000000000,0.000000000000],[0.000000000000,0.000000000000,1.000000000000]]},"crop":{"left":0,"top":0,"right":160,"bottom":120},"vanishing_points":[{"point":[190,-940,1],"segments":[0,1,2,3,4,5]}],"reason":"leans_too_far"}
{"id":"corner","width":160,"height":120,"focal_px":100,"segments":[[6,81,16.8,29.4],[24,78,31.29,31.965],[43,64,48.25,14.95],[61,95,63.465,43.09],[80,111,79.72,58.64],[98,54,94.6,0.11],[117,70,111.15,20.05],[135,79,127.59,34.54],[154,103,144.88,59.08],[72,64,116.8,75.2],[113,54,154.535,76.23],[38,116,81.07,108.92],[13,21,54.895,38.395],[127,15,152.935,50.035],[110,115,149.22,102.81],[31,80,76.135,83.54],[54,56,14.8,73.64],[71,23,32.685,50.255],[121,115,76.165,107.985],[133,38,90.865,52.31],[64,42,25.3,63.5]]}
{"status":"straightened","id":"corner","transform":{"to_corrected":[[1.001514381651,0.241476691135,-14.609752000225],[0.007631940636,1.232558412669,-14.564060011010],[0.000019169390,0.003095856536,0.812715056598]],"to_original":[[0.999980830426,-0.230679394676,13.842297246503],[-0.006191831767,0.777803599998,13.827130541487],[0.000000000000,-0.002957428137,1.177445688213]]},"crop":{"left":11,"top":0,"right":149,"bottom":104},"vanishing_points":[{"point":[78,-263,1],"segments":[0,1,2,3,4,5,6,7,8]},{"point":[184,92,1],"segments":[9,10,11,12,13,14,15]},{"point":[-26,92,1],"segments":[16,17,18,19,20]}],"tilt_degrees":17.2,"roll_degrees":0.35,"focal_px":100,"focal_source":"given","vertical":0}
{"id":"no-corner","width":160,"height":120,"focal_px":100,"segments":[[6,81,16.8,29.4],[24,78,31.29,31.965],[43,64,48.25,14.95],[61,95,63.465,43.09],[80,111,79.72,58.64],[98,54,94.6,0.11],[117,70,111.15,20.05],[135,79,127.59,34.54],[154,103,144.88,59.08]]}
{"status":"review","id":"no-corner","transform":{"to_corrected":[[1.000000000000,0.000000000000,0.000000000000],[0.000000000000,1.000000000000,0.000000000000],[0.000000000000,0.000000000000,1.000000000000]],"to_original":[[1.000000000000,0.000000000000,0.000000000000],[0.000000000000,1.000000000000,0.000000000000],[0.000000000000,0.000000000000,1.000000000000]]},"crop":{"left":0,"top":0,"right":160,"bottom":120},"vanishing_points":[{"point":[78,-263,1],"segments":[0,1,2,3,4,5,6,7,8]}],"reason":"leans_too_far"}
{"id":"steep-corner","width":160,"height":120,"focal_px":100,"segments":[[6,74,19.69,25.16],[24,104,33.52,54.02],[43,78,49.845,28.42],[61,84,64.23,37.42],[80,85,80,30],[98,63,94.4,12.4],[117,90,111.08,45.2],[135,51,124.275,4.005],[154,62,139.94,14.12],[85,26,119.2,52.64],[100,17,133.2,51.445],[10,76,56.75,82.6],[37,43,78.47,59.53],[72,34,108.72,56.44],[13,56,53.08,66.56],[62,114,102.12,109.24],[154,40,115.05,52.3],[66,9,35.91,35.845],[135,29,89.685,47.815],[114,77,74.25,83.095],[34,25,4.95,56.125]]}
{"status":"review","id":"steep-corner","transform":{"to_corrected":[[1.000000000000,0.000000000000,0.000000000000],[0.000000000000,1.000000000000,0.000000000000],[0.000000000000,0.000000000000,1.000000000000]],"to_original":[[1.000000000000,0.000000000000,0.000000000000],[0.000000000000,1.000000000000,0.000000000000],[0.000000000000,0.000000000000,1.000000000000]]},"crop":{"left":0,"top":0,"right":160,"bottom":120},"vanishing_points":[{"point":[80,-190,1],"segments":[0,1,2,3,4,5,6,7,8]},{"point":[180,100,1],"segments":[9,10,11,12,13,14,15]},{"point":[-36,100,1],"segments":[16,17,18,19,20]}],"reason":"leans_too_far"}
{"id":"steep-and-outranked","width":160,"height":120,"focal_px":100,"segments":[[4,107,15.78,60.965],[15,77,28.65,20.93],[26,71,36.8,18.8],[37,103,45.385,45.865],[48,113,52.8,67.55],[112,66,105.76,16.08],[123,79,115.26,30.58],[134,95,123.47,39.425],[145,105,134.925,59.275],[156,62,140.42,10.34],[15,83,63.675,88.015],[17,51,61.01,64.23],[84,57,129.12,77.21],[5,64,45.25,72.28],[103,9,132.26,43.58],[100,26,135.2,58.56],[91,111,139.06,105.06],[26,8,69.12,33.76],[148,69,102.92,76.595],[65,17,29.65,46.05],[87,115,41.49,109.45],[67,62,23.74,77.96],[104,36,64.1,54.24],[152,90,103.12,92.6],[10,23,12.45,66.295],[28,67,30.08,114.72],[46,60,47.36,108],[118,38,116.48,86.88],[146,22,143.69,65.33]]}
{"status":"review","id":"steep-and-outranked","transform":{"to_corrected":[[1.000000000000,0.000000000000,0.000000000000],[0.000000000000,1.000000000000,0.000000000000],[0.000000000000,0.000000000000,1.000000000000]],"to_original":[[1.000000000000,0.000000000000,0.000000000000],[0.000000000000,1.000000000000,0.000000000000],[0.000000000000,0.000000000000,1.000000000000]]},"crop":{"left":0,"top":0,"right":160,"bottom":120},"vanishing_points":[{"point":[80,-190,1],"segments":[0,1,2,3,4,5,6,7,8,9]},{"point":[180,100,1],"segments":[10,11,12,13,14,15,16,17]},{"point":[-36,100,1],"segments":[18,19,20,21,22,23]},{"point":[80,1260,1],"segments":[24,25,26,27,28]}],"reason":"leans_too_far"}
{"id":"steep-with-a-rival","width":160,"height":120,"focal_px":100,"segments":[[6,112,16.36,57.12],[24,103,31.28,53.21],[42,94,47.89,36.03],[58,80,61.52,22.4],[102,78,98.37,18.93],[118,52,112.49,3.86],[136,76,128.16,26.16],[154,114,145.12,66.72],[10,7,18.75,51.125],[35,55,41.975,102.275],[110,63,105.05,112.005],[130,34,123,79.64],[150,31,139.85,78.705]]}
{"status":"review","id":"steep-with-a-rival","transform":{"to_corrected":[[1.000000000000,0.000000000000,0.000000000000],[0.000000000000,1.000000000000,0.000000000000],[0.000000000000,0.000000000000,1.000000000000]],"to_original":[[1.000000000000,0.000000000000,0.000000000000],[0.000000000000,1.000000000000,0.000000000000],[0.000000000000,0.000000000000,1.000000000000]]},"crop":{"left":0,"top":0,"right":160,"bottom":120},"vanishing_points":[{"point":[80,-280,1],"segments":[0,1,2,3,4,5,6,7]},{"point":[80,360,1],"segments":[8,9,10,11,12]}],"reason":"ambiguous_vertical"}
{"id":"radiator","width":160,"height":120,"focal_px":100,"segments":[[20,118,36.5,8.55],[26,118,40.85,8.55],[32,118,45.2,8.55],[38,118,49.55,8.55],[44,118,53.9,8.55]]}
{"status":"review","id":"radiator","transform":{"to_corrected":[[1.000000000000,0.000000000000,0.000000000000],[0.000000000000,1.000000000000,0.000000000000],[0.000000000000,0.000000000000,1.000000000000]],"to_original":[[1.000000000000,0.000000000000,0.000000000000],[0.000000000000,1.000000000000,0.000000000000],[0.000000000000,0.000000000000,1.000000000000]]},"crop":{"left":0,"top":0,"right":160,"bottom":120},"vanishing_points":[{"point":[80,-280,1],"segments":[0,1,2,3,4]}],"reason":"verticals_too_close"}
{"id":"three-doors","width":160,"height":120,"segments":[[10,110,16.65,49.8],[80,110,81.75,49.8],[150,110,146.85,49.8],[45,110,47.1,79.9]]}
{"status":"straightened","id":"three-doors","transform":{"to_corrected":[[0.996478625930,0.129520945245,-7.489546789057],[-0.033367554984,1.081108781478,-2.197122489968],[-0.000038067684,0.001233392973,0.929041836385]],"to_original":[[0.999524040677,-0.128592585694,7.753631887447],[0.030849507428,0.918518469240,2.420931251355],[0.000000000000,-0.001224691292,1.073481477539]]},"crop":{"left":7,"top":0,"right":156,"bottom":112},"vanishing_points":[{"point":[105,-750,1],"segments":[0,1,2]}],"tilt_degrees":7.03,"roll_degrees":-1.77,"focal_px":100,"focal_source":"assumed","vertical":0}
{"id":"four-doors","width":160,"height":120,"focal_px":100,"segments":[[10,110,16.175,54.1],[55,110,58.25,54.1],[105,110,105,54.1],[150,110,147.075,54.1]]}
{"status":"review","id":"four-doors","transform":{"to_corrected":[[1.000000000000,0.000000000000,0.000000000000],[0.000000000000,1.000000000000,0.000000000000],[0.000000000000,0.000000000000,1.000000000000]],"to_original":[[1.000000000000,0.000000000000,0.000000000000],[0.000000000000,1.000000000000,0.000000000000],[0.000000000000,0.000000000000,1.000000000000]]},"crop":{"left":0,"top":0,"right":160,"bottom":120},"vanishing_points":[{"point":[105,-750,1],"segments":[0,1,2,3]}],"reason":"too_few_verticals"}
