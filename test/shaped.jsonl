{"id":"lounge","width":160,"height":120,"focal_px":100,"segments":[[8,110,17.12,54.9],[30,110,37.03,54.9],[60,110,64.18,54.9],[100,110,100.38,54.9],[128,110,125.72,54.9],[152,110,147.44,54.9]]}
{"id":"kitchen","width":160,"height":120,"focal_px":100,"segments":[[8,8,11.055,63.38],[30,8,31.625,63.38],[60,8,59.675,63.38],[100,8,97.075,63.38],[128,8,123.255,63.38],[152,8,145.695,63.38]]}
{"id":"hall","width":160,"height":120,"focal_px":132,"segments":[[8,110,13.04,55.68],[30,110,33.5,55.68],[60,110,61.4,55.68],[100,110,98.6,55.68],[128,110,124.64,55.68],[152,110,146.96,55.68]]}
{"id":"stairwell","width":160,"height":120,"focal_px":104,"plumb":[0,1,2],"segments":[[10,8,28.2,60.26],[70,8,72.75,63.275],[150,8,131.8,60.26]]}
{"id":"level","width":160,"height":120,"focal_px":100,"segments":[[5,10,5,100],[25,10,25,100],[50,10,50,100],[75,10,75,100],[95,10,95,100],[115,10,115,100]]}
{"id":"tall","width":120,"height":161,"focal_px":100,"segments":[[5,10,5,100],[25,10,25,100],[50,10,50,100],[75,10,75,100],[95,10,95,100],[115,10,115,100]]}
