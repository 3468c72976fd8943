{"id":"stairs","width":800,"height":600,"focal_px":500,"segments":[[40,500,76,80],[160,500,184,80],[300,500,310,80],[520,500,508,80],[640,500,616,80],[770,500,733,80],[100,560,500,280],[100,520,500,240],[100,480,500,200],[100,440,500,160],[100,400,500,120],[100,360,500,80],[100,320,500,40],[400,300,400,310]]}
{"id":"bare-wall","width":800,"height":600,"segments":[[40,500,76,80],[160,500,184,80]]}
