name,x1,y1,x2,y2
U1,30000,15000,40000,25000
