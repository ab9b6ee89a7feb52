name,x,y,diameter
TP1,10000,10000,1000
TP2,20000,10000,300
TP3,11000,10000,1000
V1,13000,10000,600
TP4,31000,20000,1000
V2,29000,20000,600
TP5,49000,30000,800
TP6,52000,30000,500
U1.7,30500,22000,300
