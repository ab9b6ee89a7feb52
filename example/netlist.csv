net,name,role
GND,TP1,test
GND,TP2,test
CLK,TP3,test
CLK,V1,via
RESET,TP4,test
RESET,V2,via
SDA,TP5,test
SCL,TP6,test
XTAL,U1.7,other
