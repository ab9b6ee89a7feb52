PROBE-PLATE	1
UNITS	um
CLEARANCE	2000
HOLE	10000	10000	P100	GND	TP1	TP1
HOLE	13000	10000	P50	CLK	TP3	V1
HOLE	49000	30000	P75	SDA	TP5	TP5
HOLE	52000	30000	P39	SCL	TP6	TP6
END	4
