JOB,North Field
CTL,A,100.000,200.000,50.000
CTL,B,100.000,250.000,50.000
STN,A,1.500,B,0.0000
POLE,1.800
PT,1,0.0000,90.0000,4.000,P1 ST
PT,2,90.0000,90.0000,6.000,W1 ST
PT,3,36.8699,90.0000,5.000,P1
PT,4,90.0000,90.0000,3.000,P1 CL
PT,5,90.0000,90.0000,9.000,W1
PT,6,45.0000,90.0000,2.828,FIND coin
END
