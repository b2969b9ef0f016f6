JOB,Mill Lane
CTL,A,100.000,200.000,50.000
CTL,B,110.000,200.000,50.200
STN,A,1.500,B,90.0000
POLE,1.800
PT,1,0.0000,90.0000,2.000,T1 ST
PT,2,0.0000,90.0000,8.000,T1
PT,3,36.8699,90.0000,5.000,P1 ST
PT,4,45.0000,90.0000,5.657,P1
PT,5,21.8014,90.0000,5.385,W1 ST
PT,6,38.6598,90.0000,6.403,P1
PT,7,30.9638,90.0000,5.831,P1 CL
FIX,6,7,2.300
POLE,1.800
PT,8,18.4349,90.0000,6.325,FIND coin
STN,B,1.600,A,270.0000
POLE,2.100
PT,9,333.4349,90.0000,6.708,W1
PT,10,315.0000,90.0000,4.243,P2 ST
PT,11,326.3099,90.0000,3.606,P2 X
PT,12,0.0000,90.0000,9.000,T1
DEL,12
PT,13,0.0000,90.0000,8.000,T1
PT,14,0.0000,90.0000,2.000,T1 CL
END
