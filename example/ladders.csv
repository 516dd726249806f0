column,phase,polarity,carbons,time
A,DB-5,nonpolar,10,6.00
A,DB-5,nonpolar,11,8.00
A,DB-5,nonpolar,12,11.00
B,WAX,polar,10,2.00
B,WAX,polar,12,4.00
C,DB-17,midpolar,10,1.00
C,DB-17,midpolar,12,3.00
