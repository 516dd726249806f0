column,peak,time
A,u1,6.61
A,u2,7.30
A,u3,20.00
B,u4,2.50
