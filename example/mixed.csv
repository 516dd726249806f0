column,peak,time
C,u1,2.10
A,u2,7.96
C,u3,2.50
