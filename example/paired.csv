sample,column,peak,time
oil,A,u1,6.61
oil,A,u2,7.96
oil,B,u1,3.99
