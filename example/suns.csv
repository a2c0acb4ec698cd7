name,x,y,z,hours
06:30,0.9914,-0.1000,0.0839,1
07:30,0.9239,-0.2932,0.2460,1
08:30,0.7934,-0.4663,0.3913,1
09:30,0.6088,-0.6077,0.5100,1
10:30,0.3827,-0.7077,0.5939,1
11:30,0.1305,-0.7595,0.6373,1
12:30,-0.1305,-0.7595,0.6373,1
13:30,-0.3827,-0.7077,0.5939,1
14:30,-0.6088,-0.6077,0.5100,1
15:30,-0.7934,-0.4663,0.3913,1
16:30,-0.9239,-0.2932,0.2460,1
17:30,-0.9914,-0.1000,0.0839,1
