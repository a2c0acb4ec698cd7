name,min_x,min_y,min_z,max_x,max_y,max_z
hall,0,0,0,40,10,12
library,0,10,0,10,40,9
tower,42,22,0,48,28,24
pergola,22,27,2.5,33,33,2.7
