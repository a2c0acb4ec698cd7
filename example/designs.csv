name,building,min_x,min_y,min_z,max_x,max_y,max_z
open,pergola,,,,,,
wing,hall,0,0,0,40,10,8
wing,wing,34,10,0,40,22,8
