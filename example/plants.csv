name,soils,max_slope,min_shade,max_shade
fern,clay;loam,30,7,12
hosta,clay;loam,10,5,10
foxglove,loam;sand,20,3,7
lavender,sand,25,0,3
thyme,loam;sand,40,0,4
