name,x,y,z,soil,slope
A1,15,15,0,clay,1
A2,15,20,0,clay,2
A3,15,25,0,clay,4
A4,15,30,0,clay,8
A5,15,35,0,clay,14
A6,15,40,0,clay,22
B1,20,15,0,clay,2
B2,20,20,0,clay,3
B3,20,25,0,clay,5
B4,20,30,0,clay,9
B5,20,35,0,clay,15
B6,20,40,0,clay,23
C1,25,15,0,loam,3
C2,25,20,0,loam,4
C3,25,25,0,loam,6
C4,25,30,0,loam,10
C5,25,35,0,sand,16
C6,25,40,0,sand,24
D1,30,15,0,loam,1
D2,30,20,0,loam,2
D3,30,25,0,loam,4
D4,30,30,0,loam,8
D5,30,35,0,sand,14
D6,30,40,0,sand,22
E1,35,15,0,loam,2
E2,35,20,0,loam,3
E3,35,25,0,loam,5
E4,35,30,0,loam,9
E5,35,35,0,sand,15
E6,35,40,0,sand,23
F1,40,15,0,loam,3
F2,40,20,0,loam,4
F3,40,25,0,loam,6
F4,40,30,0,loam,10
F5,40,35,0,sand,16
F6,40,40,0,sand,24
G1,45,15,0,loam,1
G2,45,20,0,loam,2
G4,45,30,0,loam,8
G5,45,35,0,sand,14
G6,45,40,0,sand,22
H1,50,15,0,chalk,2
H2,50,20,0,chalk,3
H3,50,25,0,chalk,5
H4,50,30,0,chalk,9
H5,50,35,0,chalk,15
H6,50,40,0,chalk,23
