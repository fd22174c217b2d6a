# No speeds are listed, so they're found.
title Dual-clutch gearbox with two layshafts

shaft engine
shaft odd with engine
shaft even around odd
shaft upper
shaft lower
shaft idler
shaft axle
input engine
output axle

clutch K1 engine odd
clutch K2 engine even

gear D1 14 on odd
gear G1 48 loose on lower
mesh D1 G1

gear D2 19 on even
gear G2 41 loose on lower
mesh D2 G2

gear D3 27 on odd
gear G3 39 loose on lower
mesh D3 G3

# One driving gear serves both fourth and sixth.
gear D46 38 on even
gear G4 41 loose on lower
gear G6 35 loose on upper
mesh G4 D46 G6

gear D5 31 on odd
gear G5 34 loose on upper
mesh D5 G5

gear DR 13 on even
gear IR 20 on idler
gear GR 46 loose on upper
mesh DR IR GR

gear PL 17 on lower
gear PU 22 on upper
gear ring 69 on axle
mesh PL ring PU

clutch S1 G1
clutch S2 G2
clutch S3 G3
clutch S4 G4
clutch S5 G5
clutch S6 G6
clutch SR GR
