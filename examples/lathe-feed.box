# The power zigzags through gear clusters, which the program nests where it has to.
title Lathe feed box with a meander drive

shaft spindle
shaft feed
shaft A with feed
shaft B with spindle
shaft C with feed
shaft D around B
shaft E with feed
input spindle
output feed

gear s 30 on spindle
gear a1 30 on A
mesh s a1

gear a2 20 on A
gear b1 40 on B
mesh a2 b1

gear b2 30 on B
gear c1 30 on C
mesh b2 c1

gear c2 20 on C
gear d1 40 on D
mesh c2 d1

gear d2 20 on D
gear e 40 on E
mesh d2 e

clutch KA A feed
clutch KC C feed
clutch KE E feed
