title Eight-speed automatic
shaft in
shaft suns with in
shaft ring1 with in
shaft link with in
shaft mid with in
shaft sun4 with in
shaft arm3 with in
shaft out with in
input in
output out
planetary P1 sun 48 on suns ring 96 on ring1 carrier on link
planetary P2 sun 48 on suns ring 96 on mid carrier on in
planetary P3 sun 69 on mid ring 111 on sun4 carrier on arm3
planetary P4 sun 23 on sun4 ring 85 on link carrier on out
brake A suns
brake B ring1
clutch C in sun4
clutch D arm3 out
clutch E mid sun4
