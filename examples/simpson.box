title Simpson three-speed automatic
shaft in
shaft ring1 with in
shaft suns with in
shaft arm2 with in
shaft out with in
input in
output out
planetary front sun 33 on suns ring 72 on ring1 carrier on out
planetary rear sun 33 on suns ring 72 on out carrier on arm2
clutch forward in ring1
clutch direct in suns
brake band suns
brake low arm2
