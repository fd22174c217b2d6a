title Truck box with a planetary range
shaft in
shaft main with in
shaft drum with in
shaft out with in
shaft lay
shaft idler
input in
output out
gear head 24 on in
gear drive 36 on lay
mesh head drive
gear l1 20 on lay
gear m1 40 loose on main
mesh l1 m1
gear l2 28 on lay
gear m2 32 loose on main
mesh l2 m2
gear lr 18 on lay
gear ir 21 on idler
gear mr 34 loose on main
mesh lr ir mr
clutch c1 m1
clutch c2 m2
clutch c3 in main
clutch cR mr
planetary range sun 22 on main ring 74 on drum carrier on out
brake low drum
clutch high drum out
