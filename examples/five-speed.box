title Five-speed manual with a direct fourth

shaft input
shaft main with input
shaft lay
shaft idler
input input
output main

gear head 21 on input
gear drive 31 on lay
mesh head drive

gear L1 14 on lay
gear M1 34 loose on main
mesh L1 M1

gear L2 21 on lay
gear M2 29 loose on main
mesh L2 M2

gear L3 27 on lay
gear M3 25 loose on main
mesh L3 M3

gear L5 37 loose on lay
gear M5 20 on main
mesh L5 M5

gear LR 13 on lay
gear IR 19 on idler
gear MR 30 loose on main
mesh LR IR MR

clutch C1 M1
clutch C2 M2
clutch C3 M3
clutch C4 input main
clutch C5 L5
clutch CR MR

speed 1 C1
speed 2 C2
speed 3 C3
speed 4 C4
speed 5 C5
speed R CR
speed N
speed 1+2 C1 C2  # a failed interlock
