title Twin countershafts, which share the load

shaft input
shaft main with input
shaft upper
shaft lower
input input
output main

gear head 24 on input
gear UH 40 on upper
gear LH 40 on lower
mesh UH head LH

gear M1 46 loose on main
gear U1 17 on upper
gear L1 17 on lower
mesh U1 M1 L1

gear M2 35 loose on main
gear U2 28 on upper
gear L2 28 on lower
mesh U2 M2 L2

clutch C1 M1
clutch C2 M2
clutch C3 input main
