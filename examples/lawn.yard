# The same garden with only its post, and the grass where a stake could go.
reach 2

box house 0,0 30,10
box shed 14,18 20,24

anchor post 27,20
lawn grass 0,10 40,35

need water 4,12
need shade 17,25

hazard gate 40,12 40,16
hazard pond 28,28 34,26 37,31 31,34
