# In feet. The puppy can stretch 2 past the end of its tether.
reach 2
box shed 4,-2 8,3
anchor post 0,0
need water 10,0
hazard gate 0,18 4,18
