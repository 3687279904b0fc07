name,shift,transmission
Full CTB,-137,0.34
3/4 CTB,-112,0.45
1/2 CTB,-78,0.55
1/4 CTB,-35,0.69
1/8 CTB,-18,0.81
1/8 CTO,+26,0.85
1/4 CTO,+64,0.79
1/2 CTO,+109,0.71
3/4 CTO,+124,0.61
Full CTO,+159,0.55
ND 0.3,0,0.5
ND 0.6,0,0.25
