name,shift,transmission
Full CTB,-137,0.34
3/4 CTB,-112,0.45
1/2 CTB,-78,0.55
1/4 CTB,-35,0.69
1/8 CTB,-18,0.81
1/8 CTO,+26,0.85
1/4 CTO,+64,0.79
1/2 CTO,+109,0.71
3/4 CTO,+124,0.61
Full CTO,+159,0.55
Full CTS,160,0.57
1/2 CTS,81,0.71
1/4 CTS,42,0.8
1/8 CTS,20,0.84
Double CTB,-274,0.16
1.5 CTB,-200,0.26
Double CTO,312,0.33
1.5 CTO,245,0.38
R Full Blue,-131,0.36
R 3/4 Blue,-100,0.41
R Half Blue,-68,0.52
R Third Blue,-49,0.64
R Quarter Blue,-30,0.74
R Eighth Blue,-12,0.81
R Full CTO,167,0.47
R 3/4 CTO,131,0.58
R 1/2 CTO,81,0.73
R 1/4 CTO,42,0.81
R 1/8 CTO,20,0.92
G Full CTB,-141,0.3
G 3/4 CTB,-108,0.38
G 1/2 CTB,-75,0.5
G 1/4 CTB,-38,0.66
G 1/8 CTB,-20,0.78
G Full CTO,146,0.5
G 3/4 CTO,125,0.56
G 1/2 CTO,79,0.68
G 1/4 CTO,40,0.77
G 1/8 CTO,20,0.86
