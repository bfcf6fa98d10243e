size_mm,grade,bore_mm,rating_bar,roughness_mm,eur_per_m
50,PE100 PN10,44.0,10,0.03,6.70
50,PE100 PN16,40.8,16,0.03,8.10
50,PE100 PN25,36.4,25,0.03,9.70
63,PE100 PN10,55.4,10,0.03,8.40
63,PE100 PN16,51.4,16,0.03,10.50
63,PE100 PN25,45.8,25,0.03,13.10
75,PE100 PN10,66.0,10,0.03,10.20
75,PE100 PN16,61.2,16,0.03,13.20
75,PE100 PN25,54.6,25,0.03,16.90
90,PE100 PN10,79.4,10,0.03,12.70
90,PE100 PN16,73.6,16,0.03,17.10
90,PE100 PN25,65.6,25,0.03,22.50
110,PE100 PN10,97.0,10,0.03,17.10
110,PE100 PN16,90.0,16,0.03,23.50
110,PE100 PN25,80.2,25,0.03,31.60
