name,jet_mm,velocity_coefficient,eur
N6,6,0.96,380
N8,8,0.97,390
N10,10,0.97,410
N13,13,0.97,450
N16,16,0.98,520
