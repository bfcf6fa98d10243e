name,usable_kwh,max_kw,efficiency_percent,eur
B5,5,3,90,4000
B10,10,5,90,7000
B20,20,6,90,12500
