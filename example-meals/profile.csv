point,slope_distance_m,elevation_m,intake_eur,flow_percent
Tarn,0,2236,6500,70
,70,2221,,
,150,2196,,
Gorge,240,2178,4800,88
,310,2160,,
,380,2131,,
Footbridge,450,2109,2600,100
,520,2090,,
,590,2066,,
,660,2071,,
Turbine house,740,2042,,
