Open from 06-10 to 09-30, with flows for 3 seasons.

Designs by cost, with the days supplied in their worst season
No.        EUR  Intake      Pipe mm  Nozzles  Battery  Full  Partly  Idle  Full in all  Generator kWh
  1  22,337.00  Footbridge  110/90   2 x N16  none        0      87    26            6           2853
  2  22,599.00  Footbridge  110      2 x N16  none       30      56    27           96           2767
  3  25,183.00  Footbridge  90       2 x N13  B5         31      75     7          103           2239
  4  25,213.00  Footbridge  90/75    2 x N16  B5         34      59    20          113           2683
  5  26,789.00  Footbridge  110      3 x N10  B5         37      67     9          126           1666
  6  27,119.00  Footbridge  110      3 x N16  B5         41      35    37          152           2434
  7  27,359.00  Footbridge  110      4 x N13  B5         45      42    26          158           1963
  8  28,721.00  Footbridge  110/90   2 x N16  B10        55      22    36          195           2307
  9  29,031.00  Footbridge  110/90   3 x N13  B10        57      30    26          218           1914
 10  29,937.00  Footbridge  110/90   4 x N10  B10        61      43     9          225           1414
 11  32,384.00  Gorge       110/90   2 x N10  B5         67      20    26          252           1523
 12  32,516.00  Gorge       75       1 x N13  B10        74       3    36          250           2027
 13  33,236.00  Gorge       75       3 x N8   B10        79      22    12          287            946
 14  34,007.00  Gorge       90/75    2 x N8   B10        86      15    12          303            927

Design 14: intake Gorge, with a fall of 136.00 m over 500.00 m of pipe

Pipe sections, allowing 3 bar for surge
Pipe              From m    To m  Needs bar  Rated bar
90 mm PE100 PN10  240.00  450.00       9.77         10
90 mm PE100 PN16  450.00  590.00      13.99         16
75 mm PE100 PN16  590.00  660.00      13.99         16
75 mm PE100 PN25  660.00  740.00      16.35         25

Nozzles to open by the flow at the intake, leaving 1.2 L/s in the stream
Open  Stream from L/s  Takes L/s  Friction m  Jet m/s  Watts
1               3.671      2.471         5.1     49.2   1850
2               5.919      4.719        16.6     46.9   3223

Days supplied in each season
Opening     Full  Partly  Idle  Days
2023-06-10   104       9     0   113
2024-06-10   113       0     0   113
2025-06-10    86      15    12   113

Energy in each season, in kWh
Opening       Needed    Direct   Battery  Generator
2023-06-10  6124.800  4842.242  1073.943    208.615
2024-06-10  6124.800  4924.855  1199.945      0.000
2025-06-10  6124.800  4233.245   964.623    926.932

Bill of materials
Item                   Quantity   EUR each        EUR
Intake Gorge                  1   4,800.00   4,800.00
Pipe 90 mm PE100 PN10     210 m      12.70   2,667.00
Pipe 90 mm PE100 PN16     140 m      17.10   2,394.00
Pipe 75 mm PE100 PN16      70 m      13.20     924.00
Pipe 75 mm PE100 PN25      80 m      16.90   1,352.00
Reducer                       1      90.00      90.00
Turbine                       1  14,000.00  14,000.00
Nozzle N8                     2     390.00     780.00
Battery B10                   1   7,000.00   7,000.00
Total                                       34,007.00
