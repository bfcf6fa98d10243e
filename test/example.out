Open from 06-10 to 09-30, with flows for 3 seasons.

Designs by cost, with the days supplied in their worst season
No.        EUR  Intake      Pipe mm  Nozzles  Battery  Full  Partly  Idle  Full in all  Generator kWh
  1  20,078.00  Footbridge  75       1 x N16  none       36      40    37          118           2859
  2  21,053.00  Footbridge  90/75    3 x N10  none       37      68     8          131           1971
  3  21,183.00  Footbridge  90       2 x N13  none       38      47    28          136           1965
  4  21,323.00  Footbridge  90       2 x N16  none       56      17    40          198           2310
  5  21,633.00  Footbridge  90       3 x N13  none       58      27    28          223           1896
  6  21,889.00  Footbridge  110/90   2 x N13  none       67      18    28          249           1847
  7  25,516.00  Gorge       75       1 x N13  none       74       0    39          250           2045
  8  25,846.00  Gorge       75       2 x N8   none       87      11    15          305            928
  9  27,640.00  Gorge       90/75    3 x N6   none       89      24     0          311            490
 10  30,901.00  Tarn        75/63    2 x N6   none       90      10    13          310            823

Design 10: intake Tarn, with a fall of 194.00 m over 740.00 m of pipe

Pipe sections, allowing 3 bar for surge
Pipe              From m    To m  Needs bar  Rated bar
75 mm PE100 PN10    0.00  240.00       8.69         10
75 mm PE100 PN16  240.00  450.00      15.46         16
75 mm PE100 PN25  450.00  590.00      19.68         25
63 mm PE100 PN25  590.00  740.00      22.04         25

Nozzles to open by the flow at the intake, leaving 1.2 L/s in the stream
Open  Stream from L/s  Takes L/s  Friction m  Jet m/s  Watts
1               2.835      1.635         9.2     57.8   1693
2               4.287      3.087        29.2     54.6   2851

Days supplied in each season
Opening     Full  Partly  Idle  Days
2023-06-10   107       6     0   113
2024-06-10   113       0     0   113
2025-06-10    90      10    13   113

Energy in each season, in kWh
Opening       Needed    Direct  Battery  Generator
2023-06-10  6124.800  5965.392    0.000    159.408
2024-06-10  6124.800  6124.800    0.000      0.000
2025-06-10  6124.800  5302.320    0.000    822.480

Bill of materials
Item                   Quantity   EUR each        EUR
Intake Tarn                   1   6,500.00   6,500.00
Pipe 75 mm PE100 PN10     240 m      10.20   2,448.00
Pipe 75 mm PE100 PN16     210 m      13.20   2,772.00
Pipe 75 mm PE100 PN25     140 m      16.90   2,366.00
Pipe 63 mm PE100 PN25     150 m      13.10   1,965.00
Reducer                       1      90.00      90.00
Turbine                       1  14,000.00  14,000.00
Nozzle N6                     2     380.00     760.00
Total                                       30,901.00
