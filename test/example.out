Open from 06-10 to 09-30, with flows for 3 seasons.

Designs by cost, with the days supplied in their worst season
No.        EUR  Intake      Pipe mm  Nozzles  Full  Partly  Idle  Full in all
  1  20,078.00  Footbridge  75       1 x N16    36      40    37          118
  2  21,053.00  Footbridge  90/75    3 x N10    37      68     8          131
  3  21,183.00  Footbridge  90       2 x N13    38      47    28          136
  4  21,323.00  Footbridge  90       2 x N16    56      17    40          198
  5  21,633.00  Footbridge  90       3 x N13    58      27    28          223
  6  21,889.00  Footbridge  110/90   2 x N13    67      18    28          249
  7  25,516.00  Gorge       75       1 x N13    74       0    39          250
  8  25,846.00  Gorge       75       2 x N8     87      11    15          305
  9  27,640.00  Gorge       90/75    3 x N6     89      24     0          311
 10  30,901.00  Tarn        75/63    2 x N6     90      10    13          310
