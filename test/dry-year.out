Open from 01-01 to 12-31, with flows for 39 seasons.
The season from 2024-01-01 to 2024-12-31 is left out, as the flows don't cover it.
Intake P0 is ruled out: the ground at 20.00 m isn't below it.
Intake P40 is ruled out: the ground at 860.00 m isn't below it.

Designs by cost, with the days supplied in their worst season
No.         EUR  Intake  Pipe mm  Nozzles  Battery  Full  Partly  Idle  Full in all  Generator kWh
  1   31,605.20  P45     63/50    1 x N9   B5          0       0   365         1946          19062
  2   31,936.20  P45     75/63    1 x N8   B5          0       0   365         2417          19062
  3   34,651.00  P45     63       1 x N8   B10         0       0   365         2437          19062
  4   35,321.00  P45     63       3 x N5   B10         0       0   365         2612          19062
  5   35,466.80  P20     63/50    1 x N6   B5          0       0   365         2637          19062
  6   35,745.40  P45     75/63    4 x N4   B10         0       0   365         2649          19062
  7   35,818.60  P45     75/63    4 x N4   B10         0       0   365         2654          19062
  8   35,843.00  P45     75/63    4 x N4   B10         0       0   365         2678          19062
  9   35,965.00  P45     75/63    4 x N4   B10         0       0   365         2697          19062
 10   35,971.00  P45     63       5 x N4   B10         0       0   365         2782          19062
 11   36,102.60  P45     90/75    1 x N14  B5          0       0   365         2942          19062
 12   36,338.00  P45     90/75    1 x N13  B5          0       0   365         3166          19062
 13   36,462.60  P45     90/75    2 x N10  B5          0       0   365         3767          19062
 14   36,627.00  P45     75/63    1 x N11  B10         0       0   365         3861          19062
 15   36,746.60  P45     75/63    1 x N12  B10         0       0   365         3911          19062
 16   36,769.80  P45     90/75    2 x N9   B5          0       0   365         4555          19062
 17   36,802.60  P45     90/75    3 x N8   B5          0       0   365         5120          19062
 18   36,922.20  P45     75/63    2 x N8   B10         0       0   365         5431          19062
 19   37,031.80  P45     75/63    2 x N8   B10         0       0   365         5801          19062
 20   37,141.40  P45     75/63    2 x N8   B10         0       0   365         6002          19062
 21   37,662.40  P45     90/75    3 x N6   B10         0       0   365         6328          19062
 22   37,772.20  P45     90/75    3 x N6   B10         0       0   365         6627          19062
 23   37,882.00  P45     90/75    3 x N6   B10         0       0   365         6695          19062
 24   38,453.00  P45     140/75   3 x N6   B10         0       0   365         6697          19062
 25   38,458.20  P45     90/75    4 x N5   B10         0       0   365         6799          19062
 26   38,552.00  P45     90/75    5 x N5   B10         0       0   365         6820          19062
 27   38,808.20  P45     90/75    5 x N5   B10         0       0   365         6921          19062
 28   38,860.20  P45     90/75    4 x N5   B10         0       0   365         6995          19062
 29   39,024.60  P45     90/75    4 x N5   B10         0       0   365         7042          19062
 30   39,484.40  P45     90/75    2 x N7   B10         0       0   365         7069          19062
 31   40,130.00  P45     90/75    6 x N4   B10         0       0   365         7128          19062
 32   41,220.60  P45     90/75    6 x N4   B10         0       0   365         7134          19062
 33   41,757.80  P45     90       6 x N4   B10         0       0   365         7241          19062
 34   41,907.00  P45     110/90   6 x N4   B10         0       0   365         7293          19062
 35   42,439.80  P45     110/90   6 x N4   B10         0       0   365         7353          19062
 36   42,660.20  P30     75/63    2 x N6   B10         0       0   365         7382          19062
 37   43,238.00  P45     110/90   6 x N4   B10         0       0   365         7435          19062
 38   44,024.60  P45     90/75    4 x N5   B20         0       0   365         7586          19062
 39   44,134.20  P45     90/75    4 x N5   B20         0       0   365         7592          19062
 40   44,189.00  P45     90/75    4 x N5   B20         0       0   365         7593          19062
 41   44,210.20  P45     90/75    5 x N5   B20         0       0   365         7603          19062
 42   44,243.80  P45     90/75    4 x N5   B20         0       0   365         7612          19062
 43   44,319.80  P45     90/75    5 x N5   B20         0       0   365         7614          19062
 44   44,374.60  P45     90/75    5 x N5   B20         0       0   365         7713          19062
 45   44,429.40  P45     90/75    5 x N5   B20         0       0   365         7714          19062
 46   44,593.80  P45     90/75    5 x N5   B20         0       0   365         7716          19062
 47   44,724.60  P45     90/75    6 x N5   B20         0       0   365         7723          19062
 48   44,921.80  P45     90/75    5 x N5   B20         0       0   365         7757          19062
 49   45,130.00  P45     90/75    6 x N4   B20         0       0   365         7783          19062
 50   45,211.80  P45     90/75    6 x N4   B20         0       0   365         7866          19062
 51   45,293.60  P45     90/75    6 x N4   B20         0       0   365         7895          19062
 52   45,375.40  P45     90/75    6 x N4   B20         0       0   365         7901          19062
 53   45,457.20  P45     90/75    6 x N4   B20         0       0   365         7919          19062
 54   45,620.80  P45     90/75    6 x N4   B20         0       0   365         7953          19062
 55   45,702.60  P45     90/75    6 x N4   B20         0       0   365         7955          19062
 56   45,784.40  P45     90/75    6 x N4   B20         0       0   365         8004          19062
 57   45,866.20  P45     90/75    6 x N4   B20         0       0   365         8015          19062
 58   45,948.00  P45     90/75    6 x N4   B20         0       0   365         8021          19062
 59   46,111.60  P45     90/75    6 x N4   B20         0       0   365         8032          19062
 60   46,275.20  P45     90/75    6 x N4   B20         0       0   365         8043          19062
 61   47,617.40  P45     110/90   6 x N4   B20         0       0   365         8090          19062
 62   47,676.60  P45     110/90   6 x N4   B20         0       0   365         8107          19062
 63   48,060.80  P45     110/90   6 x N4   B20         0       0   365         8109          19062
 64   48,326.60  P45     110/90   6 x N4   B20         0       0   365         8127          19062
 65   48,592.40  P45     110/90   6 x N4   B20         0       0   365         8130          19062
 66   49,035.40  P45     110/90   6 x N4   B20         0       0   365         8160          19062
 67   49,124.00  P45     110/90   6 x N4   B20         0       0   365         8167          19062
 68   49,212.60  P45     110/90   6 x N4   B20         0       0   365         8234          19062
 69   49,477.00  P45     110/90   6 x N4   B20         0       0   365         8269          19062
 70   49,873.60  P45     110/90   6 x N4   B20         0       0   365         8304          19062
 71   50,053.60  P45     110/90   6 x N7   B20         0       0   365         8522          19062
 72   50,185.80  P45     110/90   6 x N7   B20         0       0   365         8539          19062
 73   50,344.60  P45     110/90   5 x N7   B20         0       0   365         8597          19062
 74   50,609.00  P45     110/90   5 x N7   B20         0       0   365         8628          19062
 75   50,741.20  P45     110/90   5 x N7   B20         0       0   365         8629          19062
 76   50,979.00  P45     110/90   6 x N7   B20         0       0   365         8632          19062
 77   51,712.20  P45     110/90   6 x N6   B20         0       0   365         8886          19062
 78   51,844.40  P45     110/90   6 x N6   B20         0       0   365         8923          19062
 79   52,027.00  P45     110/75   6 x N6   B20         0       0   365         8925          19062
 80   52,108.80  P45     110/90   6 x N6   B20         0       0   365         8928          19062
 81   54,925.00  P30     110/90   6 x N6   B20         0       0   365         9145          19062
 82   55,102.60  P30     110/90   6 x N6   B20         0       0   365         9162          19062
 83   55,262.80  P20     90/75    6 x N5   B20         0       0   365         9303          19062
 84   55,442.80  P20     90       6 x N5   B20         0       0   365         9355          19062
 85   55,651.20  P20     110/90   6 x N5   B20         0       0   365         9360          19062
 86   58,149.40  P20     110/90   5 x N5   B20         0       0   365         9411          19062
 87   58,413.80  P20     110/90   5 x N5   B20         0       0   365         9441          19062
 88   58,650.20  P30     110/90   6 x N5   B20         0       0   365         9578          19062
 89   58,914.60  P30     110/90   6 x N5   B20         0       0   365         9617          19062
 90   59,443.40  P30     110/90   6 x N5   B20         0       0   365         9623          19062
 91   64,687.00  P30     140/90   6 x N5   B20         0       0   365         9624          19062
 92   66,252.20  P35     140/125  6 x N5   B20         0       0   365         9728          19062
 93   66,545.80  P35     140/125  6 x N5   B20         0       0   365         9796          19062
 94   66,897.80  P35     140/125  6 x N5   B20         0       0   365         9814          19062
 95   68,829.00  P35     140/125  6 x N5   B20         0       0   365         9848          19062
 96   69,580.00  P45     110/90   6 x N6   B60         0       0   365         9887          19062
 97   69,712.20  P45     110/90   6 x N6   B60         0       0   365         9941          19062
 98   69,844.40  P45     110/90   6 x N6   B60         0       0   365         9956          19062
 99   69,976.60  P45     110/90   6 x N6   B60         0       0   365         9989          19062
100   70,108.80  P45     110/90   6 x N6   B60         0       0   365         9999          19062
101   70,151.00  P45     110      6 x N6   B60         0       0   365        10025          19062
102   70,345.40  P45     125/110  6 x N6   B60         0       0   365        10026          19062
103   70,397.60  P45     125/110  6 x N6   B60         0       0   365        10031          19062
104   70,554.20  P45     125/110  6 x N6   B60         0       0   365        10032          19062
105   70,606.40  P45     125/110  6 x N6   B60         0       0   365        10036          19062
106   70,919.60  P45     125/110  6 x N6   B60         0       0   365        10038          19062
107   70,971.80  P45     125/110  6 x N6   B60         0       0   365        10039          19062
108   71,310.20  P45     125/110  6 x N6   B60         0       0   365        10040          19062
109   71,388.20  P45     125/110  6 x N6   B60         0       0   365        10042          19062
110   71,466.20  P45     125/110  6 x N6   B60         0       0   365        10045          19062
111   71,544.20  P45     125/110  6 x N6   B60         0       0   365        10049          19062
112   71,700.20  P45     125/110  6 x N6   B60         0       0   365        10050          19062
113   71,778.20  P45     125/110  6 x N6   B60         0       0   365        10053          19062
114   71,856.20  P45     125/110  6 x N6   B60         0       0   365        10057          19062
115   71,934.20  P45     125/110  6 x N6   B60         0       0   365        10058          19062
116   72,012.20  P45     125/110  6 x N6   B60         0       0   365        10059          19062
117   72,168.20  P45     125/110  6 x N6   B60         0       0   365        10060          19062
118   72,246.20  P45     125/110  6 x N6   B60         0       0   365        10061          19062
119   72,510.60  P30     110/90   6 x N6   B60         0       0   365        10082          19062
120   72,569.80  P30     110/90   6 x N6   B60         0       0   365        10105          19062
121   72,629.00  P30     110/90   6 x N6   B60         0       0   365        10106          19062
122   72,688.20  P30     110/90   6 x N6   B60         0       0   365        10109          19062
123   72,747.40  P30     110/90   6 x N6   B60         0       0   365        10128          19062
124   72,806.60  P30     110/90   6 x N6   B60         0       0   365        10134          19062
125   72,812.80  P20     90/75    6 x N5   B60         0       0   365        10398          19062
126   72,902.80  P20     90/75    6 x N5   B60         0       0   365        10594          19062
127   72,992.80  P20     90/75    6 x N5   B60         0       0   365        10604          19062
128   73,082.80  P20     90/75    6 x N5   B60         0       0   365        10648          19062
129   73,172.80  P20     90/75    6 x N5   B60         0       0   365        10695          19062
130   73,262.80  P20     90/75    6 x N5   B60         0       0   365        10700          19062
131   73,352.80  P20     90/75    6 x N5   B60         0       0   365        10711          19062
132   73,442.80  P20     90       6 x N5   B60         0       0   365        10754          19062
133   73,651.20  P20     110/90   6 x N5   B60         0       0   365        10761          19062
134   73,710.40  P20     110/90   6 x N5   B60         0       0   365        10762          19062
135   73,769.60  P20     110/90   6 x N5   B60         0       0   365        10787          19062
136   73,867.00  P20     125/90   6 x N5   B60         0       0   365        10788          19062
137   74,006.40  P20     110/90   6 x N5   B60         0       0   365        10791          19062
138   74,065.60  P20     110/90   6 x N5   B60         0       0   365        10793          19062
139   74,124.80  P20     110/90   6 x N5   B60         0       0   365        10800          19062
140   74,184.00  P20     110/90   6 x N5   B60         0       0   365        10805          19062
141   74,243.20  P20     110/90   6 x N5   B60         0       0   365        10806          19062
142   74,302.40  P20     110/90   6 x N5   B60         0       0   365        10810          19062
143   74,361.60  P20     110/90   6 x N5   B60         0       0   365        10840          19062
144   74,420.80  P20     110/90   6 x N5   B60         0       0   365        10843          19062
145   74,509.40  P20     110/90   6 x N5   B60         0       0   365        10845          19062
146   74,598.00  P20     110/90   6 x N5   B60         0       0   365        10848          19062
147   74,686.60  P20     110/90   6 x N5   B60         0       0   365        10850          19062
148   74,863.80  P20     110/90   6 x N5   B60         0       0   365        10852          19062
149   75,129.60  P20     110/90   6 x N5   B60         0       0   365        10855          19062
150   75,218.20  P20     110/90   6 x N5   B60         0       0   365        10857          19062
151   75,484.00  P20     110/90   6 x N5   B60         0       0   365        10860          19062
152   75,661.20  P20     110/90   6 x N5   B60         0       0   365        10862          19062
153   75,749.80  P20     110/90   6 x N5   B60         0       0   365        10878          19062
154   75,838.40  P20     110/90   6 x N5   B60         0       0   365        10880          19062
155   75,970.60  P20     110/90   6 x N5   B60         0       0   365        10896          19062
156   76,102.80  P20     110/90   6 x N5   B60         0       0   365        10900          19062
157   76,235.00  P20     110/90   6 x N5   B60         0       0   365        10906          19062
158   76,367.20  P20     110/90   6 x N5   B60         0       0   365        10912          19062
159   76,499.40  P20     110/90   6 x N5   B60         0       0   365        10915          19062
160   76,763.80  P20     110/90   6 x N5   B60         0       0   365        10925          19062
161   77,292.60  P20     110/90   6 x N5   B60         0       0   365        10928          19062
162   77,689.20  P20     110/90   6 x N5   B60         0       0   365        10939          19062
163   77,821.40  P20     110/90   6 x N5   B60         0       0   365        10992          19062
164   77,953.60  P20     110/90   6 x N5   B60         0       0   365        10993          19062
165   78,085.80  P20     110/90   6 x N5   B60         0       0   365        10995          19062
166   79,011.20  P20     110/90   6 x N5   B60         0       0   365        11000          19062
167   79,275.60  P20     110/90   6 x N5   B60         0       0   365        11001          19062
168   79,407.80  P20     110/90   6 x N5   B60         0       0   365        11004          19062
169   82,011.80  P20     110/90   6 x N5   B60         0       0   365        11005          19062
170   85,761.60  P20     125/110  6 x N5   B60         0       0   365        11007          19062
171   85,994.80  P20     125/110  6 x N5   B60         0       0   365        11009          19062
172   86,633.40  P15     125/110  6 x N4   B60         0       0   365        11013          19062
173   86,789.40  P15     125/110  6 x N4   B60         0       0   365        11017          19062
174   86,867.40  P15     125/110  6 x N4   B60         0       0   365        11020          19062
175   86,945.40  P15     125/110  6 x N4   B60         0       0   365        11030          19062
176   87,023.40  P15     125/110  6 x N4   B60         0       0   365        11038          19062
177   87,101.40  P15     125/110  6 x N4   B60         0       0   365        11073          19062
178   87,179.40  P15     125/110  6 x N4   B60         0       0   365        11083          19062
179   87,257.40  P15     125/110  6 x N4   B60         0       0   365        11099          19062
180   87,335.40  P15     125/110  6 x N4   B60         0       0   365        11101          19062
181   87,842.00  P15     125/110  6 x N4   B60         0       0   365        11103          19062
182   87,958.60  P15     125/110  6 x N4   B60         0       0   365        11133          19062
183   88,075.20  P15     125/110  6 x N4   B60         0       0   365        11176          19062
184   88,425.00  P15     125/110  6 x N4   B60         0       0   365        11296          19062
185   88,541.60  P15     125/110  6 x N4   B60         0       0   365        11297          19062
186   92,144.00  P15     125/110  6 x N4   B60         0       0   365        11335          19062
187   92,528.60  P15     125/110  6 x N4   B60         0       0   365        11337          19062
188   92,656.80  P15     125/110  6 x N4   B60         0       0   365        11340          19062
189   92,913.20  P15     125/110  6 x N4   B60         0       0   365        11341          19062
190   93,041.40  P15     125/110  6 x N4   B60         0       0   365        11342          19062
191   93,682.40  P15     125/110  6 x N4   B60         0       0   365        11344          19062
192   93,848.80  P15     125      6 x N4   B60         0       0   365        11345          19062
193   94,115.20  P15     140/125  6 x N4   B60         0       0   365        11348          19062
194   94,526.80  P15     140/125  6 x N4   B60         0       0   365        11349          19062
195   98,843.00  P15     140/125  6 x N4   B60         0       0   365        11388          19062
196   99,762.80  P15     140/125  6 x N4   B60         0       0   365        11389          19062
197   99,894.20  P15     140/125  6 x N4   B60         0       0   365        11408          19062
198  103,617.20  P15     160/140  6 x N4   B60         0       0   365        11410          19062
199  114,935.40  P15     160/140  6 x N4   B60         0       0   365        11432          19062
200  116,462.80  P15     160/140  6 x N4   B60         0       0   365        11434          19062
201  123,921.60  P15     180/160  6 x N4   B60         0       0   365        11435          19062
202  126,394.40  P15     180/160  6 x N4   B60         0       0   365        11436          19062

Design 202: intake P15, with a fall of 188.80 m over 1680.00 m of pipe

Pipe sections, allowing 2.5 bar for surge
Pipe           From m     To m  Needs bar  Rated bar
180 mm PN6     300.00   640.00       5.84          6
180 mm PN10    640.00   960.00       9.56         10
180 mm PN16    960.00  1380.00      14.90         16
160 mm PN16   1380.00  1520.00      15.61         16
160 mm Steel  1520.00  1980.00      21.06         40

Nozzles to open by the flow at the intake, leaving 1.5 L/s in the stream
Open  Stream from L/s  Takes L/s  Friction m  Jet m/s  Watts
1               2.242      0.742         0.0     59.0    801
2               2.984      1.484         0.2     59.0   1601
3               3.724      2.224         0.3     59.0   2398
4               4.464      2.964         0.5     59.0   3193
5               5.202      3.702         0.8     58.9   3983
6               5.939      4.439         1.1     58.9   4769

Days supplied in each season
Opening     Full  Partly  Idle  Days
1985-01-01   295      65     5   365
1986-01-01   303      54     8   365
1987-01-01   298      66     1   365
1988-01-01   299      67     0   366
1989-01-01   300      63     2   365
1990-01-01   309      52     4   365
1991-01-01   297      60     8   365
1992-01-01   286      75     5   366
1993-01-01   295      66     4   365
1994-01-01   313      51     1   365
1995-01-01   295      66     4   365
1996-01-01   283      77     6   366
1997-01-01   299      64     2   365
1998-01-01   301      62     2   365
1999-01-01   293      69     3   365
2000-01-01   310      53     3   366
2001-01-01   305      57     3   365
2002-01-01   305      58     2   365
2003-01-01     0       0   365   365
2004-01-01   300      64     2   366
2005-01-01   304      58     3   365
2006-01-01   287      76     2   365
2007-01-01   307      57     1   365
2008-01-01   298      67     1   366
2009-01-01   289      70     6   365
2010-01-01   288      74     3   365
2011-01-01   314      48     3   365
2012-01-01   297      67     2   366
2013-01-01   318      43     4   365
2014-01-01   303      61     1   365
2015-01-01   306      55     4   365
2016-01-01   308      56     2   366
2017-01-01   314      49     2   365
2018-01-01   317      46     2   365
2019-01-01   294      69     2   365
2020-01-01   290      74     2   366
2021-01-01   306      58     1   365
2022-01-01   304      57     4   365
2023-01-01   306      56     3   365

Energy in each season, in kWh
Opening        Needed     Direct   Battery  Generator
1985-01-01  19061.120  13498.313  3916.823   1645.984
1986-01-01  19061.120  13514.778  3979.642   1566.700
1987-01-01  19061.120  13876.456  4014.093   1170.571
1988-01-01  19107.520  13840.559  3830.620   1436.341
1989-01-01  19061.120  13788.405  3982.830   1289.885
1990-01-01  19061.120  13986.788  3903.644   1170.688
1991-01-01  19061.120  13348.055  3969.323   1743.742
1992-01-01  19107.520  13272.491  3823.906   2011.123
1993-01-01  19061.120  13636.699  3817.848   1606.573
1994-01-01  19061.120  13884.131  4144.282   1032.707
1995-01-01  19061.120  13663.732  3856.787   1540.601
1996-01-01  19107.520  13460.012  3965.809   1681.699
1997-01-01  19061.120  13527.862  3874.894   1658.364
1998-01-01  19061.120  13840.195  3636.521   1584.404
1999-01-01  19061.120  13551.704  3902.426   1606.990
2000-01-01  19107.520  13884.274  3978.677   1244.569
2001-01-01  19061.120  13768.150  4032.446   1260.524
2002-01-01  19061.120  13779.440  3944.899   1336.781
2003-01-01  19061.120      0.000     0.000  19061.120
2004-01-01  19107.520  13855.087  3852.706   1399.727
2005-01-01  19061.120  14051.361  3810.043   1199.716
2006-01-01  19061.120  13538.603  3905.804   1616.713
2007-01-01  19061.120  13811.085  3974.756   1275.279
2008-01-01  19107.520  13905.565  3783.815   1418.140
2009-01-01  19061.120  13582.992  3782.561   1695.567
2010-01-01  19061.120  13582.851  3946.277   1531.992
2011-01-01  19061.120  13820.605  4093.775   1146.740
2012-01-01  19107.520  13843.080  3746.311   1518.129
2013-01-01  19061.120  13878.788  4134.418   1047.914
2014-01-01  19061.120  13941.496  3987.120   1132.504
2015-01-01  19061.120  13863.589  3943.136   1254.395
2016-01-01  19107.520  13753.052  3985.995   1368.473
2017-01-01  19061.120  13849.059  4072.455   1139.606
2018-01-01  19061.120  13886.845  4066.435   1107.840
2019-01-01  19061.120  13733.267  3966.476   1361.377
2020-01-01  19107.520  13773.489  3799.035   1534.996
2021-01-01  19061.120  13966.142  4104.792    990.186
2022-01-01  19061.120  13702.472  4129.784   1228.864
2023-01-01  19061.120  13789.288  3936.626   1335.206

Bill of materials
Item               Quantity   EUR each         EUR
Intake P15                1   4,089.00    4,089.00
Pipe 180 mm PN6       340 m      27.96    9,506.40
Pipe 180 mm PN10      320 m      39.88   12,761.60
Pipe 180 mm PN16      420 m      57.55   24,171.00
Pipe 160 mm PN16      140 m      46.31    6,483.40
Pipe 160 mm Steel     460 m      50.55   23,253.00
Reducer                   1      90.00       90.00
Turbine                   1  14,000.00   14,000.00
Nozzle N4                 6     340.00    2,040.00
Battery B60               1  30,000.00   30,000.00
Total                                   126,394.40
