# hut-turbine

This command helps a mountain hut to replace its generator with a small water turbine. You give it
the stream's daily flows, a survey of the hillside, the hut's demand and the prices of the parts. It
tries the intakes, pipes, nozzles and batteries in combination, and lists the designs that are worth
their cost, by how many days they fully supply the hut. It never takes the water that's reserved for
the stream.

## A first run
Build the program, and run it on the example, whose flows and prices are made up.

    stet release -o out/hut-turbine
    out/hut-turbine example

The example's hut is open for 113 days each summer, and has flows for three seasons. Its report has
this list, in which each design costs more than the one above it, and is more dependable.

    No.        EUR  Intake      Pipe mm  Nozzles  Battery  Full  Partly  Idle  Full in all  Generator kWh
      1  20,078.00  Footbridge  75       1 x N16  none       36      40    37          118           2859
      2  21,053.00  Footbridge  90/75    3 x N10  none       37      68     8          131           1971
      3  21,183.00  Footbridge  90       2 x N13  none       38      47    28          136           1965
      4  21,323.00  Footbridge  90       2 x N16  none       56      17    40          198           2310
      5  21,633.00  Footbridge  90       3 x N13  none       58      27    28          223           1896
      6  21,889.00  Footbridge  110/90   2 x N13  none       67      18    28          249           1847
      7  25,516.00  Gorge       75       1 x N13  none       74       0    39          250           2045
      8  25,846.00  Gorge       75       2 x N8   none       87      11    15          305            928
      9  27,640.00  Gorge       90/75    3 x N6   none       89      24     0          311            490
     10  30,901.00  Tarn        75/63    2 x N6   none       90      10    13          310            823

| Column | What it means |
|-|-|
| `No.` | This is the design's number, which `--design` takes. |
| `EUR` | This is the total of its bill of materials. |
| `Intake` | The water leaves the stream at this point of the survey. |
| `Pipe mm` | This is the pipe's size. A pipe of 90/75 begins at 90 mm and narrows to 75 mm. |
| `Nozzles`, `Battery` | The turbine has this many nozzles of this kind, and one battery or none. |
| `Full` | On this many days of the design's **worst season**, the generator makes nothing. |
| `Partly` | On this many days of that season, the generator makes some of the hut's energy. |
| `Idle` | On this many days of that season, the generator makes all of it. |
| `Full in all` | This counts the fully supplied days of **all seasons together**, of the example's 339. |
| `Generator kWh` | This is the most that the generator makes in any one season, rounded up. That needn't be the worst season. |

The worst season is the one with the fewest full days, and of those, the most idle ones. One design is
more dependable than another if it has more in `Full`, or as many there and more in `Full in all`. So
design 10 is listed after design 9 for its 90 days, though it has one day fewer in all.

Below the list, the report shows its last design in full: the pipe's sections, how many nozzles to
open at each flow, the days and the energy in each season, and the bill of materials.
[test/example.out](test/example.out) has the whole report. In the table of nozzles, `Stream from L/s`
includes the reserve and the drinking water, and `Takes L/s` is the turbine's alone. In the table of
energy, `Direct` is what the turbine gave the hut at once, and `Battery` is what the battery gave it.

## Other ways to run it

    out/hut-turbine example --budget 26000      # ends the list at that many euros
    out/hut-turbine example --design 9          # shows that design in full
    out/hut-turbine example --design 9 --days   # prints its days as CSV

With `--days`, `demand_watts` is the day's highest hour, and `stored_wh` is the battery's charge at the
day's end. `drinking_l_s` is what the hut drew, `taken_l_s` is the turbine's water, and `left_l_s` is
what stays in the stream after both. The lines about seasons and intakes then go to standard error.

The exit code is 1 if no design fully supplies a single day or fits the budget, 2 for a mistake in the
input, 3 if output was lost, and 141 if the program that was reading the output went away.

The second example is the same hut with the same mean demand, but dinner takes 2.3 times that mean,
and three batteries are on sale.

    out/hut-turbine example-meals --budget 35000

That prints [test/example-meals.out](test/example-meals.out), which has this list.

    No.        EUR  Intake      Pipe mm  Nozzles  Battery  Full  Partly  Idle  Full in all  Generator kWh
      1  22,337.00  Footbridge  110/90   2 x N16  none        0      87    26            6           2853
      2  22,599.00  Footbridge  110      2 x N16  none       30      56    27           96           2767
      3  25,183.00  Footbridge  90       2 x N13  B5         31      75     7          103           2239
      4  25,213.00  Footbridge  90/75    2 x N16  B5         34      59    20          113           2683
      5  26,789.00  Footbridge  110      3 x N10  B5         37      67     9          126           1666
      6  27,119.00  Footbridge  110      3 x N16  B5         41      35    37          152           2434
      7  27,359.00  Footbridge  110      4 x N13  B5         45      42    26          158           1963
      8  28,721.00  Footbridge  110/90   2 x N16  B10        55      22    36          195           2307
      9  29,031.00  Footbridge  110/90   3 x N13  B10        57      30    26          218           1914
     10  29,937.00  Footbridge  110/90   4 x N10  B10        61      43     9          225           1414
     11  32,384.00  Gorge       110/90   2 x N10  B5         67      20    26          252           1523
     12  32,516.00  Gorge       75       1 x N13  B10        74       3    36          250           2027
     13  33,236.00  Gorge       75       3 x N8   B10        79      22    12          287            946
     14  34,007.00  Gorge       90/75    2 x N8   B10        86      15    12          303            927

## Describing your own hut
Copy either example's folder, and change its files. The CSV files are UTF-8. Their cells are separated
by commas, tabs or bars (`|`) if numbers have a decimal point, or by semicolons if they have a decimal
comma. Write numbers with no mark for thousands. You may add columns of your own for notes, which
aren't read. No two intakes, nozzles or batteries may have one name, nor two pipes one size and grade.

| File | What it holds |
|-|-|
| flows.csv | It has the gauged flow in L/s for each `date`, written as 2024-06-15 or 15.06.2024. It may cover many years, and needs every day of at least one season. |
| profile.csv | It has the pipe's line, from the top down to the turbine, which is the last row. `slope_distance_m` is measured **along the ground**. A point that could have an intake has its price, and in `flow_percent` the share of the gauged flow that the stream has there. Its elevation is the water level. |
| pipes.csv | It has a row for each size and grade, with its bore, pressure rating, wall roughness and price per metre. `bore_mm` must be from a quarter of `size_mm` to twice it, and may be exactly either. |
| nozzles.csv | It has each nozzle's price, its velocity coefficient and the diameter of its **jet**, which for a plain orifice is less than the hole's. |
| batteries.csv | It may be left out. It has each battery's `name`, which can't be `none` in any mix of capitals, its `usable_kwh`, the `max_kw` that it can take or give, the `efficiency_percent` of what it takes that it keeps, and its price in `eur`. |
| hut.json | It has the settings below, all of which are needed except `drinking_water_l_s`. |

| Setting | Meaning |
|-|-|
| `opens`, `closes` | These are the first and last open days, written as 06-10. A season may run over the new year. |
| `demand` | This is what the hut needs `from` each day on, beginning with the opening day. Each period has steady `watts` or `hourly_watts`, and not both. Those are 24 whole numbers from midnight on, none negative and not all zero. |
| `reserved_flow_l_s` | This much has to stay in the stream below the intake. |
| `drinking_water_l_s` | The hut asks for this flow at the intake on each open day. It's 0 or more, with up to three decimals, and 0 if it's left out. It's the same at every intake, whatever its `flow_percent`. |
| `surge_allowance_bar` | This pressure is added to each section's standing pressure. |
| `fittings_percent` | This is the extra friction of bends and valves, as a share of the pipe's own. |
| `efficiency_percent` | This share of the jets' power reaches the hut. |
| `max_nozzles` | The turbine can carry no more nozzles than this. |
| `turbine_eur`, `reducer_eur` | These are the prices of the turbine with all other fixed costs, and of a joint between two pipe sizes. |

**Don't use ditto marks.** To CSV, a `"` on each of two rows makes one cell of all that's between
them, so a row would vanish. In every sheet, a cell with a line break in it is therefore refused if
it's a name, a point or a grade. In any other column, it's refused if it begins, spaces aside, with
the sheet's separator or a line break. The message gives the file and the line where the cell begins.
Other notes of several lines are read.

## How it decides
- A candidate is an intake, a pipe that keeps one size or narrows once, a grading, some nozzles of
  one kind, and one battery or none. It's listed if it's more dependable than every cheaper one.
- Each stretch between two surveyed points gets a grade of its size that's rated for its lower end.
  There are two gradings, and each holds along the whole pipe. By one, every stretch gets the
  **cheapest** such grade. By the other it gets the one with the **widest** bore, or the cheaper of
  equal bores.
- Jet speed is solved against Darcy-Weisbach friction, with Swamee and Jain's factor, for water at 5 °C.
  Each section has its own bore and roughness.
- The hut draws its drinking water at the design's intake, ahead of the turbine, through a small line
  of its own that adds no friction and nothing to the bill. With 0.2 L/s for the taps, the first
  example's 27,640 EUR design has 86 full days, and not 89.
- **The reserve comes before the drinking water.** On a day that's too dry for both, the hut gets only
  what's above the reserve, which may be nothing. That doesn't count against a design. If the design
  that's shown has such a day, the report adds the table `Days short of drinking water in each season`.
  `Short` counts the days on which the hut gets less than it asks for, and `With none` those of them on
  which it gets nothing.
- A nozzle is open or shut. Each day, as many are open as the flow that remains after the reserve and
  the drinking water can feed, and they give the same watts all day.
- In each hour the turbine serves the hut first. The battery takes the surplus, up to `max_kw`, and
  gains that times its efficiency, rounded down to a watt-hour, until it's full. It covers a shortfall
  as far as its charge and `max_kw` allow, with no further loss. The generator makes the rest, and
  never charges it.
- The battery starts each season empty, and keeps its charge from day to day. So a day with no nozzle
  open can be fully supplied.

## Limits
Read these before you rely on a list.

### Slips in the input that aren't refused
- **A misnamed batteries.csv means no batteries, with no warning.** Every design then shows `none`,
  as it would if no battery were worth its price.
- **An `efficiency_percent` of 0.9 means 0.9%,** in batteries.csv as in hut.json. Write 90 for 90%.
- **A blank flow on the record's last day leaves that season out,** with one line above the list to
  say so. If that was the driest season, the designs look more dependable than they are. The same
  blank in an earlier season is an error.
- **Ditto marks can't always be told from a quoted note.** If the first mark has text after it, as in
  `" as above`, and a later row's mark closes it, they're read as one note, and the rows that it
  swallows are lost with no warning. On the other hand, a real note of several lines is refused if it
  begins with the separator or a line break, so begin it with a word.

### Designs that aren't tried
- **A pipe with another mix of grades may beat the list.** The program tries neither the widest grade
  in only part of the pipe, nor a grade that's neither the cheapest nor the widest, however smooth it
  is. That can matter even with the example's catalog. At a steady 1,500 W, the list's last design
  costs 27,504 EUR, and a stronger pipe would give the same days for 2,639 EUR less. Its thicker wall
  draws less water, so it runs on drier days.
- Sizes and grades change only at surveyed points, so a finer survey can save money.

### What the calculation leaves out
- **Build the intake so that it passes the reserve first,** and then feeds any drinking line, before
  any water can enter the turbine's pipe. The program keeps both against each day's one flow and a
  calculated draw. It can't see a stream that dips overnight, or a pipe that's smoother than the
  catalog says. With a smooth pipe and no fittings, the first example's last design would draw about
  0.04 L/s more than its 3.087.
- **Sucking air is checked only at surveyed points,** so a listed design may still do it between them,
  above all just below its intake.
- No loss is counted at the inlet. A sharp-edged one loses about 10 cm of head at 2 m/s, which matters
  where the pipe is nearly level just below the intake, and could suck air.
- A battery neither ages nor leaks, and peaks of demand that are shorter than an hour aren't seen.
- The calculated draw and power haven't been compared with a real turbine's.

## How long it takes
Each example takes about a hundredth of a second. The projects below come from test/large_project.py
and test/all_year.py. They have 10 intakes, 10 pipe sizes, 15 kinds of nozzle, up to 6 of them, and
40 years of flows. All were timed one at a time, on one otherwise idle machine with a four-core Intel
Xeon.

| Project | Surveyed points | Time |
|-|-:|-:|
| A summer season, with steady demand and no batteries | 100 | 3.5 s |
| The same | 400 | 15 s |
| The same | 2,000 | 140 s |
| The same, with two materials, so that the widest grades aren't the cheapest | 100 | 5 s |
| A summer season, with hourly demand and four batteries | 100 | 5 s |
| The same | 400 | 18 s |
| Open all year, with hourly demand and four batteries | 100 | 7 s |
| The same, with 30 times the demand, which no design supplies | 100 | 22 s |
| Open all year with those batteries, a dry year and two materials | 100 | 22 s |
| The same, with a different demand on every day | 100 | 55 s |

It's slowest when few candidates can be dismissed early, as in the last three. Even so, a project of
100 points and 40 years, with hourly demand and four batteries, has to take under three minutes,
whatever its season's length.

## What's proved, and what's only tested
A proof covers every input, and a test covers only those that it tries. The proofs begin with the
numbers that were read from the files, and end with the list before it's printed. They trust the
solver, which calculates how much water the open nozzles draw and what power they give, and they say
nothing about a run that crashes.

### Proved
- A listed design's turbine runs only if the flow at its intake also covers the whole reserve and all
  the drinking water that the hut asks for. Each day it opens the number of nozzles that gives the
  most power and still leaves both.
- On any day the drinking water, the turbine's water and what's left add up exactly to the flow at the
  intake, rounded down to 0.001 L/s, and none is negative. If any water is drawn, the whole reserve is
  left. The hut never gets more than it asks for. It gets less only if nothing above the reserve is
  left, and then no nozzle is open.
- A season's days short of drinking water are just those on which the hut draws less than it asks for,
  and its days with none are those of them on which it draws nothing. That the report and `--days`
  print these alike is only tested.
- A listed design's pipe sections reach from the intake to the turbine with no gap. Each is rated for
  the standing pressure plus the surge allowance at every surveyed point on it.
- Of the grades of its size that are rated for it, either every stretch has the cheapest, or every
  stretch has the widest, and of equal bores the cheaper. The first in the catalog wins any other tie.
  A choice of sizes is refused for pressure only if some stretch has no such grade.
- A listed design's draw and power are the solver's answers for its own pipe and nozzles, and its
  jets together are narrower than every section.
- A day's demand is that of the last period to have begun. Its direct, battery and generator energy
  follow the rules above, from the calculated power, and add up exactly to that demand. A season's
  energy is the sum of its days'.
- A battery starts each season empty, and stays between empty and full. By the end of any day, what
  it has given and still holds is no more than the turbine has put into it that season, less its loss.
- A day is fully supplied exactly when the turbine and the battery meet the demand in every hour, and
  idle exactly when the generator makes everything. A season has the hut's opening and closing dates,
  and its fully supplied, partly supplied and idle days add up to its length.
- A listed design's bill has enough of each kind of pipe, with less than a metre over. It also has
  the intake, the turbine, the nozzles, a reducer if the size changes, its battery if it has one,
  and nothing else. The prices are the files', and the total is the sum of the lines.
- On the list, a higher cost always buys a more dependable design. A budget cuts off just the designs
  that cost more than it.
- If the solver accepts a candidate, and it fully supplies a day, then the list has it or one that
  costs no more and is at least as dependable. That covers only the candidates in "How it decides".
- The season that's picked as a design's worst has its fewest fully supplied days, and of those, the
  most idle ones. `Generator kWh` comes from the season in which the generator makes the most.
- No two intakes, pipes, nozzles or batteries that were read have the same name. A pipe's name is
  its size and grade.

### Checked on every run
The program stops unless each listed design was ranked by the cost on its bill, and by the days that a
day-by-day count gives. It also stops if the jet speed doesn't converge, and it refuses a pipe whose
bore is outside its limits.

### Only tested
- The solver is only tested: the draw, the power, their rounding, and which nozzles it refuses, as when
  the pipe would suck air. It's compared with Bernoulli's, Colebrook's, Poiseuille's and Torricelli's
  laws, also in pipes whose sections differ in roughness. The whole list is also compared with a plain
  model's, which shares the solver.
- Tests alone check which of two equally good designs stays, and which intakes are reported as ruled
  out, and why.
- Reading the files is only tested, with their separators, notes and ditto marks. So are the choice of
  seasons to leave out, and the printing, with its rounding to kWh. test/large.py checks a large report
  and its days against its input files. test/mixed.sh does so for two materials, test/batteries.sh for
  hourly demand and four batteries, and test/drinking.sh for drinking water.
- The three minutes are measured. test/dry-year.py and test/high-demand.py each have to finish within
  them, and so do 32 such projects in slow/three-minutes.py, which is run by hand.

## Working on the code
`stet prove` proves the claims, and `stet test --scripts` runs the tests and the scripts in test/.
[NOTES.md](NOTES.md) has the rules that must always hold, and the finer ones that this page leaves out.

Start at src/main.stet, which reads the files, calls src/search.stet and prints what src/report.stet
makes of the result. src/promises.stet defines the terms of the claims on the list. A module's tests
lie beside it, and those that run the whole command are in src/end_to_end/, with a file for each
subject.
