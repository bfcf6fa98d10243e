# hut-turbine

Chooses the intake, pipe sizes, nozzles and battery for a mountain hut's small water turbine. It
tries every candidate, lists those that are worth their cost, and shows one in full: its pipe
sections, how many nozzles to open at each flow, its days and energy in each season and its bill of
materials.

    stet release -o out/hut-turbine                     # builds it
    out/hut-turbine example                             # shows the most dependable design
    out/hut-turbine example --budget 26000              # the most dependable for that many euros
    out/hut-turbine example --design 9                  # another design from the list
    out/hut-turbine example --design 9 --days           # its days, as CSV

[test/example.out](test/example.out) is the first of those reports. The example's flows and prices
are made up. The exit code is 1 if no design fully supplies a single day or fits the budget, 2 for a
mistake in the input, 3 if output was lost, and 141 if a pipe's reader went away.

example-meals/ is the same hut with the same mean demand, but dinner takes 2.3 times that mean, and
three batteries are on sale.

    out/hut-turbine example-meals --budget 35000

That prints [test/example-meals.out](test/example-meals.out), which has this list:

    No.        EUR  Intake      Pipe mm  Nozzles  Battery  Full  Partly  Idle  Full in all  Generator kWh
      1  22,337.00  Footbridge  110/90   2 x N16  none        0      87    26            6           2853
      2  22,599.00  Footbridge  110      2 x N16  none       30      56    27           96           2767
      3  25,183.00  Footbridge  90       2 x N13  B5         31      75     7          103           2239
      4  25,213.00  Footbridge  90/75    2 x N16  B5         34      59    20          113           2683
      5  26,789.00  Footbridge  110      3 x N10  B5         37      67     9          126           1666
      6  27,119.00  Footbridge  110      3 x N16  B5         41      35    37          152           2434
      7  27,359.00  Footbridge  110      4 x N13  B5         45      42    26          158           1963
      8  28,721.00  Footbridge  110/90   2 x N16  B10        55      22    36          195           2307
      9  29,031.00  Footbridge  110/90   3 x N13  B10        57      30    26          218           1914
     10  29,937.00  Footbridge  110/90   4 x N10  B10        61      43     9          225           1414
     11  32,384.00  Gorge       110/90   2 x N10  B5         67      20    26          252           1523
     12  32,516.00  Gorge       75       1 x N13  B10        74       3    36          250           2027
     13  33,236.00  Gorge       75       3 x N8   B10        79      22    12          287            946
     14  34,007.00  Gorge       90/75    2 x N8   B10        86      15    12          303            927

`Generator kWh` is the most that the generator makes in any one season, rounded up. In the report's
table of energy, `Battery` is what the battery gave the hut. With `--days`, `demand_watts` is the
day's highest hour, and `stored_wh` is the charge at its end. `drinking_l_s` is what the hut drew,
`taken_l_s` is the turbine's water, and `left_l_s` is what stays in the stream after both.

## The input
Copy either example and change its files. The CSV files are UTF-8, with either commas and decimal
points, or semicolons and decimal commas. Write numbers with no mark for thousands. You may add
columns of your own for notes, which aren't read.

| File | What it holds |
|-|-|
| flows.csv | The gauged flow in L/s for each `date`, written as 2024-06-15 or 15.06.2024. It may cover many years, and needs every day of at least one season. |
| profile.csv | The pipe's line, from the top down to the turbine, which is the last row. `slope_distance_m` is measured **along the ground**. A point that could have an intake has its price, and in `flow_percent` the share of the gauged flow that the stream has there. Its elevation is the water level. |
| pipes.csv | A row for each size and grade, with its bore, pressure rating, wall roughness and price per metre. `bore_mm` must be from a quarter of `size_mm` to twice it, and may be exactly either. |
| nozzles.csv | Each nozzle's price, velocity coefficient and the diameter of its **jet**, which for a plain orifice is less than the hole's. |
| batteries.csv | May be left out. Each battery's `name`, which can't be `none` in any mix of capitals, its `usable_kwh`, the `max_kw` that it can take or give, the `efficiency_percent` of what it takes that it keeps, and its price in `eur`. |
| hut.json | The settings below, all of which are needed except `drinking_water_l_s`. |

| Setting | Meaning |
|-|-|
| `opens`, `closes` | The first and last open days, as 06-10. A season may run over the new year. |
| `demand` | What the hut needs `from` each day on, beginning with the opening day. Each period has either steady `watts`, or `hourly_watts`: 24 whole numbers from midnight on, none negative and not all zero. |
| `reserved_flow_l_s` | What has to stay in the stream below the intake. |
| `drinking_water_l_s` | The flow that the hut asks for at the intake on its open days: 0 or more, with up to three decimals, and 0 if left out. It's the same at every intake, whatever its `flow_percent`. |
| `surge_allowance_bar` | Is added to each section's standing pressure. |
| `fittings_percent` | Extra friction for bends and valves, as a share of the pipe's own. |
| `efficiency_percent` | The share of the jets' power that reaches the hut. |
| `max_nozzles` | The most nozzles that the turbine can carry. |
| `turbine_eur`, `reducer_eur` | The turbine with all other fixed costs, and a joint between two pipe sizes. |

**Don't use ditto marks.** To CSV, a `"` on each of two rows makes one cell of all that's between
them, so a row would vanish. In every sheet, a cell with a line break in it is therefore refused if
it's a name, a point or a grade. In any other column, it's refused if it begins, spaces aside, with
the sheet's separator or a line break. The message gives the file and the line where the cell begins.
Other notes of several lines are read.

The rule has a limit, since ditto marks can't always be told from a quoted note. If the first mark has
text after it, as in `" as above`, and a later row's mark closes it, they're read as one note, and
**the rows that it swallows are lost with no warning.** And a real note that begins with the separator
or a line break is refused if it has several lines, so begin it with a word.

## How it decides
- A candidate is an intake, a pipe that keeps one size or narrows once, a grading, some nozzles of
  one kind, and one battery or none.
- Each stretch between two surveyed points gets a grade of its size that's rated for its lower end.
  Sizes and grades change only at those points, so a finer survey can save money.
- There are two gradings, and each holds along the whole pipe. By one, every stretch gets the
  **cheapest** such grade. By the other it gets the one with the **widest** bore, or the cheaper of
  equal bores. No other mix of grades is tried: not the widest in only part of the pipe, nor a grade
  that's neither the cheapest nor the widest, however smooth it is.
- Jet speed is solved against Darcy-Weisbach friction, with Swamee and Jain's factor, for water at 5 °C.
  Each section has its own bore and roughness.
- No loss is counted at the inlet. A sharp-edged one loses about 10 cm of head at 2 m/s, which matters
  where the pipe is nearly level just below the intake, and could suck air.
- The hut draws its drinking water at the design's intake, ahead of the turbine, through a small line
  of its own that adds no friction and nothing to the bill. With 0.2 L/s for the taps, the first
  example's 27,640 EUR design has 86 full days, and not 89.
- **The reserve comes before the drinking water.** On a day that's too dry for both, the hut gets only
  what's above the reserve, which may be nothing. That doesn't count against a design. If the design
  that's shown has such a day, the report adds the table `Days short of drinking water in each season`.
  `Short` counts the days on which the hut gets less than it asks for, and `With none` those of them on
  which it gets nothing.
- A nozzle is open or shut. Each day, as many are open as the flow that remains after the reserve and
  the drinking water can feed, and they give the same watts all day. In the table of nozzles,
  `Stream from L/s` includes both, and `Takes L/s` is the turbine's alone.
- In each hour the turbine serves the hut first, which is **direct** energy. The battery takes the
  surplus, up to `max_kw`, and gains that times its efficiency, rounded down to a watt-hour, until
  it's full. It covers a shortfall as far as its charge and `max_kw` allow, with no further loss. The
  generator makes the rest, and never charges it.
- The battery starts each season empty, and keeps its charge from day to day. **It neither ages nor
  leaks,** and **peaks shorter than an hour aren't seen.**
- A day is fully supplied if the generator makes nothing, idle if it makes everything, and otherwise
  partly supplied. So a day with no nozzle open can be full.
- The more dependable design has more fully supplied days in its worst season, or else in all seasons
  together. A design is listed if it's more dependable than every cheaper one.

The examples take a moment. With 10 intakes, 10 pipe sizes, 15 kinds of nozzle, up to 6 of them and
40 years of flows, it takes about 7 s for 100 surveyed points, 25 s for 400 and 4 min for 2,000.
A catalog whose widest grades aren't its cheapest takes about twice as long, or a little more if
they're so much wider that they feed more nozzles.

With hourly demand and four batteries, the project of 100 points and 40 years takes about 10 s, on a
machine where it takes 6 s without them, and 400 points take 35 s. It's slower when few candidates
can be dismissed early. At 100 points, that's up to 20 s if one season is wholly dry, every day has a
different demand or no design supplies any day. A hut that's open all year takes longer:

| Open all year, with 100 points, 40 years and four batteries | Time |
|-|-|
| With the same demand and catalog | 12 s |
| With a dry year and two materials, as in test/dry-year.py | 42 s |
| With 30 times the demand, which no design supplies, as in test/high-demand.py | 42 s |
| With a dry year, two materials and a different demand on every day | 100 s |

## For the builder
**Build the intake so that it passes the reserve first,** and then feeds any drinking line, before
any water can enter the turbine's pipe. The program keeps both against each day's one flow and a
calculated draw. It can't see a stream that dips overnight, or a pipe that's smoother than the
catalog says. With a smooth pipe and no fittings, the first example's last design would draw about
0.04 L/s more than its 3.087.

## What's proved, and what's tested
The proofs begin with the numbers that were read from the files, and end with the list before it's
printed. They trust the solver, which calculates how much water the open nozzles draw and what power
they give, and they say nothing about a run that crashes. src/promises.stet defines the terms of the
claims on the list.

Proved, for every input:
- A listed design's turbine runs only if the flow at its intake also covers the whole reserve and all
  the drinking water that the hut asks for. Each day it opens the number of nozzles that gives the
  most power and still leaves both.
- On any day the drinking water, the turbine's water and what's left add up exactly to the flow at the
  intake, rounded down to 0.001 L/s, and none is negative. If any water is drawn, the whole reserve is
  left. The hut never gets more than it asks for. It gets less only if nothing above the reserve is
  left, and then no nozzle is open.
- A season's days short of drinking water are just those on which the hut draws less than it asks for,
  and its days with none are those of them on which it draws nothing. That the report and `--days`
  print these alike is only tested.
- A listed design's pipe sections reach from the intake to the turbine with no gap. Each is rated for
  the standing pressure plus the surge allowance at every surveyed point on it.
- Of the grades of its size that are rated for it, either every stretch has the cheapest, or every
  stretch has the widest, and of equal bores the cheaper. The first in the catalog wins any other tie.
  A choice of sizes is refused for pressure only if some stretch has no such grade.
- A listed design's draw and power are the solver's answers for its own pipe and nozzles, and its
  jets together are narrower than every section.
- A day's demand is that of the last period to have begun. Its direct, battery and generator energy
  follow the rules above, from the calculated power, and add up exactly to that demand. A season's
  energy is the sum of its days'.
- A battery starts each season empty, and stays between empty and full. By the end of any day, what
  it has given and still holds is no more than the turbine has put into it that season, less its loss.
- A day is fully supplied exactly when the turbine and the battery meet the demand in every hour, and
  idle exactly when the generator makes everything. A season has the hut's opening and closing dates,
  and its fully supplied, partly supplied and idle days add up to its length.
- A listed design's bill has enough of each kind of pipe, with less than a metre over. It also has
  the intake, the turbine, the nozzles, a reducer if the size changes, its battery if it has one,
  and nothing else. The prices are the files', and the total is the sum of the lines.
- On the list, a higher cost always buys a more dependable design. A budget cuts off just the designs
  that cost more than it.
- If the solver accepts a candidate, and it fully supplies a day, then the list has it or one that
  costs no more and is at least as dependable. That covers only the candidates in "How it decides":
  **a pipe with another mix of grades may beat the list.**
- The season that's picked as a design's worst has its fewest fully supplied days, and of those, the
  most idle ones. `Generator kWh` comes from the season in which the generator makes the most.
- No two intakes, pipes, nozzles or batteries that were read have the same name. A pipe's name is
  its size and grade.

Also checked on every run: a listed design was ranked by the cost on its bill, and by the days that
a day-by-day count gives. Every pipe's bore is within its limits. The program stops if the jet speed
doesn't converge.

Only tested:
- The solver: the draw, the power, their rounding, and which nozzles it refuses, as when the pipe
  would suck air. It's compared with Bernoulli's, Colebrook's, Poiseuille's and Torricelli's laws,
  also in pipes whose sections differ in roughness, but with no real turbine. The whole list is also
  compared with a plain model's, which shares the solver. **Sucking air is checked only at surveyed
  points,** so a listed design may still do it between them, above all just below its intake.
- Which of two equally good designs stays, and which intakes are reported as ruled out, and why.
- Reading the files, with their separators, notes and ditto marks. Which seasons are left out, and
  printing, with its rounding to kWh.
  test/large.py checks a large report and its days against its input files. test/mixed.sh does so for
  two materials, test/batteries.sh for hourly demand and four batteries, and test/drinking.sh for
  drinking water.
- The time. test/dry-year.py and test/high-demand.py each have to finish in three minutes, and so do
  32 such projects in slow/three-minutes.py, which is run by hand.
