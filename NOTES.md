# Notes

## Open questions
The spec is silent on these. Each says what the program does until the owner decides.
- **Is the surge allowance a pressure or a share of the standing pressure?** It's a pressure in
  bar, the same for every section.
- **Is the demand a steady power, or energy with a battery?** It's a steady power for each part of
  the season, and a day is fully supplied only if the turbine reaches it. Nothing is stored for the
  next day.
- **What does "dependable" mean when there are flows for several years?** The number of fully
  supplied days in a design's worst season. The total over all seasons only breaks ties.
- **Is the reserved flow the same at every intake and on every day?** Yes, and it's left in full
  even at a high intake, where the stream is smaller.
- **Does the reserve have to hold within a day?** The program has one flow for each day, and a draw
  that it calculates. A stream that dips overnight, or a pipe that's smoother than the catalog says,
  can't be seen here, so the intake should be built to pass the reserve first. With a smooth pipe and
  no fittings, the example's last design would draw about 0.04 L/s more than its 3.087.
- **How much head does the inlet lose?** None, unless `fittings_percent` allows for it, which spreads
  it along the pipe. A sharp-edged inlet loses about 10 cm at 2 m/s, which matters only to the check
  for sucking air just below the intake. Counting it would need a setting for the inlet's shape.

## Rules that must always hold
1. The turbine never takes the flow that's reserved for the stream.
2. Every pipe section is rated for its standing pressure plus the surge allowance, however it was
   graded, and the sections reach from the intake to the turbine with no gap.
3. Fully supplied, partly supplied and idle days add up exactly to the season's length.
4. A day counts as fully supplied only if the jets, slowed by the pipe's friction, meet the demand.
5. Any design of either grading, the cheapest or the widest, that fully supplies a day and fits the
   budget is listed, or else one that costs no more and is at least as dependable. None is listed
   if a design of either grading costs no more and is more dependable.
6. A design's cost is the sum of its bill of materials, and the bill has enough pipe to lay it.

## Other rules
- A gap in a season's flows, or two flows for one date, is an error. A season that the flows begin
  in, end in or skip entirely is left out, and the report names it. A blank flow counts as no flow,
  and a season that has only blanks is left out and named too.
- A season or a demand period can't begin or end on 29 February.
- No two intakes or nozzles may have one name, and no two pipes one size and grade.
- An intake is ruled out if any later point is as high as it is, so there are no siphons.
- A nozzle is added only while it adds power, the jets together are narrower than the pipe, and
  the water stays above air pressure at every surveyed point, after its friction and its speed.
- The flow at an intake is rounded down and the draw up, to 0.001 L/s. Power is rounded down to a
  watt. Each kind of pipe is bought by the whole metre, with nothing added for waste.
- A design that never fully supplies a day isn't listed. Of designs with the same cost and days, the
  first found stays: the earlier intake, then the cheapest grading, then pipe of one size, then the
  narrower pipe, then the earlier nozzle.
- Of grades with the same price, the cheapest grading takes the earlier in the catalog. So does the
  widest, of grades with the same bore and price.
- Both gradings count toward the reason why an intake is ruled out, and toward its most watts.
- Partly supplied days don't count toward dependability. Of seasons that tie for the fewest fully
  supplied days, the list shows the one with the most idle days.
- A number with too many decimal places is refused and not rounded: lengths, percentages and euros
  have 2, flows 3, millimetres and coefficients 4, and pressures 6. So is one far outside any real
  range, such as a jet under 1 mm, over 100 nozzles, or roughness above a twentieth of the bore.
  Extra zeros at the end are allowed, except in euros, where 14.000 may mean fourteen thousand.
- With `--days`, the notes on seasons and intakes go to standard error.
