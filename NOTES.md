# Notes

## Open questions
None.

## Rules that must always hold
1. The stream's reserve comes first, then the hut's drinking water, and then the turbine. Neither of
   the last two ever takes water that's needed for one before it.
2. On every day, the drinking water, the turbine's water and what's left add up exactly to the
   stream's flow at the intake.
3. Every pipe section is rated for its standing pressure plus the surge allowance, however it was
   graded, and the sections reach from the intake to the turbine with no gap.
4. Fully supplied, partly supplied and idle days add up exactly to the season's length.
5. A day counts as fully supplied only if the jets, slowed by each section's own friction, and the
   battery meet the demand in every hour.
6. On every day, direct, battery and generator energy add up exactly to what the hut needs.
7. A battery stays between empty and full, and has never given more than the turbine put into it
   that season, less its loss.
8. Any design of either grading, the cheapest or the widest, with a battery or without, that fully
   supplies a day and fits the budget is listed, or else one that costs no more and is at least as
   dependable. None is listed if such a design costs no more and is more dependable.
9. A design's cost is the sum of its bill of materials, and the bill has enough pipe to lay it.
10. A sheet gives the same answer with commas or with semicolons, and with or without notes, unless
    the rule for ditto marks refuses it.
11. The report's days short of drinking water agree exactly with what `--days` says the hut drew.

## Other rules
These are the ones that neither SPEC.md nor README.md gives.

### Reading the input
- A number with too many decimal places is refused and not rounded: lengths, percentages and euros
  have 2, flows, kWh and kW 3, millimetres and coefficients 4, and pressures 6. So is one far outside
  any real range, such as a jet under 1 mm, over 100 nozzles, a battery of over a billion kWh or kW,
  a flow of over a billion L/s, drinking water included, or roughness above a twentieth of the bore.
  Extra zeros at the end are allowed, except in euros, where 14.000 may mean fourteen thousand.
- A mistake in a setting names it, unless it breaks hut.json's syntax, as `0,25` does. Then the
  message gives the line and column.
- A season or a demand period can't begin or end on 29 February.
- A blank flow counts as no flow. A gap in a season's flows, or two flows for one date, is an error. A
  season that the flows begin in, end in or have nothing for is left out, and the report names it.
- A catalog that lists nothing is refused, even batteries.csv.
- Columns of notes may share a heading or have none, and a row with nothing but a note is skipped.
- The rule for ditto marks covers headings too, and counts tabs as spaces.

### Choosing designs
- The reserve is the same on every day and at every intake, even a high one, where the stream is
  smaller.
- Every day has 24 hours, even when the clocks change.
- A nozzle is added only while it adds power, the jets together are narrower than the pipe, and
  the water stays above air pressure at every surveyed point, after its friction and its speed.
- The draw is rounded up to 0.001 L/s, and power down to a watt. Each kind of pipe is bought by the
  whole metre, with nothing added for waste.
- A design that never fully supplies a day isn't listed. Of designs with the same cost and days, the
  first found stays: the earlier intake, then the cheapest grading, then pipe of one size, then the
  narrower pipe, then the earlier nozzle, then fewer nozzles, then no battery, then the earlier
  battery.
- An intake is ruled out if any later point is as high as it is, so there are no siphons, or if none of
  its designs fully supplies a day, by either grading and with any battery.

### Printing
- The reason why an intake is ruled out counts both gradings. It takes each period's highest hour as
  the demand, and the most watts are the turbine's alone. An intake whose water all goes to drinking
  is said to lack water "above the reserve".
- The title of the table of nozzles names the drinking water if it's above 0.
- Energy is printed with no mark for thousands.
