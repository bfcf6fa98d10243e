# Notes

## Open questions
None.

## Rules that must always hold
1. Neither the turbine nor the drinking water ever takes the flow that's reserved for the stream.
2. Every pipe section is rated for its standing pressure plus the surge allowance, however it was
   graded, and the sections reach from the intake to the turbine with no gap.
3. Fully supplied, partly supplied and idle days add up exactly to the season's length.
4. A day counts as fully supplied only if the jets, slowed by each section's own friction, and the
   battery meet the demand in every hour.
5. Any design of either grading, the cheapest or the widest, with a battery or without, that fully
   supplies a day and fits the budget is listed, or else one that costs no more and is at least as
   dependable. None is listed if such a design costs no more and is more dependable.
6. A design's cost is the sum of its bill of materials, and the bill has enough pipe to lay it.
7. On every day, direct, battery and generator energy add up exactly to what the hut needs.
8. A battery stays between empty and full, and has never given more than the turbine put into it
   that season, less its loss.
9. The turbine never runs on water that the hut needs for drinking.
10. On every day, the drinking water, the turbine's water and what's left add up exactly to the
    stream's flow at the intake.
11. A sheet gives the same answer with either separator, and with or without notes, unless the rule
    for ditto marks refuses it.
12. The report's days short of drinking water agree exactly with what `--days` says the hut drew.

## Other rules
- The surge allowance is a pressure in bar, the same for every section.
- Each part of the season has either a steady demand or one for each of the 24 hours, and not both.
  Every day has 24 hours, even when the clocks change.
- A battery starts each season empty. In each hour the turbine serves the hut first, the battery
  takes the surplus or covers the shortfall as far as it can, and the generator makes the rest.
  `max_kw` limits what the battery takes before its loss, and each hour's gain is rounded down.
- A day is fully supplied if the generator makes nothing, and idle if it makes everything.
- README.md must say that a battery neither ages nor leaks, and that peaks shorter than an hour
  aren't seen. It must give an example with hourly demand and batteries that runs as shown.
- With hourly demand and four batteries, 100 surveyed points and 40 years take under three minutes,
  whatever the season's length. README.md must give the time, and those of the first review's two
  projects that are open all year.
- batteries.csv may be missing, but one that lists no battery is refused, as the other catalogs are.
- The list's `Generator kWh` may come from another season than its days do. Energy is printed with
  no mark for thousands.
- The worst season's fully supplied days decide how dependable a design is, and the total over all
  seasons breaks ties.
- The reserve is the same at every intake and on every day, and is left in full even at a high
  intake, where the stream is smaller.
- The hut draws its drinking water at the design's intake, after the reserve and ahead of the turbine.
  It asks for the same at every intake and on every open day, and its line adds no friction and no
  cost. README.md must describe the setting.
- A mistake in `drinking_water_l_s` names the setting, unless it breaks hut.json's syntax, as `0,25`
  does. Then the message gives the line and column, as for any setting.
- `Stream from L/s` includes the drinking water, and that table's title names it if it's above 0.
  An intake whose water all goes to drinking is still said to lack water "above the reserve".
- The reserve is kept against each day's one flow and the calculated draw. README.md must tell the
  builder to make the intake pass the reserve first.
- No loss is counted at the inlet. README.md must say so.
- A gap in a season's flows, or two flows for one date, is an error. A season that the flows begin
  in, end in or skip entirely is left out, and the report names it. A blank flow counts as no flow,
  and a season that has only blanks is left out and named too.
- README.md must give the rule for ditto marks with its limit, and the limits on a bore. Tabs count as
  spaces in that rule, and it covers headings too.
- Columns of notes may share a heading or have none, and a row with nothing but a note is skipped.
- A season or a demand period can't begin or end on 29 February.
- No two intakes, nozzles or batteries may have one name, and no two pipes one size and grade.
  No battery may be named `none`, in any mix of capitals.
- An intake is ruled out if any later point is as high as it is, so there are no siphons.
- A nozzle is added only while it adds power, the jets together are narrower than the pipe, and
  the water stays above air pressure at every surveyed point, after its friction and its speed.
- The flow at an intake is rounded down and the draw up, to 0.001 L/s. Power is rounded down to a
  watt. Each kind of pipe is bought by the whole metre, with nothing added for waste.
- A design that never fully supplies a day isn't listed. Of designs with the same cost and days, the
  first found stays: the earlier intake, then the cheapest grading, then pipe of one size, then the
  narrower pipe, then the earlier nozzle, then fewer nozzles, then no battery, then the earlier
  battery.
- Of grades with the same price, the cheapest grading takes the earlier in the catalog. So does the
  widest, of grades with the same bore and price.
- Both gradings count toward the reason why an intake is ruled out, and toward its most watts.
- An intake isn't ruled out if it fully supplies a day with some battery. If it is ruled out, the
  reason takes each period's highest hour as its demand, and the most watts are the turbine's alone.
- Partly supplied days don't count toward dependability. Of seasons that tie for the fewest fully
  supplied days, the list shows the one with the most idle days.
- A number with too many decimal places is refused and not rounded: lengths, percentages and euros
  have 2, flows, kWh and kW 3, millimetres and coefficients 4, and pressures 6. So is one far outside
  any real range, such as a jet under 1 mm, over 100 nozzles, a battery of over a billion kWh or kW,
  a flow of over a billion L/s, drinking water included, or roughness above a twentieth of the bore.
  Extra zeros at the end are allowed, except in euros, where 14.000 may mean fourteen thousand.
- With `--days`, the notes on seasons and intakes go to standard error.
