# Reviews

## 2027-01-07, after the drinking water
No wrong answer and no panic was found. There's one minor bug, a run that's too slow.

### Tried
- 4,000 random small projects against a separate model with its own solver, 778 of which had a
  design. They had drinking water, batteries, both gradings, tied prices, shuffled flows, leap days
  and seasons over the new year. Each list, each set of ruled-out intakes and one design's `--days`
  from each list matched exactly.
- 1,500 projects at the ends of the allowed ranges, all of which exited with 0 or 1.
- About 180 odd inputs: byte order marks, line endings, separators, marks for thousands, files that
  were doubled or cut short, odd names, mistyped years, misspelt settings, bad `drinking_water_l_s`
  and budgets at the edge. Also links, one project inside another, and `--days` fed back as flows.
- 100 points and 40 years with drinking water (11 s), open all year (16 s, or 30 s with two
  materials) and, with no batteries, up to 100 nozzles (7 s). Not tried: 2,000 points.

### Bugs
1. **A hut that's open all year can take over three minutes with batteries.**
   - Input: the files that `test/large.py 100 batteries mixed` writes. In hut.json, open from 01-01
     to 12-31, and put a copy of the first demand period in front, `from` 01-01. In flows.csv, make
     every flow of 2003 1.0.
   - Right: under three minutes, which NOTES.md promises for hourly demand, four batteries, 100
     points and 40 years, whatever the season's length. README.md's slowest such time is 90 s.
   - Seen: 204 s on an otherwise idle machine, and 7 s without batteries.csv. With neither `mixed`
     nor the dry year, but 30 times the demand, it takes 208 s to say that no design supplies a day,
     and 4 s without batteries.csv.

### For the owner to decide
These follow README.md or NOTES.md, but could hurt a user. Each input is example/ with one change.
1. **A listed design can suck air between two surveyed points.** Add `,451,2108.73,,` to profile.csv,
   which is 1 m below Footbridge on the same straight slope. Designs 4 (21,323 EUR) and 5 (21,633
   EUR) vanish, as the water's speed there takes more head than the pipe has dropped. So by the
   program's own rule they only passed because the next point was 70 m away. Should it check between
   the points, or ask how deep the inlet lies?
2. **The report doesn't say that the taps run dry.** Set `drinking_water_l_s` to 0.25, and the flows
   of 2025-09-20 to 09-29 to 1.3. The chosen design gives the hut no drinking water for ten days,
   while its report says "leaving 1.2 L/s in the stream and 0.25 L/s for drinking". Only `--days`
   shows it. This is NOTES.md's open question. Should the report count such days?
3. **More pipes in the catalog can still make the list worse.** Add `90,Thick,50,40,0.03,9` and
   `90,Steel,87,40,0.03,180` to pipes.csv. They become the cheapest and the widest, so 90 mm PE is
   never tried. 89 full days then cost 29,187 EUR and not 27,640, and 67 cost 22,789 and not 21,889,
   with no warning. Should other grades be tried, or be named as untried?
4. **One blank flow at the end of the record drops a whole season.** Blank the flow of 2025-09-30.
   The driest season is left out, and the 27,640 EUR design shows 109 full days in its worst season,
   and not 89. One line above the list says so, but the same blank in 2024 is an error. Should both be?
5. **The draw has no margin.** On 2025-09-02 the chosen design leaves 0.035 L/s above the reserve,
   going by the catalog's roughness and the fittings. A smoother pipe draws more, so only the way that
   the intake is built protects the reserve and the taps, as README.md tells the builder. Should the
   report say that too?
