# Reviews

## 2027-01-07, after the drinking water
No wrong answer and no panic was found. There's one minor bug, a run that's too slow.

### Tried
- 4,000 random small projects against a separate model with its own solver, 778 of which had a
  design. They had drinking water, batteries, both gradings, tied prices, shuffled flows, leap days
  and seasons over the new year. Each list, each set of ruled-out intakes and one design's `--days`
  from each list matched exactly.
- 1,500 projects at the ends of the allowed ranges, all of which exited with 0 or 1.
- About 180 odd inputs: byte order marks, line endings, separators, marks for thousands, files that
  were doubled or cut short, odd names, mistyped years, misspelt settings, bad `drinking_water_l_s`
  and budgets at the edge. Also links, one project inside another, and `--days` fed back as flows.
- 100 points and 40 years with drinking water (11 s), open all year (16 s, or 30 s with two
  materials) and, with no batteries, up to 100 nozzles (7 s). Not tried: 2,000 points.

### Bugs
1. **A hut that's open all year can take over three minutes with batteries.**
   - Input: the files that `test/large.py 100 batteries mixed` writes. In hut.json, open from 01-01
     to 12-31, and put a copy of the first demand period in front, `from` 01-01. In flows.csv, make
     every flow of 2003 1.0.
   - Right: under three minutes, which NOTES.md promises for hourly demand, four batteries, 100
     points and 40 years, whatever the season's length. README.md's slowest such time is 90 s.
   - Seen: 204 s on an otherwise idle machine, and 7 s without batteries.csv. With neither `mixed`
     nor the dry year, but 30 times the demand, it takes 208 s to say that no design supplies a day,
     and 4 s without batteries.csv.

### For the owner to decide
These follow README.md or NOTES.md, but could hurt a user. Each input is example/ with one change.
1. **A listed design can suck air between two surveyed points.** Add `,451,2108.73,,` to profile.csv,
   which is 1 m below Footbridge on the same straight slope. Designs 4 (21,323 EUR) and 5 (21,633
   EUR) vanish, as the water's speed there takes more head than the pipe has dropped. So by the
   program's own rule they only passed because the next point was 70 m away. Should it check between
   the points, or ask how deep the inlet lies?
2. **The report doesn't say that the taps run dry.** Set `drinking_water_l_s` to 0.25, and the flows
   of 2025-09-20 to 09-29 to 1.3. The chosen design gives the hut no drinking water for ten days,
   while its report says "leaving 1.2 L/s in the stream and 0.25 L/s for drinking". Only `--days`
   shows it. This is NOTES.md's open question. Should the report count such days?
3. **More pipes in the catalog can still make the list worse.** Add `90,Thick,50,40,0.03,9` and
   `90,Steel,87,40,0.03,180` to pipes.csv. They become the cheapest and the widest, so 90 mm PE is
   never tried. 89 full days then cost 29,187 EUR and not 27,640, and 67 cost 22,789 and not 21,889,
   with no warning. Should other grades be tried, or be named as untried?
4. **One blank flow at the end of the record drops a whole season.** Blank the flow of 2025-09-30.
   The driest season is left out, and the 27,640 EUR design shows 109 full days in its worst season,
   and not 89. One line above the list says so, but the same blank in 2024 is an error. Should both be?
5. **The draw has no margin.** On 2025-09-02 the chosen design leaves 0.035 L/s above the reserve,
   going by the catalog's roughness and the fittings. A smoother pipe draws more, so only the way that
   the intake is built protects the reserve and the taps, as README.md tells the builder. Should the
   report say that too?

## 2027-01-07, a second look at the same program
No wrong answer and no panic was found. There's one more minor bug, a good file that's refused. The
slow run above wasn't tried again.

### Tried
- 1,500 random projects, 1,026 of which had a design, each compared with changed copies of itself.
  Costs and full days stayed the same with shuffled catalogs, a shifted survey, and the drinking water
  moved into the reserve. More water, more efficiency or more nozzles never made a list worse. A lower
  surge allowance did in 43. The first question below shows how it can.
- All 3,555 designs on those lists. `--design` and `--budget` gave the same details, and `--days` added
  up to the report's days and energy.
- 6,000 projects saved as spreadsheets might: either separator, columns in any order, a column of
  notes, empty rows and quoted cells. The only difference seen was the refusal below.
- About 130 odd files and commands: lines above the header, doubled or missing columns, other
  encodings, ditto marks, fractions for percentages, repeated options, a named pipe and closed outputs.
- Larger projects from test/large.py, some run side by side, all in under 15 MB. 2,000 points took
  160 s, and 400 with batteries 40 s, within README.md's times. At 100 points, an intake at every
  point took 29 s, 20 pipe sizes 22 s and 20 batteries 36 s. A different demand on every day of the
  year took 35 s, or 161 s with four batteries.

### Bugs
1. **A good file with semicolons can be refused, if it has a note of two lines.**
   - Input: example-meals/ with this batteries.csv.

         efficiency_percent;note, source;usable_kwh;name;eur;max_kw
         97,5;"two
         lines";13;B26;5486;2,4

   - Right: a report. README.md allows semicolons with decimal commas, and the same sheet is read if
     it's saved with commas, or the note has one line, or its heading has no comma.
   - Seen: exit 2, with "name: there's no column with this name", though there is. 70 of the 6,000
     projects were refused, some for "text after a cell's closing quote". Each had a note of two
     lines, but not all had a comma in a heading.

### For the owner to decide
None of these breaks README.md or NOTES.md, but each could hurt a user with no warning.
1. **The examples' own catalog can give a list that's 2,639 EUR too dear.** Give example/ one period
   of 1,500 W. 103 full days, and 329 in all, then cost 27,504 EUR. Raise `surge_allowance_bar` from 3
   to 6, and the same days cost 24,865 EUR, in a stronger pipe that would also do at 3 bar. Its thicker
   wall draws less, so it runs on drier days. README.md names this gap, but unlike the last review's
   third question, it needs no odd grade in the catalog. Should stronger grades be tried?
2. **A bore isn't compared with its size.** In example/pipes.csv, type 554 for the 63 mm PN10's 55.4.
   Nine of the 13 designs then use that pipe, and 67 full days cost 20,266 EUR and not 21,889. The
   report never shows a bore, so the only sign is a friction of 0.0 m. Should a bore far from its size
   be refused, or the sections show it?
3. **A misnamed batteries.csv means no batteries.** Rename example-meals' to Batteries.csv, where
   capitals matter. 35,000 EUR then buys 58 full days, and not 86. Every row says `none`, as it would
   if no battery were worth its price. Should the report say how many batteries it read?
4. **A battery's efficiency may be 0.9%.** Write 0.9 for each 90 in example-meals/batteries.csv.
   35,000 EUR again buys 58 full days, and the report doesn't show the efficiency. Should 1% or less
   be refused?
5. **Two ditto marks join rows of a catalog.** In example/pipes.csv, type `"` as the grade of both the
   63 mm and the 75 mm PN10. That's valid CSV for one 63 mm pipe with the 75's bore and price, so the
   list offers 63 mm where 75 is needed. The garbled grade shows only in the details of a design that
   uses it. Should a name with a line break be refused?
