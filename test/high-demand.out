Open from 01-01 to 12-31, with flows for 39 seasons.
The season from 2024-01-01 to 2024-12-31 is left out, as the flows don't cover it.
Intake P0 is ruled out: the ground at 20.00 m isn't below it.
Intake P5 is ruled out: it gives at most 32465 W, which is less than the demand.
Intake P10 is ruled out: it gives at most 30421 W, which is less than the demand.
Intake P15 is ruled out: it gives at most 11568 W, which is less than the demand.
Intake P20 is ruled out: it gives at most 29074 W, which is less than the demand.
Intake P25 is ruled out: it gives at most 20498 W, which is less than the demand.
Intake P30 is ruled out: it gives at most 27186 W, which is less than the demand.
Intake P35 is ruled out: it gives at most 24631 W, which is less than the demand.
Intake P40 is ruled out: the ground at 860.00 m isn't below it.
Intake P45 is ruled out: it gives at most 23004 W, which is less than the demand.
hut-turbine: no design fully supplies the hut on any day
