# Notes

## Open questions
None.

## Rules that must always hold
1. I am never told to use more turns than my ration, or than a day allows, singly or in a batch. The
   turns that I have taken count against the ration.
2. Every turn is whole, goes to one plot and falls on a water day.
3. No planned turn is wasted, in a batch or out of one: given my record, if I skip any turn on the
   calendar, I lose oil. So a minimum never spends a turn that saves no oil.
4. Plots that are short of their minimum are served first, singly or in a batch. Given my record,
   each step spends the first of these that exists: the best single turn among the short plots; the
   best batch among them, even if it takes the plot past its minimum; and among all the plots, the
   single turn or batch that saves the most per turn. Water isn't left over while one more turn
   would save oil, or a batch would save a litre.
5. Each plot's water adds up, for every day and the season: what it started with, plus corrections,
   rain and turns, is what evaporated, was drunk, drained or is still there.
6. The loss that I am shown is that of my record and the calendar I am shown, and is never more than
   the plot's whole crop.
7. The past isn't rewritten: every turn that I took stays, even if it saved nothing or went over its
   day's limit, and nothing is planned before `plan_from`.
8. The summary names every plot that ends with fewer turns than its minimum, taken and planned
   together, and no other.
9. A reading at or below field capacity never makes water leave its layer by itself.

## Other rules
- A turn saves yield if the calendar would lose oil without it, even when it only works alongside
  others. For a single turn, less than a millilitre is no saving.
- A plot is weighed for batches whenever no single allowed turn would save it any oil, and only then.
- A batch is two or more turns for one plot. It starts on a water day that has room, takes the room
  left there, and goes on through the following water days in the same way until it has its size.
  With no daily limit it is all on one day. It is never larger than what is left of the ration.
- For each plot and starting day, only the smallest batch that saves at least a litre counts. Of
  these, the best is the one that saves the most per turn.
- A tie goes to the plot that is listed first, and then to the earlier day or start. That
  includes a tie between a single turn and a batch.
- The best turn each time is good enough. Turns aren't moved afterward, though one that proves
  needless goes back to the ration. It then no longer counts toward its plot's minimum.
- The ration is the season's.
- A plot may take several turns on one day.
- A turn is one fixed volume, so it wets a small plot more deeply than a large one.
- Thirst outside the three stages costs no oil, but a turn may go there to fill the soil for later.
- The stages must come in order and can't overlap.
- Soil that starts above field capacity drains on the first day.
- An unknown field in the grove and a repeated water day are refused. Extra columns in the weather
  are ignored, even if they share a name, but a needed column that comes twice is refused.
- Two plot names are refused if they differ only in case, in invisible characters, in spaces at the
  ends, or in the kind or number of spaces between words. A control character counts as a space. A
  name with nothing to see is refused too.
- Numbers that no real grove has are refused: a day with over 2,000 mm of rain or 50 mm of ET0, a
  layer or roots over 100 m deep, a coefficient over 2, over a million hectares or cubic metres a
  turn, and over a billion litres.
- The weather is rounded to 0.001 mm. A number in the grove is refused if it has more decimal places
  than are kept: 1 for centimetres, 2 for percentages, 4 for hectares and 3 for the rest.
- A name in the record matches a plot if the grove would refuse the two as the same name.
- A reading sets a layer's water to its thickness times the moisture, rounded down to 0.001 mm.
  A reading that differs from the model only by that rounding changes nothing, and one at field
  capacity gives just what the layer holds when full, which can be 0.002 mm less.
- Depths within a layer keep their shares of a reading, but none goes above field capacity while
  another has room. What it can't hold goes to the others, by their shares, or by thickness if they
  had none.
- A reading's correction belongs to its own day, whose start is still the day before's end. A
  reading above field capacity fills the whole layer, and only the excess soaks down, that day.
- A record is refused for an unknown field or plot, a date that the weather doesn't cover, a turn
  that isn't on a water day before `plan_from`, a count that isn't a whole number of at least 1, more
  turns than the ration, a reading after `plan_from`, a reading with the wrong number of layers or a
  moisture that the grove would refuse, or two entries in one list for the same plot and date.
- A record is also refused if its turns would put over 9 × 10^15 mm of water on one plot, which the
  ledger couldn't add up.
- With a record, if turns are left and no water day is on or after `plan_from`, the reason given is
  "no water day remains".
- In the report, a row with an Arabic or other right-to-left name has two invisible left-to-right
  marks (U+200E), which keep its figures under their headers. `--daily` adds none.
- A `Short` line shows a name as the tables do, with U+FFFD for a control character. It has no
  direction marks, since the words around the name keep its figures in order.
- `--daily` is plain UTF-8, with no byte-order mark.
- The report rounds to one decimal place, and shows an amount that would round away as `<0.1`.
  A negative figure is rounded like a positive one and has a minus sign in front, as in `-<0.1`.
