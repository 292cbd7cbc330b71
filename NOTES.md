# Notes

## Open questions
None.

## Rules that must always hold
1. I am never told to use more turns than my ration, or than a day allows, singly or in a batch. The
   turns that I have taken count against the ration.
2. Every turn is whole, goes to one plot and falls on a water day.
3. No planned turn is wasted, in a batch or out of one: given my record, if I skip any turn on the
   calendar, I lose oil. So a minimum never spends a turn that saves no oil.
4. Plots that are short of their minimum are served first, singly or in a batch. Given my record,
   each step spends the first of these that exists: the best single turn among the short plots; the
   best batch among them, even if it takes the plot past its minimum; and among all the plots, the
   single turn or batch that saves the most per turn. Water isn't left over while one more turn
   would save oil, or a batch would save a litre.
5. Each plot's water adds up, for every day and the season: what it started with, plus corrections,
   rain and turns, is what evaporated, was drunk, drained or is still there.
6. The loss that I am shown is that of my record and the calendar I am shown, and is never more than
   the plot's whole crop.
7. The past isn't rewritten: every turn that I took stays, even if it saved nothing or went over its
   day's limit, and nothing is planned before `plan_from`.
8. The summary names every plot that ends with fewer turns than its minimum, taken and planned
   together, and no other.
9. A reading at or below field capacity never makes water leave its layer by itself.

## Other rules
### Planning
- A turn saves yield if the calendar would lose oil without it, even when it only works alongside
  others. For a single turn, less than a millilitre is no saving.
- A batch is two or more turns for one plot, and is only for a plot that no single allowed turn
  would save any oil. It starts on a water day that has room, takes the room left there, and goes on
  through the following water days until it has its size, so with no daily limit it is all on one
  day. For each plot and starting day, only the smallest batch that saves a litre counts, and the
  best batch is the one of these that saves the most per turn.
- A tie goes to the plot that is listed first, and then to the earlier day or start, whether it is
  between single turns, batches or one of each.
- A turn is never moved once it is planned. One that goes back to the ration no longer counts toward
  its plot's minimum.

### The soil
- Soil that starts above field capacity drains on the first day.
- A reading sets a layer's water to its thickness times the moisture, rounded down to 0.001 mm, and
  changes nothing if the model differs only by that rounding. The correction belongs to the
  reading's own day, whose start is still the day before's end. Depths within the layer keep their
  shares, but what one can't hold goes to the others, by their shares, or by thickness if they had
  none. So a reading at or above field capacity fills the whole layer, and one exactly at it gives
  just what the layer holds when full, which can be 0.002 mm less than was read.

### The files
- An unknown field in the grove and a repeated water day are refused. Extra columns in the weather
  are ignored, even if they share a name, but a needed column that comes twice is refused.
- Two names are the same if they differ only in case, in invisible characters, in spaces at the
  ends, or in the kind or number of spaces between words. A control character counts as a space. A
  grove is refused if two plots have the same name, or one has a name with nothing to see. A name in
  the record matches the plot that has the same name.
- Numbers that no real grove has are refused: a day with over 2,000 mm of rain or 50 mm of ET0, a
  layer or roots over 100 m deep, a coefficient over 2, over a million hectares or cubic metres a
  turn, and over a billion litres.
- The weather is rounded to 0.001 mm. A number in the grove is refused if it has more decimal places
  than are kept: 1 for centimetres, 2 for percentages, 4 for hectares and 3 for the rest.
- A record is refused if it doesn't keep to what README.md says of its fields and entries. It is
  also refused for an unknown field or plot, a date that the weather doesn't cover, a count that
  isn't a whole number of at least 1, a moisture that the grove would refuse, more turns than the
  ration, or turns that would put over 9 × 10^15 mm of water on one plot, which the ledger couldn't
  add up.

### What is printed
- With a record, if turns are left and no water day is on or after `plan_from`, the reason given is
  "no water day remains".
- The report shows a control character in a name as U+FFFD. A table's row with an Arabic or other
  right-to-left name has two invisible left-to-right marks (U+200E), which keep its figures under
  their headers. Nothing else that is printed gets such marks.
- The report rounds to one decimal place, and shows an amount that would round away as `<0.1`.
  A negative figure is rounded like a positive one and has a minus sign in front, as in `-<0.1`.
- `--daily` is plain UTF-8, with no byte-order mark.
