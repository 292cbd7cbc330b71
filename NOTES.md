# Notes

## Open questions
- **Should turns that only help together be spent?** They aren't, since SPEC.md assigns turns one at
  a time and leaves one that saves nothing unspent. So a large plot can get no water at all if just
  its topsoil starts below the wilting point. Take the example's first plot alone, at 10 ha and
  12,500 litres, with no rain. With its top layer at 9% it gets all 18 turns, which save 271 litres.
  At 8% it gets none, "because no turn saves oil", though 18 together would save about 250. The
  alternative is to weigh a few turns at once, by what they save each.
- **Is the best turn each time good enough?** It is what SPEC.md asks for. In 81 trials with two
  plots and three or four turns, 59 came within 1% of the best calendar's saving, and the worst
  missed 35% of it. The alternative is to try moving turns afterward.
- **Is the ration for the season, or for each water day?** It is taken to be the season's. A grove
  may also set `turns_per_day`, which covers the other reading.
- **May one plot take several turns on one day?** It may, since SPEC.md sets no such limit and a
  large plot can need them.
- **How much water is a turn?** One fixed volume, so it wets a small plot more deeply than a
  large one.
- **How little counts as saving no yield?** Less than a millilitre of oil.
- **Is `--daily` meant for Excel?** It is plain UTF-8, which suits scripts. Excel needs a byte-order
  mark to open it with names such as Aïn intact.

## Rules that must always hold
1. I am never told to use more turns than my ration, or than a day allows.
2. Every turn is whole, goes to one plot and falls on a water day.
3. No turn is wasted: if I skip any turn on the calendar, I lose oil.
4. Each turn goes where it saves the most oil, and none is left over while one more turn could
   still save some.
5. Each plot's water adds up: what it started with, plus rain and turns, is what evaporated, was
   drunk, drained or is still there.
6. The loss that I am shown is that of the calendar I am shown, and is never more than the plot's
   whole crop.

## Other rules
- A tie goes to the plot that is listed first, and then to the earlier day.
- Thirst outside the three stages costs no oil, but a turn may go there to fill the soil for later.
- The stages must come in order and can't overlap.
- Soil that starts above field capacity drains on the first day.
- An unknown field in the grove and a repeated water day are refused. Extra columns in the weather
  are ignored, even if they share a name, but a needed column that comes twice is refused.
- Two plot names are refused if they differ only in case, in invisible characters, in spaces at the
  ends, or in the kind or number of spaces between words. A control character counts as a space. A
  name with nothing to see is refused too.
- Numbers that no real grove has are refused: a day with over 2,000 mm of rain or 50 mm of ET0, a
  layer or roots over 100 m deep, a coefficient over 2, over a million hectares or cubic metres a
  turn, and over a billion litres.
- The weather is rounded to 0.001 mm. A number in the grove is refused if it has more decimal places
  than are kept: 1 for centimetres, 2 for percentages, 4 for hectares and 3 for the rest.
- In the report, a row with an Arabic or other right-to-left name has two invisible left-to-right
  marks (U+200E), which keep its figures under their headers. `--daily` adds none.
- The report rounds to one decimal place, and shows an amount that would round away as `<0.1`.
