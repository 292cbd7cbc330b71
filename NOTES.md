# Notes

## Open questions
- **Is the ration for the season, or for each water day?** It is taken to be the season's. A grove
  may also set `turns_per_day`, which covers the other reading.
- **May one plot take several turns on one day?** It may, since SPEC.md sets no such limit and a
  large plot can need them.
- **How much water is a turn?** One fixed volume, so it wets a small plot more deeply than a large one.
- **How little counts as saving no yield?** Less than a millilitre of oil. A turn has to save that
  by itself, so turns that would only help as a pair are left unspent.

## Rules that must always hold
1. I am never told to use more turns than my ration, or than a day allows.
2. Every turn is whole, goes to one plot and falls on a water day.
3. No turn is wasted: if I skip any turn on the calendar, I lose oil.
4. Each turn goes where it saves the most oil, and none is left over while it could still save some.
5. Each plot's water adds up: what it started with, plus rain and turns, is what evaporated, was
   drunk, drained or is still there.
6. The loss that I am shown is that of the calendar I am shown, and is never more than the plot's
   whole crop.
