# Reviews

## 2027-01-07, of commit 140b5ae
**No bug found.** There are five things below for the owner to decide.

### What I tried
- The 24 given cases, which all pass.
- 102,000 random groves against a separate planner that tries every turn and every size of batch.
  They had up to 5 plots and 214 days, with ties, daily limits, minimums, records and readings.
  About 7,900 needed a batch, and 4,400 gave a turn back. The calendars, total losses and `Short`
  lines agreed, and every day balanced, in all but one (4 below). That planner uses the program's
  soil arithmetic, so it checks the planning and not the model.
- 75,000 tiny groves with their numbers at the limits. None panicked. I stopped 20 at half a second.
- Files that were cut short, doubled, swapped, linked or piped in, `--daily` fed back as the
  weather, repeated fields and columns, decimal commas, byte-order marks, a full disk, wrong values
  of `min_turns`, and names with Arabic, control characters, formulas or a `Short` line in them.
  A weather file that is cut inside its very last figure is accepted, as any CSV would be.
- About 30 large groves, of up to 3,000 plots, for speed (5 below).

### For the owner to decide
"The example" is example/grove.json with example/weather.csv.

1. **A minimum does nothing for a plot that is too dry for single turns.** In the example, take away
   the rain, and give Aïn Zitoun 10 hectares, 12,500 litres and `"min_turns": 6`. With its top layer
   at 9% it gets its 6 turns. At 8% it gets none, and the two plots with no minimum get all 18. The
   summary does say `Short   Aïn Zitoun gets 0 of its 6`. The ticket says that batches come no
   sooner, and README.md warns of it, but the driest trees are the ones that a minimum is meant to
   keep going. Should a short plot's batch come before other plots' single turns?
2. **A minimum does nothing for trees that bear no oil.** In the example, give Koudia
   `"oil_litres": 0` and `"min_turns": 3`. It gets no turn, at 80% to 100% stress, and is listed as
   short. With `"oil_litres": 1` it gets all 3. This is the open question in NOTES.md.
3. **A wet reading can drain water that the soil could hold.** Run the example with `--daily` and a
   record whose `plan_from` is 2027-08-01, with one reading that day of `[30, 34]` for Aïn Zitoun.
   That is exactly field capacity in both layers, and there is no rain or turn, yet 43.7 mm drain
   that day. The second layer goes below the roots, and its undrunk bottom keeps its larger share,
   which overfills it. The rule that depths keep their shares asks for this, but the plot is then
   planned as drier than it was measured. Should a depth's share stop at field capacity while the
   rest of its layer has room?
4. **Rounding can make the planner miss the best batch,** as README.md warns. In the one grove that
   differed, it spent 6 turns where 4 on a later day saved the same 2.2 litres. That plot had 71,000
   litres and roots 1.1 cm deep, and the saving was only rounding. I saw no case with real roots.
5. **Small turns with a huge ration and no daily limit take minutes.** README.md warns only of turns
   of a few thousandths of a millimetre. But take the 500 plots of test/stalls.sh, with a ration of
   a billion, no daily limit, and turns of 30 m³ (1.4 to 6 mm). That took 3 minutes, or 6 on dry
   topsoil, against 10 s with turns of 600 m³. It plans 170,000 to 260,000 turns at the usual speed
   for each, so I don't count it as a bug. With dry topsoil and water every day, 20 turns a day,
   3,000 such turns took 70 s. Does either case need to be faster?
