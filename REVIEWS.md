# Reviews

## 2027-01-07, of commit 140b5ae
**No bug found.** There are five things below for the owner to decide.

### What I tried
- The 24 given cases, which all pass.
- 102,000 random groves against a separate planner that tries every turn and every size of batch.
  They had up to 5 plots and 214 days, with ties, daily limits, minimums, records and readings.
  About 7,900 needed a batch, and 4,400 gave a turn back. The calendars, total losses and `Short`
  lines agreed, and every day balanced, in all but one (4 below). That planner uses the program's
  soil arithmetic, so it checks the planning and not the model.
- 75,000 tiny groves with their numbers at the limits. None panicked. I stopped 20 at half a second.
- Files that were cut short, doubled, swapped, linked or piped in, `--daily` fed back as the
  weather, repeated fields and columns, decimal commas, byte-order marks, a full disk, wrong values
  of `min_turns`, and names with Arabic, control characters, formulas or a `Short` line in them.
  A weather file that is cut inside its very last figure is accepted, as any CSV would be.
- About 30 large groves, of up to 3,000 plots, for speed (5 below).

### For the owner to decide
"The example" is example/grove.json with example/weather.csv.

1. **A minimum does nothing for a plot that is too dry for single turns.** In the example, take away
   the rain, and give Aïn Zitoun 10 hectares, 12,500 litres and `"min_turns": 6`. With its top layer
   at 9% it gets its 6 turns. At 8% it gets none, and the two plots with no minimum get all 18. The
   summary does say `Short   Aïn Zitoun gets 0 of its 6`. The ticket says that batches come no
   sooner, and README.md warns of it, but the driest trees are the ones that a minimum is meant to
   keep going. Should a short plot's batch come before other plots' single turns?
2. **A minimum does nothing for trees that bear no oil.** In the example, give Koudia
   `"oil_litres": 0` and `"min_turns": 3`. It gets no turn, at 80% to 100% stress, and is listed as
   short. With `"oil_litres": 1` it gets all 3. This is the open question in NOTES.md.
3. **A wet reading can drain water that the soil could hold.** Run the example with `--daily` and a
   record whose `plan_from` is 2027-08-01, with one reading that day of `[30, 34]` for Aïn Zitoun.
   That is exactly field capacity in both layers, and there is no rain or turn, yet 43.7 mm drain
   that day. The second layer goes below the roots, and its undrunk bottom keeps its larger share,
   which overfills it. The rule that depths keep their shares asks for this, but the plot is then
   planned as drier than it was measured. Should a depth's share stop at field capacity while the
   rest of its layer has room?
4. **Rounding can make the planner miss the best batch,** as README.md warns. In the one grove that
   differed, it spent 6 turns where 4 on a later day saved the same 2.2 litres. That plot had 71,000
   litres and roots 1.1 cm deep, and the saving was only rounding. I saw no case with real roots.
5. **Small turns with a huge ration and no daily limit take minutes.** README.md warns only of turns
   of a few thousandths of a millimetre. But take the 500 plots of test/stalls.sh, with a ration of
   a billion, no daily limit, and turns of 30 m³ (1.4 to 6 mm). That took 3 minutes, or 6 on dry
   topsoil, against 10 s with turns of 600 m³. It plans 170,000 to 260,000 turns at the usual speed
   for each, so I don't count it as a bug. With dry topsoil and water every day, 20 turns a day,
   3,000 such turns took 70 s. Does either case need to be faster?

## 2027-01-07, of commit 819546f
**No bug found.** This review looked where the one above didn't. It has four more things for the
owner to decide, numbered on from that one's.

### What I tried
- The model and the printed figures. I wrote a second model in floating point, and ran 6,000 random
  groves of up to 6 layers, with records, leap days and seasons that cross the new year. Every figure
  in the three tables and `--daily`, and `Saved`, was compared. Water agreed within 0.3 mm, and oil
  within 0.4% of the crop. Stress agreed within 0.9 points. The worst grove had two-day stages.
- 4,000 groves, each with one thing changed. The loss stayed the same with the water days shuffled,
  the plots reversed, areas and turns scaled together, a layer added below the roots, or a reading
  equal to the first morning. One more turn in the ration cost over 0.1% of the crop in 3 (0.6% at
  most). So did lifting the daily limit in 47, and planning again in 44 (6 to 8 below).
- About 150 odd files and command lines: extra columns that look like the needed ones, quotes, line
  endings, encodings, other ways to write numbers and dates, nulls, and the largest ration. Each was
  read rightly or refused with a message. A spreadsheet's empty last rows (`,,`) are refused.
- 69,888 characters, each at the end of an Arabic name. None broke a line of the report or panicked.
  `--daily` puts a `'` before a name such as `007` or `12/3`, so that a spreadsheet won't change it.
- About 30 large groves of other shapes, for speed. Daily readings, 16 layers, 500 identical plots,
  and 50 plots with ten years of weather each took seconds. See 9 below for those that didn't.

### For the owner to decide
Each of these keeps to the written rules.

6. **A plot can lose its whole crop while the whole ration is left, "because no turn saves oil".**
   In the example, keep only Koudia, at `"moisture_pct": 10`, and take away the rain and
   `turns_per_day`. Give flowering and oil formation a sensitivity of 1, and keep only the water days
   04-19, 05-03, 08-23 and 09-20. It spends 0 of 18 turns and loses all 650 litres. With
   `"turns_per_day": 2` it spends 7 and saves 269 litres, and those 7 are allowed without the limit
   too. The plot needs water in both stages, and with no limit a batch is all on one day. At a
   sensitivity of 0.99 it gets its 7 turns. README.md doesn't warn of this. Should a batch be able
   to span stages, or a sensitivity of 1 be refused?
7. **Turns that save millilitres come before a batch that saves hundreds of litres.** README.md
   names this limit, and here is what it can cost. In the example, take away the rain and Oued, give
   Koudia `"oil_litres": 1`, and give Aïn Zitoun 10 hectares, 12,500 litres and a top layer at 8%.
   Koudia gets 15 turns, which save 0.8 litres, and the grove saves 42.5. With Koudia left out, it
   saves 268.7. In one random grove, all 19 turns went to save 0.1 litres, where 5 would have saved
   1,427. Should batches be weighed once the best single turn saves less than a litre?
8. **Planning again can give a worse calendar when nothing has changed.** Run the example with a
   ration of 29, which loses 824.1 litres. Then give it a record with `plan_from` 2027-07-12 and just
   the turns that this calendar has before that day. The new calendar loses 864.5, so a grower who
   followed the plan exactly is told to change it, at a cost of 40 litres. The worst random grove
   lost 5% of its crop this way. It follows from taking the best turn each time. Should README.md
   warn of it?
9. **Dry topsoil with daily water and a small daily limit takes up to two minutes for a few hundred
   turns.** Take the "Dry topsoil" grove of test/stalls.sh, with water every day and 2 turns a day.
   Its 490 turns took 98 s, against 13 s with the top layer at 21%. At 4 a day, 977 turns took 116 s,
   against 19 s. With its weekly water days, 80 turns a day and turns of 10 m³, it took 33 s against
   7 s, which is more than README.md's "two or three times". Also, 5 dry plots of 50 hectares with
   20,000 turns of 30 m³ (0.03 to 0.1 mm), 100 on any day, hadn't finished when I stopped them at
   200 s. Other runs shared the machine. As in 5 above, do such groves need to be faster?
