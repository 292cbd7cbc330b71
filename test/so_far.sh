#!/bin/sh
# Plans a large grove again in mid-season, with half its turns taken and weekly readings.
set -eu
. "$(dirname "$0")/helpers.inc"

readonly mid_season=2027-07-19

# Writes record.json, and lists its turns in `taken`. It takes plan_from=DATE and top_pct=N. Each
# plot took three turns, and has a reading on every water day up to plan_from. Its top layer reads
# top_pct, the next isn't measured, and the others vary.
write_record() (
  export "$@"

  awk -v plots="$plots" -v from="$plan_from" -v top="$top_pct" '
    $1 <= from { day[days++] = $1 }
    END {
      entry = "%s{\"plot\":\"plot-%d\",\"date\":\"%s\""
      printf "{\"plan_from\":\"%s\",\"turns\":[", from
      for (n = 1; n <= plots; n++)
        for (turn = 0; turn < 3; turn++) {
          date = day[(n + 6 * turn) % (days - 1)]
          printf entry "}\n", (taken++ ? "," : ""), n, date
          print "plot-" n "," date > "taken"
        }
      printf "],\"readings\":["
      for (week = 0; week < days; week++)
        for (n = 1; n <= plots; n++)
          printf entry ",\"moisture_pct\":[%d,null,%.2f,%.2f]}\n", (readings++ ? "," : ""),
            n, day[week], top, 22 - week / 2 + n % 5, 22 - week / 3
      print "]}"
    }' water_days > record.json
)

write_grove ration=3000 turns_per_day=125 turn_m3=600 top_pct=21 rain_mm=45
write_record plan_from=$mid_season top_pct=15
plan "Planning again" --so-far record.json
expect_turns "1500 taken and 1500 planned of 3000"
"$PROGRAM" grove.json weather.csv --so-far record.json --daily > daily.csv
expect_sound_days ration=3000 turns_per_day=125 plan_from=$mid_season taken=taken

# The grove says that the topsoil is moist, but the readings say that it takes batches.
write_grove ration=3000 turns_per_day=125 turn_m3=30 top_pct=21 rain_mm=0
write_record plan_from=$mid_season top_pct=1
plan "Readings of dry topsoil" --so-far record.json
expect_turns "1500 taken and 1500 planned of 3000"

# A turn is at most 0.004 mm, and the rest of the season's room doesn't bring 7 mm.
write_grove ration=1000000000 turns_per_day=40 turn_m3=0.02 top_pct=21 rain_mm=0
write_record plan_from=$mid_season top_pct=1
plan "A billion tiny turns after dry readings" --so-far record.json
expect_turns "1500 taken and 0 planned of 1000000000, and 999998500 left because $no_use"
