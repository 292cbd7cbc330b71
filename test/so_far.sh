#!/bin/sh
# Plans a large grove again in mid-season, with half its turns taken and weekly readings.
set -eu

plots=500 ration=3000 turns_per_day=125 first_water_day=2027-03-01
plan_from=2027-07-19

# Each plot took three turns, and has a reading on every water day up to plan_from. Its top layer
# reads $1 percent, the next isn't measured, and the others vary. Each run takes seconds, and the
# time limit only catches a search that crawls.
plan_again() {
  . "$(dirname "$0")/write_grove.inc"
  awk -v plots="$plots" -v from="$plan_from" -v top="$1" '
    $1 <= from { day[days++] = $1 }
    END {
      entry = "%s{\"plot\":\"plot-%d\",\"date\":\"%s\""
      printf "{\"plan_from\":\"%s\",\"turns\":[", from
      for (n = 1; n <= plots; n++)
        for (turn = 0; turn < 3; turn++) {
          date = day[(n + 6 * turn) % (days - 1)]
          printf entry "}\n", (taken++ ? "," : ""), n, date
          print "plot-" n "," date > "taken"
        }
      printf "],\"readings\":["
      for (week = 0; week < days; week++)
        for (n = 1; n <= plots; n++)
          printf entry ",\"moisture_pct\":[%d,null,%.2f,%.2f]}\n", (readings++ ? "," : ""),
            n, day[week], top, 22 - week / 2 + n % 5, 22 - week / 3
      print "]}"
    }' water_days > record.json

  start=$(date +%s)
  timeout 150 "$PROGRAM" grove.json weather.csv --so-far record.json > report
  echo "$2 took $(($(date +%s) - start)) s"
}

turn_m3=600 top_pct=21 rain_mm=45
plan_again 15 "Planning again"
grep -qx "Turns   1500 taken and 1500 planned of 3000" report

"$PROGRAM" grove.json weather.csv --so-far record.json --daily > daily.csv
awk -F, -v plots="$plots" -v ration="$ration" -v limit="$turns_per_day" -v from="$plan_from" '
  function fail(why) { print why ": " $0; failed = 1; exit }
  FILENAME == "water_days" { is_water_day[$1] = 1; next }
  FILENAME == "taken" { taken[$1, $2] = 1; next }
  FNR == 1 { next }
  {
    rows++
    spent += $4
    if ($2 < from && $4 != (($1, $2) in taken)) fail("the past has other turns")
    if ($4 > 0 && !($2 in is_water_day)) fail("a turn is on a day with no water")
    if ($2 >= from && (spent_on[$2] += $4) > limit) fail("a day has too many turns")
    if ($13 != 0 && ($2 > from || !($2 in is_water_day))) fail("a correction has no reading")
    gap = $5 + $13 + $6 + $7 - $8 - $9 - $10 - $11
    if (gap * gap > 1e-12) fail("a day does not balance")
    if ($1 == plot && $5 != end) fail("water changed overnight")
    plot = $1
    end = $11
  }
  END { exit failed || spent != ration || rows != plots * 275 }' water_days taken daily.csv

# The grove says that the topsoil is moist, but the readings say that it takes batches.
turn_m3=30 rain_mm=0
plan_again 1 "Readings of dry topsoil"
grep -qx "Turns   1500 taken and 1500 planned of 3000" report

# A turn is at most 0.004 mm, and the rest of the season's room doesn't bring 7 mm.
ration=1000000000 turns_per_day=40 turn_m3=0.02
plan_again 1 "A billion tiny turns after dry readings"
grep -q "^Turns   1500 taken and 0 planned of $ration, " report
