#!/bin/sh
# Plans a large grove with the built program, and checks the rules on what it prints.
set -eu

plots=${PLOTS:-500}
ration=$((plots * 6))
turns_per_day=$((plots / 4))
turn_m3=600 top_pct=21 rain_mm=45 first_water_day=2027-03-01
. "$(dirname "$0")/write_grove.inc"

start=$(date +%s)
"$PROGRAM" grove.json weather.csv > report
echo "$plots plots and $ration turns took $(($(date +%s) - start)) s"
grep -qx "Turns   $ration of $ration spent" report

"$PROGRAM" grove.json weather.csv --daily > daily.csv
awk -F, -v plots="$plots" -v ration="$ration" -v turns_per_day="$turns_per_day" '
  function fail(why) { print why ": " $0; failed = 1; exit }
  FILENAME == "water_days" { is_water_day[$1] = 1; next }
  FNR == 1 { next }
  {
    rows++
    spent += $4
    if ($4 > 0 && !($2 in is_water_day)) fail("a turn is on a day with no water")
    if ((spent_on[$2] += $4) > turns_per_day) fail("a day has too many turns")
    gap = $5 + $6 + $7 - $8 - $9 - $10 - $11
    if (gap * gap > 1e-12) fail("a day does not balance")
    if ($1 == plot && $5 != end) fail("water changed overnight")
    plot = $1
    end = $11
  }
  END { exit failed || spent != ration || rows != plots * 275 }' water_days daily.csv

# Work out each plot's irrigation and loss from its daily rows, and compare them with the report.
awk -v plots="$plots" '
  function fail(why) { print why ": " $0; failed = 1; exit }
  function is_near(a, b, allowed) { return a - b <= allowed && b - a <= allowed }
  function kept(plot, stage, sensitivity) {
    return 1 - sensitivity * (1 - uptake[plot, stage] / demand[plot, stage])
  }
  FILENAME == "weather.csv" { et0[$1] = $3; next }
  FILENAME == "daily.csv" {
    if ($4 > 0) due[$1, $2] = $4
    irrigation[$1] += $7
    uptake[$1, $3] += $9
    demand[$1, $3] += int(650 * et0[$2] + 0.01) / 1000  # rounded down to 0.001 mm
    next
  }
  $1 == "Loss" { total = $2 }
  /^(Watering|Stress|Water ledger)/ { section = $1 }
  section == "Watering" && /plot-/ {
    if ($(NF - 2) != due[$(NF - 3), $1]) fail("the daily rows have other turns")
    turns[$(NF - 3)] += $(NF - 2)
  }
  /^plot-/ { n = substr($1, 6) }
  section == "Stress" && /^plot-/ {
    loss = 1 - kept($1, "flowering", 0.6) * kept($1, "pit_hardening", 0.15) \
      * kept($1, "oil_formation", 0.45)
    loss *= 500 + n * 37 % 1500
    if ($2 != turns[$1] + 0) fail("the calendar has other turns")
    if (!is_near($7, loss, 0.06)) fail("the daily rows give a loss of " loss)
    shown += $7
    checked++
  }
  section == "Water" && /^plot-/ {
    mm = turns[$1] * 60 / (0.5 + n % 17 / 10)
    if (!is_near($4, mm, 0.1) || !is_near($4, irrigation[$1], 0.06)) fail("the turns bring " mm)
    checked++
  }
  END { exit failed || checked != 2 * plots || !is_near(total, shown, 0.05 * plots) }
' FS=, weather.csv daily.csv FS=' ' report

# Output that can't be written is a failure.
if [ -c /dev/full ]; then
  code=0
  "$PROGRAM" grove.json weather.csv > /dev/full 2> error || code=$?
  [ "$code" = 3 ]
fi
