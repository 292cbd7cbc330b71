#!/bin/sh
# Plans a large grove with the built program, and checks the rules on what it prints.
set -eu
. "$(dirname "$0")/helpers.inc"

plots=${PLOTS:-$plots}
turns=$((plots * 6))
daily_limit=$((plots / 4))

write_grove ration=$turns turns_per_day=$daily_limit turn_m3=600 top_pct=21 rain_mm=45
plan "$plots plots and $turns turns"
expect_turns "$turns of $turns spent"

"$PROGRAM" grove.json weather.csv --daily > daily.csv
expect_sound_days ration=$turns turns_per_day=$daily_limit

# Work out each plot's irrigation and loss from its daily rows, and compare them with the report.
awk -v plots="$plots" '
  function fail(why) { print why ": " $0; failed = 1; exit }
  function is_near(a, b, allowed) { return a - b <= allowed && b - a <= allowed }
  function kept(plot, stage, sensitivity) {
    return 1 - sensitivity * (1 - uptake[plot, stage] / demand[plot, stage])
  }
  FILENAME == "weather.csv" { et0[$1] = $3; next }
  FILENAME == "daily.csv" {
    if ($4 > 0) due[$1, $2] = $4
    irrigation[$1] += $7
    uptake[$1, $3] += $9
    demand[$1, $3] += int(650 * et0[$2] + 0.01) / 1000  # rounded down to 0.001 mm
    next
  }
  $1 == "Loss" { total = $2 }
  /^(Watering|Stress|Water ledger)/ { section = $1 }
  section == "Watering" && /plot-/ {
    if ($(NF - 2) != due[$(NF - 3), $1]) fail("the daily rows have other turns")
    turns[$(NF - 3)] += $(NF - 2)
  }
  /^plot-/ { n = substr($1, 6) }
  section == "Stress" && /^plot-/ {
    loss = 1 - kept($1, "flowering", 0.6) * kept($1, "pit_hardening", 0.15) \
      * kept($1, "oil_formation", 0.45)
    loss *= 500 + n * 37 % 1500
    if ($2 != turns[$1] + 0) fail("the calendar has other turns")
    if (!is_near($7, loss, 0.06)) fail("the daily rows give a loss of " loss)
    shown += $7
    checked++
  }
  section == "Water" && /^plot-/ {
    mm = turns[$1] * 60 / (0.5 + n % 17 / 10)
    if (!is_near($4, mm, 0.1) || !is_near($4, irrigation[$1], 0.06)) fail("the turns bring " mm)
    checked++
  }
  END { exit failed || checked != 2 * plots || !is_near(total, shown, 0.05 * plots) }
' FS=, weather.csv daily.csv FS=' ' report

# Output that can't be written is a failure.
if [ -c /dev/full ]; then
  code=0
  "$PROGRAM" grove.json weather.csv > /dev/full 2> error || code=$?
  [ "$code" = 3 ]
fi
