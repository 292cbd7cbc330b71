#!/bin/sh
# Plans large groves in which single turns stop saving oil, so that batches have to be weighed.
set -eu

plots=500
turns_per_day=125
first_water_day=2027-03-01

# Each of these takes seconds. The time limit only catches a search that crawls.
expect_turns() {
  . "$(dirname "$0")/write_grove.inc"
  start=$(date +%s)
  timeout 150 "$PROGRAM" grove.json weather.csv > report
  echo "$1 took $(($(date +%s) - start)) s"
  grep -q "^Turns   $2 of $ration spent" report
}

# A turn is at most 6 mm, and each plot's top 10 cm are at least 7 mm short of the wilting point.
ration=3000 turn_m3=30 top_pct=1 rain_mm=0
expect_turns "Dry topsoil" 3000

# The last five water days come after the stages, and the other 35 fill.
ration=1000000000 turn_m3=600 top_pct=21 rain_mm=45
expect_turns "Far too large a ration" 4375

# A turn is at most 0.004 mm, and the whole season's room doesn't bring 7 mm.
turns_per_day=40 turn_m3=0.02 top_pct=1 rain_mm=0
expect_turns "A billion tiny turns, 40 a day" 0

# Each day has room for them all, and the trees are thirsty, but no water comes until after harvest.
turns_per_day=$ration first_water_day=2027-11-01
expect_turns "A billion tiny turns that come too late" 0
