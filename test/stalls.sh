#!/bin/sh
# Plans large groves in which single turns stop saving oil, so that batches have to be weighed.
set -eu
. "$(dirname "$0")/helpers.inc"

readonly billion=1000000000

# A turn is at most 6 mm, and each plot's top 10 cm are at least 7 mm short of the wilting point.
write_grove ration=3000 turns_per_day=125 turn_m3=30 top_pct=1 rain_mm=0
plan "Dry topsoil"
expect_turns "3000 of 3000 spent"

# The last five water days come after the stages, and the other 35 fill.
write_grove ration=$billion turns_per_day=125 turn_m3=600 top_pct=21 rain_mm=45
plan "Far too large a ration"
expect_turns "4375 of $billion spent, and 999995625 left because $no_use"

# A turn is at most 0.004 mm, and the whole season's room doesn't bring 7 mm.
write_grove ration=$billion turns_per_day=40 turn_m3=0.02 top_pct=1 rain_mm=0
plan "A billion tiny turns, 40 a day"
expect_turns "0 of $billion spent, and $billion left because $no_use"

# Each day has room for them all, and the trees are thirsty, but no water comes until after harvest.
write_grove ration=$billion turns_per_day=$billion turn_m3=0.02 top_pct=1 rain_mm=0 \
  first_water_day=2027-11-01
plan "A billion tiny turns that come too late"
expect_turns "0 of $billion spent, and $billion left because $no_use"
