#!/bin/sh
# Plans large groves in which some plots take single turns. Each of those changes the room that the
# other plots' batches have.
set -eu

plots=500 ration=3000 top_pct=1 even_top_pct=21 rain_mm=0 first_water_day=2027-03-01

# Each of these takes seconds. The time limit only catches a search that crawls.
expect_turns() {
  . "$(dirname "$0")/write_grove.inc"
  start=$(date +%s)
  timeout 150 "$PROGRAM" grove.json weather.csv > report
  echo "$1 took $(($(date +%s) - start)) s"
  grep -q "^Turns   $2 of $ration spent" report
}

turn_m3=30 turns_per_day=125
expect_turns "Dry and moist topsoil" 3000

# A batch takes up to a third of a day's room, and the 35 days that can save oil all fill.
turn_m3=10 turns_per_day=80
expect_turns "Shallow turns" 2800

# Every plot is dry, and most batches take several days. The last few days only get single turns
# that save little, so the batches stay in the running.
turn_m3=3 even_top_pct=1
expect_turns "Batches of several days" 2800
