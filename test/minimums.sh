#!/bin/sh
# Plans large groves in which every plot has a minimum, and checks who is said to be short.
set -eu

plots=500 ration=3000 turns_per_day=125 first_water_day=2027-03-01

# Each run takes seconds, and the time limit only catches a search that crawls.
plan() {
  . "$(dirname "$0")/write_grove.inc"
  start=$(date +%s)
  timeout 150 "$PROGRAM" grove.json weather.csv > report
  echo "$1 took $(($(date +%s) - start)) s"
  grep -qx "Turns   $ration of $ration spent" report

  # The Short lines have to be just those that the table of losses calls for.
  awk '/^Stress/, /^$/ { if (/^plot-/) print $1, $2 }' report > turns
  [ "$(wc -l < turns)" -eq "$plots" ]
  awk -v least="$min_turns" '$2 < least { print "Short   " $1 " gets " $2 " of its " least }' \
    turns > short
  awk '/^Short/' report | cmp - short
}

turn_m3=600 top_pct=21 rain_mm=45 min_turns=4
plan "Minimums within the ration"
[ ! -s short ]

# The minimums come to 3,500 turns, so no plot gets more than its own.
min_turns=7
plan "Minimums beyond the ration"
[ -s short ]
awk -v least="$min_turns" '$2 > least { exit 1 }' turns

# No single turn helps at first, so the plots stay short until a batch comes to them.
turn_m3=30 top_pct=1 rain_mm=0
plan "Minimums on dry topsoil"

# Half the plots could use every turn singly, but each dry one gets its batch.
min_turns=1 even_top_pct=21
plan "Minimums on dry and moist topsoil"
[ ! -s short ]
