#!/bin/sh
# Plans large groves in which every plot has a minimum, and checks who is said to be short.
set -eu
. "$(dirname "$0")/helpers.inc"

# Checks that the Short lines are just those that the table of losses calls for, given a minimum of
# $1. It leaves them in `short`, and each plot's number of turns in `turns`.
expect_short_lines() {
  awk '/^Stress/, /^$/ { if (/^plot-/) print $1, $2 }' report > turns
  [ "$(wc -l < turns)" -eq "$plots" ]
  awk -v least="$1" '$2 < least { print "Short   " $1 " gets " $2 " of its " least }' turns > short
  awk '/^Short/' report | cmp - short
}

write_grove ration=3000 turns_per_day=125 turn_m3=600 top_pct=21 rain_mm=45 min_turns=4
plan "Minimums within the ration"
expect_turns "3000 of 3000 spent"
expect_short_lines 4
[ ! -s short ]

# The minimums come to 3,500 turns, so no plot gets more than its own.
write_grove ration=3000 turns_per_day=125 turn_m3=600 top_pct=21 rain_mm=45 min_turns=7
plan "Minimums beyond the ration"
expect_turns "3000 of 3000 spent"
expect_short_lines 7
[ -s short ]
awk '$2 > 7 { exit 1 }' turns

# No single turn helps at first, so the plots stay short until a batch comes to them.
write_grove ration=3000 turns_per_day=125 turn_m3=30 top_pct=1 rain_mm=0 min_turns=7
plan "Minimums on dry topsoil"
expect_turns "3000 of 3000 spent"
expect_short_lines 7

# Half the plots could use every turn singly, but each dry one gets its batch.
write_grove ration=3000 turns_per_day=125 turn_m3=30 top_pct=1 even_top_pct=21 rain_mm=0 min_turns=1
plan "Minimums on dry and moist topsoil"
expect_turns "3000 of 3000 spent"
expect_short_lines 1
[ ! -s short ]
