#!/bin/sh
# Plans large groves in which some plots take single turns. Each of those changes the room that the
# other plots' batches have.
set -eu
. "$(dirname "$0")/helpers.inc"

write_grove ration=3000 turns_per_day=125 turn_m3=30 top_pct=1 even_top_pct=21 rain_mm=0
plan "Dry and moist topsoil"
expect_turns "3000 of 3000 spent"

# A batch takes up to a third of a day's room, and the 35 days that can save oil all fill.
write_grove ration=3000 turns_per_day=80 turn_m3=10 top_pct=1 even_top_pct=21 rain_mm=0
plan "Shallow turns"
expect_turns "2800 of 3000 spent, and 200 left because $no_use"

# Every plot is dry, and most batches take several days. The last few days only get single turns
# that save little, so the batches stay in the running.
write_grove ration=3000 turns_per_day=80 turn_m3=3 top_pct=1 rain_mm=0
plan "Batches of several days"
expect_turns "2800 of 3000 spent, and 200 left because $no_use"
