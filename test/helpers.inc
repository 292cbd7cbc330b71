# What the scripts in this folder share.

plots=500
readonly no_use="no turn saves oil on a day that has room"

# Writes weather.csv, water_days and grove.json. Each argument is NAME=VALUE, and none outlasts the
# call. These are needed:
#   ration, turns_per_day, turn_m3   as in the grove
#   top_pct           the top layer's moisture
#   rain_mm           the rain that falls every 41st day
# These may be left out:
#   even_top_pct      what every second plot has in place of top_pct
#   min_turns         every plot's minimum
#   first_water_day   the date before which no water comes
write_grove() (
  even_top_pct= min_turns= first_water_day=2027-03-01
  export "$@"

  awk -v rain_mm="$rain_mm" 'BEGIN {
    split("31 28 31 30 31 30 31 31 30 31 30 31", length_of)
    print "date,rain_mm,et0_mm"
    for (month = 3; month <= 11; month++)
      for (day = 1; day <= length_of[month]; day++) {
        n++
        printf "2027-%02d-%02d,%d,%.2f\n", month, day, n % 41 ? 0 : rain_mm,
          4.5 + 2.5 * cos((n - 135) / 58)
      }
  }' > weather.csv

  # Water comes every seventh day.
  awk -F, -v first="$first_water_day" 'NR % 7 == 2 && $1 >= first { print $1 }' \
    weather.csv > water_days

  awk -v plots="$plots" -v ration="$ration" -v turns_per_day="$turns_per_day" \
    -v turn_m3="$turn_m3" -v top_pct="$top_pct" -v min_turns="$min_turns" \
    -v even_top_pct="${even_top_pct:-$top_pct}" '
    { days = days (NR > 1 ? "," : "") "\"" $1 "\"" }
    END {
      printf "{\"water\":{\"ration\":%d,\"turns_per_day\":%d,", ration, turns_per_day
      printf "\"turn_m3\":%s,\"days\":[%s]},\n\"crop\":{", turn_m3, days
      period = "\"%s\":{\"from\":\"2027-%s\",\"to\":\"2027-%s\",\"sensitivity\":%s}%s\n"
      printf period, "flowering", "04-15", "05-31", "0.6", ","
      printf period, "pit_hardening", "06-15", "07-31", "0.15", ","
      printf period, "oil_formation", "08-15", "10-31", "0.45", "},\"plots\":["
      for (n = 1; n <= plots; n++) {
        printf "{\"name\":\"plot-%d\",\"hectares\":%.1f,", n, 0.5 + n % 17 / 10
        if (min_turns != "") printf "\"min_turns\":%s,", min_turns
        printf "\"oil_litres\":%d,\"root_depth_cm\":%d,\"layers\":[",
          500 + n * 37 % 1500, 60 + n % 90
        for (layer = 1; layer <= 4; layer++) {
          printf "{\"thickness_cm\":40,\"field_capacity_pct\":%d,", 22 + (n + layer) % 13
          printf "\"wilting_point_pct\":%d,\"moisture_pct\":%d}%s", 8 + n % 7,
            layer == 1 ? (n % 2 ? top_pct : even_top_pct) : 21, layer < 4 ? "," : ""
        }
        print n < plots ? "]}," : "]}]}"
      }
    }' water_days > grove.json
)

# plan TITLE [OPTION...] writes the grove's report. Each run takes seconds, and the time limit only
# catches a search that crawls.
plan() (
  title=$1
  shift
  start=$(date +%s)
  timeout 150 "$PROGRAM" grove.json weather.csv "$@" > report
  echo "$title took $(($(date +%s) - start)) s"
)

# Checks the whole of what the report's summary says of the turns.
expect_turns() {
  grep -qx "Turns   $1" report
}

# Checks that daily.csv spends the whole ration by the rules, and that each day balances. It takes
# ration=N and turns_per_day=N. With a record it takes plan_from=DATE too, and taken=FILE, which
# has a plot and a date for each turn that was taken.
expect_sound_days() (
  plan_from= taken=/dev/null
  export "$@"

  awk -F, -v plots="$plots" -v ration="$ration" -v limit="$turns_per_day" -v from="$plan_from" '
    function fail(why) { print why ": " $0; failed = 1; exit }
    FILENAME == "water_days" { is_water_day[$1] = 1; next }
    FILENAME != "daily.csv" { taken[$1, $2] = 1; next }
    FNR == 1 { next }
    {
      rows++
      spent += $4
      if ($2 < from && $4 != (($1, $2) in taken)) fail("the past has other turns")
      if ($4 > 0 && !($2 in is_water_day)) fail("a turn is on a day with no water")
      if ($2 >= from && (spent_on[$2] += $4) > limit) fail("a day has too many turns")
      correction = from == "" ? 0 : $13
      if (correction != 0 && ($2 > from || !($2 in is_water_day)))
        fail("a correction has no reading")
      gap = $5 + correction + $6 + $7 - $8 - $9 - $10 - $11
      if (gap * gap > 1e-12) fail("a day does not balance")
      if ($1 == plot && $5 != end) fail("water changed overnight")
      plot = $1
      end = $11
    }
    END { exit failed || spent != ration || rows != plots * 275 }' water_days "$taken" daily.csv
)
