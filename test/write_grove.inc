# Writes weather.csv, water_days and grove.json. The script that includes this sets plots, ration,
# turns_per_day, turn_m3, first_water_day, top_pct (the top layer's moisture) and rain_mm (which
# falls every 41st day). It may set min_turns, which every plot then has, and even_top_pct,
# which every second plot then has in place of top_pct.
awk -v rain_mm="$rain_mm" 'BEGIN {
  split("31 28 31 30 31 30 31 31 30 31 30 31", length_of)
  print "date,rain_mm,et0_mm"
  for (month = 3; month <= 11; month++)
    for (day = 1; day <= length_of[month]; day++) {
      n++
      printf "2027-%02d-%02d,%d,%.2f\n", month, day, n % 41 ? 0 : rain_mm,
        4.5 + 2.5 * cos((n - 135) / 58)
    }
}' > weather.csv

# Water comes every seventh day.
awk -F, -v first="$first_water_day" 'NR % 7 == 2 && $1 >= first { print $1 }' \
  weather.csv > water_days

awk -v plots="$plots" -v ration="$ration" -v turns_per_day="$turns_per_day" \
  -v turn_m3="$turn_m3" -v top_pct="$top_pct" -v min_turns="${min_turns:-}" \
  -v even_top_pct="${even_top_pct:-$top_pct}" '
  { days = days (NR > 1 ? "," : "") "\"" $1 "\"" }
  END {
    printf "{\"water\":{\"ration\":%d,\"turns_per_day\":%d,", ration, turns_per_day
    printf "\"turn_m3\":%s,\"days\":[%s]},\n\"crop\":{", turn_m3, days
    period = "\"%s\":{\"from\":\"2027-%s\",\"to\":\"2027-%s\",\"sensitivity\":%s}%s\n"
    printf period, "flowering", "04-15", "05-31", "0.6", ","
    printf period, "pit_hardening", "06-15", "07-31", "0.15", ","
    printf period, "oil_formation", "08-15", "10-31", "0.45", "},\"plots\":["
    for (n = 1; n <= plots; n++) {
      printf "{\"name\":\"plot-%d\",\"hectares\":%.1f,", n, 0.5 + n % 17 / 10
      if (min_turns != "") printf "\"min_turns\":%s,", min_turns
      printf "\"oil_litres\":%d,\"root_depth_cm\":%d,\"layers\":[", 500 + n * 37 % 1500, 60 + n % 90
      for (layer = 1; layer <= 4; layer++) {
        printf "{\"thickness_cm\":40,\"field_capacity_pct\":%d,", 22 + (n + layer) % 13
        printf "\"wilting_point_pct\":%d,\"moisture_pct\":%d}%s", 8 + n % 7,
          layer == 1 ? (n % 2 ? top_pct : even_top_pct) : 21, layer < 4 ? "," : ""
      }
      print n < plots ? "]}," : "]}]}"
    }
  }' water_days > grove.json
