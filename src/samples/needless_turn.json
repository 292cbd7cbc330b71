{
  "water": {
    "ration": 10,
    "turn_m3": 201,
    "days": [
      "2027-07-09", "2027-07-10", "2027-07-17", "2027-07-08", "2027-07-11", "2027-07-13",
      "2027-07-15"
    ]
  },
  "crop": {
    "flowering": {"from": "2027-07-02", "to": "2027-07-06", "sensitivity": 0.3},
    "pit_hardening": {"from": "2027-07-08", "to": "2027-07-12", "sensitivity": 1},
    "oil_formation": {"from": "2027-07-13", "to": "2027-07-17", "sensitivity": 0.8},
    "depletion_fraction": 0.8
  },
  "plots": [
    {
      "name": "first", "hectares": 2, "oil_litres": 1500, "root_depth_cm": 23,
      "evaporation_coefficient": 0.39,
      "layers": [
        {"thickness_cm": 23, "field_capacity_pct": 33, "wilting_point_pct": 13, "moisture_pct": 16},
        {"thickness_cm": 10, "field_capacity_pct": 23, "wilting_point_pct": 14, "moisture_pct": 31}
      ]
    },
    {
      "name": "second", "hectares": 3, "oil_litres": 1000, "root_depth_cm": 39,
      "evaporation_coefficient": 0.45,
      "layers": [
        {"thickness_cm": 19, "field_capacity_pct": 32, "wilting_point_pct": 5, "moisture_pct": 34},
        {"thickness_cm": 20, "field_capacity_pct": 34, "wilting_point_pct": 7, "moisture_pct": 26}
      ]
    },
    {
      "name": "third", "hectares": 1, "oil_litres": 1000, "root_depth_cm": 28,
      "evaporation_coefficient": 0.981,
      "layers": [
        {"thickness_cm": 9, "field_capacity_pct": 21, "wilting_point_pct": 12, "moisture_pct": 9},
        {"thickness_cm": 19, "field_capacity_pct": 30, "wilting_point_pct": 12, "moisture_pct": 5}
      ]
    }
  ]
}
