{
  "water": {"ration": 37, "turn_m3": 0.04, "days": ["2027-07-02", "2027-07-08"]},
  "crop": {
    "flowering": {"from": "2027-07-02", "to": "2027-07-06", "sensitivity": 0.4},
    "pit_hardening": {"from": "2027-07-08", "to": "2027-07-12", "sensitivity": 0.2},
    "oil_formation": {"from": "2027-07-13", "to": "2027-07-17", "sensitivity": 1},
    "depletion_fraction": 0.2
  },
  "plots": [
    {
      "name": "Koudia", "hectares": 1, "oil_litres": 24000, "root_depth_cm": 30.2,
      "crop_coefficient": 0.5, "evaporation_coefficient": 1.7,
      "layers": [
        {"thickness_cm": 6, "field_capacity_pct": 31, "wilting_point_pct": 9, "moisture_pct": 7},
        {
          "thickness_cm": 17, "field_capacity_pct": 34.99, "wilting_point_pct": 5.24,
          "moisture_pct": 21
        },
        {"thickness_cm": 18, "field_capacity_pct": 26, "wilting_point_pct": 6, "moisture_pct": 34.4}
      ]
    }
  ]
}
