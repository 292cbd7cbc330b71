{
  "water": {
    "ration": 18,
    "turn_m3": 600,
    "turns_per_day": 2,
    "days": [
      "2027-04-05", "2027-04-19", "2027-05-03", "2027-05-17", "2027-05-31", "2027-06-14",
      "2027-06-28", "2027-07-12", "2027-07-26", "2027-08-09", "2027-08-23", "2027-09-06",
      "2027-09-20", "2027-10-04", "2027-10-18"
    ]
  },
  "crop": {
    "flowering": {"from": "2027-04-15", "to": "2027-05-31", "sensitivity": 0.6},
    "pit_hardening": {"from": "2027-06-15", "to": "2027-07-31", "sensitivity": 0.15},
    "oil_formation": {"from": "2027-08-15", "to": "2027-10-31", "sensitivity": 0.45}
  },
  "plots": [
    {
      "name": "Aïn Zitoun", "hectares": 1.2, "oil_litres": 1500, "root_depth_cm": 120,
      "layers": [
        {"thickness_cm": 30, "field_capacity_pct": 30, "wilting_point_pct": 14, "moisture_pct": 24},
        {"thickness_cm": 120, "field_capacity_pct": 34, "wilting_point_pct": 18, "moisture_pct": 30}
      ]
    },
    {
      "name": "Oued", "hectares": 1.5, "oil_litres": 1400, "root_depth_cm": 100,
      "crop_coefficient": 0.55,
      "layers": [
        {"thickness_cm": 40, "field_capacity_pct": 20, "wilting_point_pct": 8, "moisture_pct": 15},
        {"thickness_cm": 80, "field_capacity_pct": 24, "wilting_point_pct": 11, "moisture_pct": 20}
      ]
    },
    {
      "name": "Koudia", "hectares": 1, "oil_litres": 650, "root_depth_cm": 60,
      "crop_coefficient": 0.45, "evaporation_coefficient": 0.7,
      "layers": [
        {"thickness_cm": 60, "field_capacity_pct": 22, "wilting_point_pct": 10, "moisture_pct": 18}
      ]
    }
  ]
}
