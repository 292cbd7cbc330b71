{
  "plan_from": "2027-06-20",
  "turns": [
    {"plot": "Oued", "date": "2027-04-05", "count": 2},
    {"plot": "Aïn Zitoun", "date": "2027-05-03"},
    {"plot": "Koudia", "date": "2027-05-03"},
    {"plot": "Aïn Zitoun", "date": "2027-05-17", "count": 2}
  ],
  "readings": [
    {"plot": "Oued", "date": "2027-06-18", "moisture_pct": [12.5, null]},
    {"plot": "Aïn Zitoun", "date": "2027-06-18", "moisture_pct": [14, 19]}
  ]
}
