{
  "period": {"starts": "2027-04-01", "settles": "2027-05-24", "renews": "2027-10-01"},
  "calendars": {
    "training": {"holidays": ["2027-04-29", "2027-05-03", "2027-05-04", "2027-05-05"]},
    "plant": {
      "holidays": ["2027-08-09", "2027-08-10", "2027-08-11", "2027-08-12", "2027-08-13"],
      "extra_days": ["2027-09-25"]
    }
  },
  "operators": {
    "Bay Rail": {"refund": {"method": "months", "fee": 220, "grace_days": 7}},
    "City Bus": {"refund": {"method": "round_trips", "fee": 520}}
  },
  "sections": {
    "Aoba-Minato": {
      "operator": "Bay Rail", "stops": ["Aoba", "Sakura", "Kawabe", "Minato"], "fare": 330,
      "offers": [{"months": 1, "price": 10000}, {"months": 3, "price": 28500}, {"months": 6, "price": 48000}]
    },
    "Aoba-Kawabe": {
      "operator": "Bay Rail", "stops": ["Aoba", "Sakura", "Kawabe"], "fare": 240,
      "offers": [{"months": 1, "price": 7000}, {"months": 3, "price": 20000}, {"months": 6, "price": 34000}]
    },
    "Minato-Institute": {
      "operator": "City Bus", "stops": ["Minato", "Institute"], "fare": 220,
      "offers": [{"months": 1, "price": 9000}, {"months": 3, "price": 25600}, {"months": 6, "price": 48600}]
    },
    "Kawabe-Plant": {
      "operator": "City Bus", "stops": ["Kawabe", "Plant"], "fare": 250,
      "offers": [{"months": 1, "price": 10200}, {"months": 3, "price": 29000}]
    }
  },
  "employees": [
    {
      "id": "G001",
      "moves": "2027-06-01",
      "old_route": {"calendar": "training", "legs": ["Aoba-Minato", "Minato-Institute"]},
      "new_route": {"calendar": "plant", "legs": ["Aoba-Kawabe", "Kawabe-Plant"]},
      "passes": [
        {"section": "Aoba-Minato", "starts": "2027-04-01", "months": 6, "price": 48000},
        {"section": "Minato-Institute", "starts": "2027-04-01", "months": 6, "price": 48600}
      ]
    },
    {
      "id": "G002",
      "moves": "2027-06-03",
      "old_route": {"calendar": "training", "legs": ["Aoba-Minato"]},
      "new_route": {"calendar": "plant", "legs": []},
      "passes": [{"section": "Aoba-Minato", "starts": "2027-04-01", "months": 6, "price": 48000}]
    }
  ]
}
