{
  "period": {"starts": "2027-04-01", "settles": "2027-05-24", "renews": "2027-10-01"},
  "calendars": {"weekdays": {}},
  "operators": {
    "Bay Rail": {
      "refund": {"method": "months", "fee": 220, "grace_days": 7},
      "exchange": {"method": "ten_days", "fee": 220, "within_days": 7}
    }
  },
  "sections": {
    "Aoba-Minato": {
      "operator": "Bay Rail", "stops": ["Aoba", "Sakura", "Kawabe", "Minato"], "fare": 330,
      "offers": [{"months": 1, "price": 10000}, {"months": 3, "price": 28500}, {"months": 6, "price": 48000}]
    },
    "Aoba-Kawabe": {
      "operator": "Bay Rail", "stops": ["Aoba", "Sakura", "Kawabe"], "fare": 240,
      "offers": [{"months": 1, "price": 7000}, {"months": 3, "price": 20000}, {"months": 6, "price": 34000}]
    }
  },
  "employees": [
    {
      "id": "G003",
      "moves": "2027-07-01",
      "old_route": {"calendar": "weekdays", "legs": ["Aoba-Minato"]},
      "new_route": {"calendar": "weekdays", "legs": ["Aoba-Kawabe"]},
      "passes": [{"section": "Aoba-Minato", "starts": "2027-04-01", "months": 6, "price": 48000}]
    }
  ]
}
