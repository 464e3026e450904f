{
  "as_of": "2027-06",
  "contract": {
    "years": [
      {"year": 2027, "allowance": {"percent": 10}, "minimum_spend": 5500, "transfer_cap": {"percent": 25}},
      {"year": 2028, "increase_percent": 5, "allowance": {"percent": 10}, "minimum_spend": 5800, "transfer_cap": {"percent": 25}}
    ]
  },
  "titles": [
    {"id": "algae", "name": "Algae Letters", "price": 600},
    {"id": "birds", "name": "Bird Study Notes", "price": 5400},
    {"id": "moss", "name": "Moss Monthly", "price": 1200, "status": "elsewhere"},
    {"id": "newts", "name": "Newt News", "price": 500, "status": "elsewhere"},
    {"id": "ponds", "name": "Pond Life", "price": 300, "status": "elsewhere"}
  ],
  "events": [
    {"from": "2027-04", "title": "moss", "change": "transferred_in"},
    {"from": "2027-06", "title": "newts", "change": "transferred_in"},
    {"from": "2027-10", "title": "ponds", "change": "transferred_in"}
  ]
}
