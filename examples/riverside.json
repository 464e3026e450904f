{
  "as_of": "2027-01",
  "contract": {
    "years": [
      {"year": 2025, "allowance": {"percent": 10}, "minimum_spend": 9000},
      {"year": 2026, "increase_percent": 4, "allowance": {"percent": 10}, "minimum_spend": 9000},
      {"year": 2027, "increase_percent": 4, "allowance": {"percent": 10}, "minimum_spend": 9500},
      {"year": 2028, "increase_percent": 3.5, "allowance": {"amount": 500}, "minimum_spend": 9800}
    ]
  },
  "titles": [
    {"id": "algae", "name": "Algae Letters", "price": 2400, "owned": [{"first": 2010, "last": 2014}]},
    {"id": "birds", "name": "Bird Study Notes", "price": 900, "owned": [{"first": 2018, "last": 2024}]},
    {"id": "coral", "name": "Coral Reports", "price": 1500},
    {"id": "delta", "name": "Delta Science", "price": 1200, "owned": [{"first": 2021, "last": 2024}]},
    {"id": "eels", "name": "Eel Review", "price": 1000},
    {"id": "fens", "name": "Fenland Quarterly", "price": 3000},
    {"id": "gulls", "name": "Gull Watch", "price": 700, "status": "offered"},
    {"id": "waters", "name": "Coastal Waters", "price": 2500, "price_year": 2027, "status": "upcoming"}
  ],
  "events": [
    {"from": "2025-10", "title": "algae", "change": {"moved_to": "Harbor Press"}},
    {"from": "2026-01", "title": "fens", "change": {"renamed_to": "Wetlands"}},
    {"from": "2026-07", "title": "eels", "change": {"free_back_to": 2020}},
    {"from": "2027-01", "title": "coral", "change": {"merged_into": "waters"}},
    {"from": "2027-01", "title": "delta", "change": {"merged_into": "waters"}}
  ],
  "wishes": [
    {"year": 2026, "drop": ["algae"]},
    {"year": 2026, "drop": ["birds"]},
    {"year": 2027, "drop": ["fens"], "add": ["gulls"]}
  ]
}
