{
  "name": "Passes",
  "base_fare": 2.00,
  "zone_fare": 0.50,
  "transfer_minutes": 45,
  "max_transfers": 1,
  "groups": {
    "low-income": { "discount_percent": 50 },
    "student": { "discount_percent": 40 },
    "senior": { "discount_percent": 50 }
  },
  "passes": [
    { "name": "All zones", "price": 100.00 },
    { "name": "Two zones", "price": 85.00, "boundaries": 1 },
    { "name": "School", "price": 50.00, "boundaries": 0, "groups": ["student"] }
  ]
}
