{
  "name": "Today",
  "base_fare": 2.00,
  "zone_fare": 0.50,
  "transfer_minutes": 45,
  "max_transfers": 1,
  "groups": {
    "low-income": { "discount_percent": 50 },
    "student": { "discount_percent": 40 },
    "senior": { "discount_percent": 50 }
  }
}
