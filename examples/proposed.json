{
  "name": "Capped",
  "base_fare": 2.10,
  "zone_fare": 0.50,
  "transfer_minutes": 90,
  "daily_cap": 6.50,
  "weekly_cap": 28.00,
  "groups": {
    "low-income": { "discount_percent": 50, "weekly_cap": 12.00 },
    "student": { "discount_percent": 40, "weekly_cap": 14.00 },
    "senior": { "discount_percent": 50, "daily_cap": 3.00 }
  }
}
