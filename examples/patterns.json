{
  "month": "2027-03",
  "patterns": [
    {
      "name": "commuter", "group": "adult", "riders": 3000,
      "outings": [
        {
          "days": ["mon", "tue", "wed", "thu", "fri"], "chance_percent": 85, "spread_minutes": 40,
          "trips": [
            { "at": "07:20", "from_zone": 3, "to_zone": 1 },
            { "at": "16:50", "from_zone": 1, "to_zone": 3 }
          ]
        },
        {
          "days": ["sat", "sun"], "chance_percent": 20, "spread_minutes": 240,
          "trips": [
            { "at": "10:00", "from_zone": 3, "to_zone": 2 },
            { "at": "14:30", "from_zone": 2, "to_zone": 3 }
          ]
        }
      ]
    },
    {
      "name": "two-bus", "group": "adult", "riders": 1500,
      "outings": [
        {
          "days": ["mon", "tue", "wed", "thu", "fri"], "chance_percent": 80, "spread_minutes": 30,
          "trips": [
            { "at": "07:00", "from_zone": 2, "to_zone": 1 },
            { "at": "07:35", "from_zone": 1, "to_zone": 1 },
            { "at": "17:00", "from_zone": 1, "to_zone": 1 },
            { "at": "17:30", "from_zone": 1, "to_zone": 2 }
          ]
        }
      ]
    },
    {
      "name": "occasional", "group": "adult", "riders": 2500,
      "outings": [
        {
          "days": ["mon", "tue", "wed", "thu", "fri", "sat", "sun"], "chance_percent": 12, "spread_minutes": 420,
          "trips": [
            { "at": "09:00", "from_zone": 1, "to_zone": 1 },
            { "at": "12:00", "from_zone": 1, "to_zone": 1 }
          ]
        }
      ]
    },
    {
      "name": "shift-worker", "group": "low-income", "riders": 1000,
      "outings": [
        {
          "days": ["tue", "wed", "thu", "fri", "sat", "sun"], "chance_percent": 75, "spread_minutes": 60,
          "trips": [
            { "at": "13:30", "from_zone": 2, "to_zone": 2 },
            { "at": "14:05", "from_zone": 2, "to_zone": 1 },
            { "at": "23:10", "from_zone": 1, "to_zone": 2 },
            { "at": "23:45", "from_zone": 2, "to_zone": 2 }
          ]
        }
      ]
    },
    {
      "name": "pupil", "group": "student", "riders": 1200,
      "outings": [
        {
          "days": ["mon", "tue", "wed", "thu", "fri"], "chance_percent": 90, "spread_minutes": 20,
          "trips": [
            { "at": "07:45", "from_zone": 2, "to_zone": 2 },
            { "at": "15:15", "from_zone": 2, "to_zone": 2 }
          ]
        },
        {
          "days": ["fri", "sat"], "chance_percent": 30, "spread_minutes": 90,
          "trips": [
            { "at": "18:30", "from_zone": 2, "to_zone": 1 },
            { "at": "21:30", "from_zone": 1, "to_zone": 2 }
          ]
        }
      ]
    },
    {
      "name": "errands", "group": "senior", "riders": 800,
      "outings": [
        {
          "days": ["mon", "tue", "wed", "thu", "fri", "sat", "sun"], "chance_percent": 35, "spread_minutes": 120,
          "trips": [
            { "at": "09:30", "from_zone": 1, "to_zone": 1 },
            { "at": "10:45", "from_zone": 1, "to_zone": 2 },
            { "at": "13:00", "from_zone": 2, "to_zone": 1 }
          ]
        }
      ]
    }
  ]
}
