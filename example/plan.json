{
  "promise_minutes": 10,
  "grades": [
    { "name": "A", "min_percent": 95 },
    { "name": "B", "min_percent": 85 },
    { "name": "C", "min_percent": 75 },
    { "name": "D", "min_percent": 60 },
    { "name": "F", "min_percent": 0 }
  ],
  "passing_grade": "B",
  "dates": { "first": "2027-01-04", "last": "2027-01-04" },
  "periods": [
    { "name": "Morning", "from": "07:00", "to": "08:00", "days": ["mon", "tue", "wed", "thu", "fri"] },
    { "name": "Late", "from": "23:30", "to": "24:30" }
  ],
  "journeys": [
    { "name": "To town", "from": "Elm St", "to": "Market" },
    { "name": "To the hospital", "from": "Elm St", "to": "Hospital" }
  ],
  "corridors": [{ "name": "Elm St", "journeys": ["To town", "To the hospital"] }],
  "patterns": [
    { "id": "14", "route": "14", "stops": ["Elm St", "Market", "Bridge", "Hospital"] },
    { "id": "14 short", "route": "14", "stops": ["Elm St", "Market"] },
    { "id": "41", "route": "41", "stops": ["Park", "Elm St", "Market", "Hospital"] }
  ]
}
