{
  "date": "2027-01-08",
  "calls_start": "09:00",
  "closure_days": 3,
  "lines": 3,
  "boxes": 4,
  "vans": [
    {"name": "Morning van", "leaves": "11:00", "room": 3},
    {"name": "Last van", "leaves": "15:00", "room": 3}
  ]
}
