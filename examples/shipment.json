{
  "from": "SHA",
  "to": "CHI",
  "ready": "2027-03-01 15:00",
  "weight_kg": 120,
  "volume_m3": 1.1,
  "cargo": ["general"]
}
