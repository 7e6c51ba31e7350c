{
  "currency": "USD",
  "cargo_kinds": ["general", "lithium batteries", "perishable"],
  "terminals": [
    {"code": "SHA", "utc_offset": "+08:00", "transfer_minutes": 240},
    {"code": "LAX", "utc_offset": "-08:00", "transfer_minutes": 360},
    {"code": "CHI", "utc_offset": "-06:00", "transfer_minutes": 180}
  ],
  "carriers": [
    {
      "name": "Tern Air",
      "tariff": {"divisor": 6000, "rounding": "up", "step_kg": 0.5, "minimum_kg": 45},
      "refuses": ["lithium batteries"],
      "departures": [
        {"service": "TA10", "from": "SHA", "to": "CHI", "rate_per_kg": 6.8,
         "cutoff": "2027-03-01 21:00", "departs": "2027-03-02 01:00", "arrives": "2027-03-02 00:30"},
        {"service": "TA22", "from": "SHA", "to": "LAX", "rate_per_kg": 4.1,
         "cutoff": "2027-03-01 22:00", "departs": "2027-03-02 01:30", "arrives": "2027-03-01 21:00"}
      ]
    },
    {
      "name": "Blue Ocean",
      "tariff": {"divisor": 1000, "rounding": "up", "step_kg": 10, "minimum_kg": 1000},
      "refuses": ["perishable"],
      "departures": [
        {"service": "BO7", "from": "SHA", "to": "LAX", "rate_per_kg": 0.095,
         "cutoff": "2027-03-02 12:00", "departs": "2027-03-04 06:00", "arrives": "2027-03-19 08:00-07:00"}
      ]
    },
    {
      "name": "Prairie Road",
      "tariff": {"divisor": 3000, "rounding": "nearest", "step_kg": 1, "minimum_charge": 150},
      "refuses": [],
      "departures": [
        {"service": "PR1", "from": "LAX", "to": "CHI", "rate_per_kg": 0.55,
         "cutoff": "2027-03-02 02:00", "departs": "2027-03-02 04:00", "arrives": "2027-03-04 06:00"},
        {"service": "PR3", "from": "LAX", "to": "CHI", "rate_per_kg": 0.55,
         "cutoff": "2027-03-02 18:00", "departs": "2027-03-02 20:00", "arrives": "2027-03-04 22:00"},
        {"service": "PR3", "from": "LAX", "to": "CHI", "rate_per_kg": 0.4,
         "cutoff": "2027-03-19 18:00-07:00", "departs": "2027-03-19 20:00-07:00", "arrives": "2027-03-21 22:00-05:00"}
      ]
    }
  ]
}
