SHA to CHI, ready 2027-03-01 15:00+08:00
Cargo: general; 120 kg, 1.1 m³

Choice 1 of 3: 1,247.80 USD, arrives 2027-03-02 00:30-06:00
  SHA to CHI by Tern Air TA10: 1,247.80 USD
    Cutoff             2027-03-01 21:00+08:00
    Departs            2027-03-02 01:00+08:00
    Arrives            2027-03-02 00:30-06:00
    Volume weight      1,100,000 cm³ ÷ 6,000 = 183.333… kg
    Chargeable weight  183.333… kg by volume, up to the next 0.5 kg = 183.5 kg
    Price              183.5 kg × 6.8 = 1,247.80 USD

Choice 2 of 3: 954.20 USD, arrives 2027-03-04 22:00-06:00
  SHA to LAX by Tern Air TA22: 752.35 USD
    Cutoff             2027-03-01 22:00+08:00
    Departs            2027-03-02 01:30+08:00
    Arrives            2027-03-01 21:00-08:00
    Volume weight      1,100,000 cm³ ÷ 6,000 = 183.333… kg
    Chargeable weight  183.333… kg by volume, up to the next 0.5 kg = 183.5 kg
    Price              183.5 kg × 4.1 = 752.35 USD
  Transfer at LAX: 6h, with 15h to spare
  LAX to CHI by Prairie Road PR3: 201.85 USD
    Cutoff             2027-03-02 18:00-08:00
    Departs            2027-03-02 20:00-08:00
    Arrives            2027-03-04 22:00-06:00
    Volume weight      1,100,000 cm³ ÷ 3,000 = 366.666… kg
    Chargeable weight  366.666… kg by volume, to the nearest 1 kg = 367 kg
    Price              367 kg × 0.55 = 201.85 USD

Choice 3 of 3: 254.50 USD, arrives 2027-03-21 22:00-05:00
  SHA to LAX by Blue Ocean BO7: 104.50 USD
    Cutoff             2027-03-02 12:00+08:00
    Departs            2027-03-04 06:00+08:00
    Arrives            2027-03-19 08:00-07:00
    Volume weight      1,100,000 cm³ ÷ 1,000 = 1,100 kg
    Chargeable weight  1,100 kg by volume, up to the next 10 kg = 1,100 kg
    Price              1,100 kg × 0.095 = 104.50 USD
  Transfer at LAX: 6h, with 4h to spare
  LAX to CHI by Prairie Road PR3: 150.00 USD
    Cutoff             2027-03-19 18:00-07:00
    Departs            2027-03-19 20:00-07:00
    Arrives            2027-03-21 22:00-05:00
    Volume weight      1,100,000 cm³ ÷ 3,000 = 366.666… kg
    Chargeable weight  366.666… kg by volume, to the nearest 1 kg = 367 kg
    Price              367 kg × 0.4 = 146.80 USD, raised to the minimum of 150.00 USD
