import ./query { Shipment }
import ./samples { parcel, timetable_of }
import ./schedule { Schedule }
import ./search { search }
import ./timetable { CarrierListing, Timetable }

fn report_for(given: Timetable, shipment: Shipment, max_ties: Int = 5) -> Text {
  schedule = Schedule.of(given)
  query = Query.of(schedule, shipment)
  var output = List<u8>()
  write(query, search(query, max_ties), piece => output.extend(piece))
  output.into_text() else panic("a report is text")
}

test "each leg shows its own carrier's working" {
  var given = timetable_of([
    "Air F1 East 02 14:00 West 01 23:30 12.5",
    "Road T1 West 03 02:35 A 04 21:00 0.125",
  ])

  given.carriers[1].tariff = Tariff {
    divisor: 8000,
    rounding: :down,
    step_kg: 10,
    minimum_kg: 100,
    minimum_charge: 40,
  }

  shipment = Shipment { ..parcel("East", "A"), weight_kg: 95, volume_m3: 0.600001 }
  expect report_for(given, shipment) == """
    East to A, ready 2027-03-01 00:00+13:00
    Cargo: general; 95 kg, 0.600001 m³

    Choice 1 of 1: 1,296.25 USD, arrives 2027-03-04 21:00+00:00
      East to West by Air F1: 1,256.25 USD
        Cutoff             2027-03-02 14:00+13:00
        Departs            2027-03-02 14:00+13:00
        Arrives            2027-03-01 23:30-10:00
        Volume weight      600,001 cm³ ÷ 6,000 = 100.000… kg
        Chargeable weight  100.000… kg by volume, up to the next 0.5 kg = 100.5 kg
        Price              100.5 kg × 12.5 = 1,256.25 USD
      Transfer at West: 1h, with 1d 2h 5m to spare
      West to A by Road T1: 40.00 USD
        Cutoff             2027-03-03 02:35-10:00
        Departs            2027-03-03 02:35-10:00
        Arrives            2027-03-04 21:00+00:00
        Volume weight      600,001 cm³ ÷ 8,000 = 75.000… kg
        Chargeable weight  95 kg actual, down to a whole 10 kg = 90 kg, raised to the minimum of 100 kg
        Price              100 kg × 0.125 = 12.50 USD, raised to the minimum of 40.00 USD

    """
}

test "a booker is told of ties that were left out" {
  given = timetable_of(["Air F1 A 01 08:00 B 01 09:00 1", "Road T1 A 01 08:00 B 01 09:00 1"])
  both = report_for(given, parcel("A", "B"), 2)
  expect both.contains("Or, for the same price and arrival:\n  A to B by Road T1: 10.00 USD\n")
  expect not both.contains("More itineraries")

  one = report_for(given, parcel("A", "B"), 1)
  expect one.contains("More itineraries") and not one.contains("T1")
}

test "a booker is told who refuses the cargo" {
  shipment = Shipment { ..parcel("A", "B"), cargo: ["general", "batteries"] }
  expect report_for(timetable_of(["Air F1 A 01 08:00 B 01 09:00 1"]), shipment) == """
    A to B, ready 2027-03-01 00:00+00:00
    Cargo: general, batteries; 10 kg, 0.001 m³
    Not used: Air refuses batteries

    No itinerary is workable.

    """
}

test "every carrier that refuses the cargo is named, and no other" {
  var given = timetable_of([])
  given.cargo_kinds.push("chilled")
  for (name, kind) in [("Rail", "chilled"), ("Sea", "batteries"), ("Post", "general")] {
    given.carriers.push(CarrierListing { ..given.carriers[0], name, refuses: [kind] })
  }

  shipment = Shipment { ..parcel("A", "B"), cargo: ["batteries", "chilled"] }
  expect report_for(given, shipment).lines().filter(line => line.starts_with("Not used")) == [
    "Not used: Air refuses batteries",
    "Not used: Rail refuses chilled",
    "Not used: Sea refuses batteries",
  ]
}

test "every price is in the schedule's currency" {
  var given = Timetable { ..timetable_of(["Air F1 A 01 08:00 B 01 09:00 1"]), currency: "CHF" }
  given.carriers[0].tariff.minimum_charge = 25
  expect report_for(given, parcel("A", "B")).lines().filter(line => line.contains(".00 ")) == [
    "Choice 1 of 1: 25.00 CHF, arrives 2027-03-01 09:00+00:00",
    "  A to B by Air F1: 25.00 CHF",
    "    Price              10 kg × 1 = 10.00 CHF, raised to the minimum of 25.00 CHF",
  ]
}

test "large and fractional figures are shown in full" {
  var given = timetable_of(["Air F1 A 01 08:00 B 01 09:00 1000.000001"])
  given.carriers[0].tariff.divisor = 5999.999
  shipment = Shipment { ..parcel("A", "B"), weight_kg: 2000.001, volume_m3: 12 }
  expect report_for(given, shipment).lines().last_items(3) == [
    "    Volume weight      12,000,000 cm³ ÷ 5,999.999 = 2,000.000… kg",
    "    Chargeable weight  2,000.001 kg actual, up to the next 0.5 kg = 2,000.5 kg",
    "    Price              2,000.5 kg × 1,000.000001 = 2,000,500.00 USD",
  ]
}

test "every choice is printed, however many there are" {
  rows = List.filled_by(50, at => "Air F{at} A 01 08:00 B 02 08:{at.zero_pad(2)} {50 - at}")
  report = report_for(timetable_of(rows.map(row => row[..])), parcel("A", "B"))
  expect report.count("\nChoice ") == 50 and report.contains("Choice 50 of 50: 10.00 USD")
}

expect [0, 59, 60, 1440, 1501].map(span) == ["0m", "59m", "1h", "1d", "1d 1h 1m"]
