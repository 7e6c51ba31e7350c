// Builds small schedules for the other tests.
import ./local_time { LocalTime, UtcOffset }
import ./name { Name }
import ./query { Shipment }
import ./tariff { Tariff }
import ./timetable { CarrierListing, DepartureListing, Terminal, Timetable }
import ./units { MoneyPerKg }

// Reads a time in March 2027, such as "01 18:00".
pub fn march(text: Str) -> LocalTime {
  LocalTime.read("2027-03-{text}") else panic("the test's time is valid")
}

// A, B and C keep UTC. East and West are on either side of the date line. A transfer takes an hour.
// Air bills by 6000 cm³/kg and refuses batteries, and Road bills by 3000 and takes anything.
pub fn empty_timetable() -> Timetable {
  terminals = [("A", 0), ("B", 0), ("C", 0), ("East", 13), ("West", -10)].map(
    ((code, hours)) => Terminal {
      code,
      utc_offset: UtcOffset { minutes: hours * 60 },
      transfer_minutes: 60,
    }
  )
  air = Tariff { divisor: 6000, rounding: :up, step_kg: 0.5 }
  road = Tariff { divisor: 3000, rounding: :up, step_kg: 1 }
  Timetable {
    currency: "USD",
    cargo_kinds: ["general", "batteries"],
    terminals,
    carriers: [
      CarrierListing { name: "Air", tariff: air, refuses: ["batteries"], departures: [] },
      CarrierListing { name: "Road", tariff: road, refuses: [], departures: [] },
    ],
  }
}

// Each row is like "Air F1 A 01 08:00 B 01 12:00 2.5": carrier, service, where and when the cutoff
// is, where and when it arrives, and the rate. It departs at its cutoff.
pub fn timetable_of(rows: [Str]) -> Timetable {
  var given = empty_timetable()
  for row in rows {
    [name, service, from, day, cutoff, to, end_day, arrives, rate] =
      row.words().list() else panic("a row has nine words")
    edit carrier = given.carriers.first_where(listed => listed.name == name)
      else panic("the carrier is Air or Road")
    carrier.departures.push(DepartureListing {
      service,
      from,
      to,
      cutoff: march("{day} {cutoff}"),
      departs: march("{day} {cutoff}"),
      arrives: march("{end_day} {arrives}"),
      rate_per_kg: MoneyPerKg.read(rate) else panic("the test's rate is valid"),
    })
  }

  given
}

// 10 kg of dense general cargo, ready as March begins.
pub fn parcel(from: Name, to: Name) -> Shipment {
  Shipment {
    from,
    to,
    ready: march("01 00:00"),
    weight_kg: 10,
    volume_m3: 0.001,
    cargo: ["general"],
  }
}
