// These tests run the real main on a simulated machine.
import server/scenarios { CommandResult, run_command, start_command, write_file }
import ./model { draw_world, offset_of, terminal_named, unbeaten }
import ./model_report { expect_report }
import ./timetable { DepartureListing, Timetable }

const schedule_json: Str = embed "../examples/schedule.json"
const shipment_json: Str = embed "../examples/shipment.json"
const example_output: Str = embed "../examples/output.txt"

fn with_tool(scene: fn()) {
  files = [("schedule", schedule_json), ("shipment", shipment_json)]
  scenarios.run(main, autostart: false, files: files.map(x => (x.0, x.1.bytes)), scene)
}

// Runs the example with a part of its shipment changed.
fn run_changed(part: Str, changed: Str) -> CommandResult {
  write_file("changed", shipment_json.replace(part, changed))
  run_command("schedule changed")
}

fn headlines(output: Str) -> List<Str> { output.lines().filter(line => line.starts_with("Choice")) }

fn refused(message: Str) -> CommandResult {
  CommandResult { exit_code: 2, stderr: "itineraries: {message}\n" }
}

fn too_large(leg: Str, departs: Str) -> CommandResult {
  refused("a weight or a price is too large to work out for {leg}, departing {departs}")
}

test "the example has three choices, and one for batteries" with scenarios {
  with_tool(() => {
    general = run_command("schedule shipment")
    expect general.exit_code == 0 and general.stderr == ""
    expect headlines(general.stdout) == [
      "Choice 1 of 3: 1,247.80 USD, arrives 2027-03-02 00:30-06:00",
      "Choice 2 of 3: 954.20 USD, arrives 2027-03-04 22:00-06:00",
      "Choice 3 of 3: 254.50 USD, arrives 2027-03-21 22:00-05:00",
    ]

    batteries = run_changed("general", "lithium batteries")
    expect headlines(batteries.stdout)
      == ["Choice 1 of 1: 254.50 USD, arrives 2027-03-21 22:00-05:00"]
  })
}

test "it exits with 1 when nothing is workable" with scenarios {
  with_tool(() => {
    late = run_changed("03-01 15:00", "03-02 12:01")
    expect late.exit_code == 1 and late.stdout.ends_with("\nNo itinerary is workable.\n")
  })
}

test "bad input is refused, with its file and place" with scenarios {
  with_tool(() => {
    expect run_command("schedule x") == refused("x: no such file or folder")
    expect run_changed("120", "0") == refused(`changed: "weight_kg": must be above 0`)
    expect run_changed("CHI", "ORD")
      == refused(`changed: "to": "ORD" isn't one of the schedule's terminals`)

    write_file("dear", schedule_json.replace("6.8", "1000000"))
    write_file("heavy", shipment_json.replace("120", "100000000000"))
    expect run_command("dear heavy")
      == too_large("SHA to CHI by Tern Air TA10", "2027-03-02 01:00+08:00")

    write_file("broken", schedule_json.replace("2027-03-02 18:00", "2027-03-02 20:01"))
    expect run_command("broken shipment")
      == refused(`broken: "carriers[2].departures[1].cutoff": is after the departure`)
    expect run_command("schedule shipment --ties 0").exit_code == 2
    expect run_command("--help").stdout.contains("usage")
  })
}

test "the leg whose rate stops the search is named" with scenarios {
  with_tool(() => {
    var given = Timetable.from_json(schedule_json)
    given.carriers[2].departures[1].rate_per_kg = 999_999_999_999
    write_file("schedule", json.encode(given))
    expect run_changed("120", "100000")
      == too_large("LAX to CHI by Prairie Road PR3", "2027-03-02 20:00-08:00")
  })
}

test "the leg is named whichever figure is too large" with scenarios {
  with_tool(() => {
    // A second leg's volume weight, its rounded weight, and the total of two prices that each fit.
    for (schedule, part, changed) in [
      (schedule_json.replace("3000", "0.001"), "1.1", "1000000000"),
      (
        schedule_json
          .replace("3000", "0.001")
          .replace(`"step_kg": 1,`, `"step_kg": 5000000000000000,`),
        "1.1",
        "9000000",
      ),
      (
        schedule_json.replace("4.1", "500000000000").replace("0.55", "500000000000"),
        "120",
        "100000",
      ),
    ] {
      write_file("schedule", schedule)
      expect run_changed(part, changed)
        == too_large("LAX to CHI by Prairie Road PR3", "2027-03-02 20:00-08:00")
    }
  })
}

test "a placeholder rate is found on any leg of a drawn itinerary" with scenarios {
  set_time_limit(120s)
  with_tool(() => {
    var tried = 0
    for seed in 0..30 {
      (drawn, shipment) = draw_world(seed)
      trips = unbeaten(drawn, shipment)
      trip = trips.first() else continue
      write_file("shipment", json.encode(Shipment { ..shipment, weight_kg: 100_000 }))
      for at, carrier in drawn.carriers {
        for row, leg in carrier.departures {
          if not trip.services.has(leg.service) { continue }
          var given = copy drawn
          edit dear = given.carriers[at].departures[row]
          dear.rate_per_kg = 999_999_999_999
          for edit listed in dear.breaks { listed.rate_per_kg = 999_999_999_999 }
          write_file("schedule", json.encode(given))

          departs = leg.departs.at(offset_of(leg.departs, terminal_named(given, leg.from)))
          expect run_command("schedule shipment")
            == too_large("{leg.from} to {leg.to} by {carrier.name} {leg.service}", "{departs}")
          tried += 1
        }
      }
    }

    expect tried >= 20
  })
}

// Adds a field to the object in the schedule that has this name, code, service or rate.
fn adding(schedule: Str, after: Str, field: Str, value: Str) -> Text {
  expect schedule.count("{after},") == 1
  schedule.replace("{after},", "{after}, \"{field}\": {value},")
}

fn run_on(schedule: Str, shipment: Str = shipment_json) -> CommandResult {
  write_file("schedule", schedule)
  write_file("shipment", shipment)
  run_command("schedule shipment")
}

fn with_fee(schedule: Str, code: Str, handling: Str) -> Text {
  adding(schedule, "\"code\": \"{code}\"", "handling", handling)
}

test "a fee that's too large, alone or in a total, names a leg at its terminal" with scenarios {
  with_tool(() => {
    shipment = shipment_json.replace("120", "100000")
    for handling in [
      `{"per_kg": 999999999999}`,
      `{"per_kg": 0, "minimum_charge": 92233720368547758.07}`,
    ] {
      for (code, leg, departs) in [
        ("SHA", "SHA to LAX by Tern Air TA22", "2027-03-02 01:30+08:00"),
        ("LAX", "SHA to LAX by Tern Air TA22", "2027-03-02 01:30+08:00"),
        ("CHI", "SHA to CHI by Tern Air TA10", "2027-03-02 01:00+08:00"),
      ] {
        schedule = with_fee(schedule_json, code, handling)
        expect run_on(schedule, shipment) == too_large(leg, departs)
        expect run_on(schedule, shipment.replace("03-01", "04-01")).exit_code == 1
      }

      // Cargo from LAX never comes to SHA.
      expect run_on(
        with_fee(schedule_json, "SHA", handling),
        shipment.replace("SHA", "LAX"),
      ).exit_code == 0
    }
  })
}

fn ta10() -> DepartureListing { Timetable.from_json(schedule_json).carriers[0].departures[0] }

test "five ties are listed, unless --ties says otherwise" with scenarios {
  with_tool(() => {
    var given = Timetable.from_json(schedule_json)
    for number in 0..5 {
      given.carriers[0].departures.push(DepartureListing { ..ta10(), service: "TA10-{number}" })
    }

    write_file("six", json.encode(given))

    for (option, listed) in [("", 5), ("--ties 1", 1), ("--ties 6", 6), ("--ties 1000000000", 6)] {
      output = run_command("six shipment {option}").stdout
      expect output.count("by Tern Air TA10") == listed
      expect output.contains("More itineraries") == (listed < 6)
    }
  })
}

test "from the files to the printed report, the command agrees with the model" with scenarios {
  set_time_limit(120s)
  with_tool(() => {
    for seed in 0..100 {
      (drawn, shipment) = draw_world(seed)
      given = Timetable { ..drawn, currency: ["USD", "€", "Swiss francs"][seed % 3] }
      max_ties = [1, 2, 3, 1000][seed % 4]
      write_file("schedule", json.encode(given))
      write_file("shipment", json.encode(shipment))

      outcome = run_command("schedule shipment --ties {max_ties}")
      expect_report(outcome.stdout, given, shipment, max_ties)
      expect outcome.exit_code == if outcome.stdout.contains("\nChoice 1") { 0 } else { 1 }
      expect outcome.stderr == ""
    }
  })
}

test "a reader that goes away ends the tool with 141" with scenarios {
  with_tool(() => {
    process = start_command("schedule shipment")
    process.close_output()
    expect process.wait_for_exit(1m) == 141
  })
}
