// These tests run the real main on a simulated machine.
import server/scenarios { CommandResult, run_command, start_command, write_file }
import ./model { draw_world, offset_of, terminal_named, unbeaten }
import ./model_report { expect_report }
import ./timetable { DepartureListing, Timetable }

const schedule_json: Str = embed "../examples/schedule.json"
const shipment_json: Str = embed "../examples/shipment.json"
const example_output: Str = embed "../examples/output.txt"

fn with_tool(scene: fn()) {
  files = [("schedule", schedule_json), ("shipment", shipment_json)]
  scenarios.run(main, autostart: false, files: files.map(x => (x.0, x.1.bytes)), scene)
}

// Runs the example with a part of its shipment changed.
fn run_changed(part: Str, changed: Str) -> CommandResult {
  write_file("changed", shipment_json.replace(part, changed))
  run_command("schedule changed")
}

fn headlines(output: Str) -> List<Str> { output.lines().filter(line => line.starts_with("Choice")) }

fn refused(message: Str) -> CommandResult {
  CommandResult { exit_code: 2, stderr: "itineraries: {message}\n" }
}

fn too_large(leg: Str, departs: Str) -> CommandResult {
  refused("a weight or a price is too large to work out for {leg}, departing {departs}")
}

test "the example has three choices, and one for batteries" with scenarios {
  with_tool(() => {
    general = run_command("schedule shipment")
    expect general.exit_code == 0 and general.stderr == ""
    expect headlines(general.stdout) == [
      "Choice 1 of 3: 1,247.80 USD, arrives 2027-03-02 00:30-06:00",
      "Choice 2 of 3: 954.20 USD, arrives 2027-03-04 22:00-06:00",
      "Choice 3 of 3: 254.50 USD, arrives 2027-03-21 22:00-05:00",
    ]

    batteries = run_changed("general", "lithium batteries")
    expect headlines(batteries.stdout)
      == ["Choice 1 of 1: 254.50 USD, arrives 2027-03-21 22:00-05:00"]
  })
}

test "it exits with 1 when nothing is workable" with scenarios {
  with_tool(() => {
    late = run_changed("03-01 15:00", "03-02 12:01")
    expect late.exit_code == 1 and late.stdout.ends_with("\nNo itinerary is workable.\n")
  })
}

test "bad input is refused, with its file and place" with scenarios {
  with_tool(() => {
    expect run_command("schedule x") == refused("x: no such file or folder")
    expect run_changed("120", "0") == refused(`changed: "weight_kg": must be above 0`)
    expect run_changed("CHI", "ORD")
      == refused(`changed: "to": "ORD" isn't one of the schedule's terminals`)

    write_file("dear", schedule_json.replace("6.8", "1000000"))
    write_file("heavy", shipment_json.replace("120", "100000000000"))
    expect run_command("dear heavy")
      == too_large("SHA to CHI by Tern Air TA10", "2027-03-02 01:00+08:00")

    write_file("broken", schedule_json.replace("2027-03-02 18:00", "2027-03-02 20:01"))
    expect run_command("broken shipment")
      == refused(`broken: "carriers[2].departures[1].cutoff": is after the departure`)
    expect run_command("schedule shipment --ties 0").exit_code == 2
    expect run_command("--help").stdout.contains("usage")
  })
}

test "a parcel that rounds to 0 kg is billed for one step, unless there's a minimum weight"
    with scenarios {
  with_tool(() => {
    write_file("shipment", shipment_json.replace("120", "0.2").replace("1.1", "0.001"))
    (one_step, freight) = ("one step of 1 kg", "1 kg × 6.8 = 6.80 USD")
    for (minimum, total, weight, price) in [
      ("", "6.80", one_step, freight),
      (`, "minimum_charge": 5`, "6.80", one_step, freight),
      (
        `, "minimum_charge": 10`,
        "10.00",
        one_step,
        "1 kg × 6.8 = 6.80 USD, raised to the minimum of 10.00 USD",
      ),
      (`, "minimum_kg": 0.5`, "3.40", "the minimum of 0.5 kg", "0.5 kg × 6.8 = 3.40 USD"),
    ] {
      rules = `"nearest", "step_kg": 1` + minimum
      write_file("schedule", schedule_json.replace(`"up", "step_kg": 0.5, "minimum_kg": 45`, rules))
      output = run_command("schedule shipment").stdout
      expect headlines(output) == ["Choice 1 of 1: {total} USD, arrives 2027-03-02 00:30-06:00"]
      expect output.contains("by Tern Air TA10: {total} USD")
      expect output.lines().last_items(2) == [
        "    Chargeable weight  0.2 kg actual, to the nearest 1 kg = 0 kg, raised to {weight}",
        "    Price              {price}",
      ]
    }
  })
}

test "the leg whose rate stops the search is named" with scenarios {
  with_tool(() => {
    var given = Timetable.from_json(schedule_json)
    given.carriers[2].departures[1].rate_per_kg = 999_999_999_999
    write_file("schedule", json.encode(given))
    expect run_changed("120", "100000")
      == too_large("LAX to CHI by Prairie Road PR3", "2027-03-02 20:00-08:00")
  })
}

test "the leg is named whichever figure is too large" with scenarios {
  with_tool(() => {
    // A second leg's volume weight, its rounded weight, and the total of two prices that each fit.
    for (schedule, part, changed) in [
      (schedule_json.replace("3000", "0.001"), "1.1", "1000000000"),
      (
        schedule_json
          .replace("3000", "0.001")
          .replace(`"step_kg": 1,`, `"step_kg": 5000000000000000,`),
        "1.1",
        "9000000",
      ),
      (
        schedule_json.replace("4.1", "500000000000").replace("0.55", "500000000000"),
        "120",
        "100000",
      ),
    ] {
      write_file("schedule", schedule)
      expect run_changed(part, changed)
        == too_large("LAX to CHI by Prairie Road PR3", "2027-03-02 20:00-08:00")
    }
  })
}

test "a placeholder rate is found on any leg of a drawn itinerary" with scenarios {
  set_time_limit(120s)
  with_tool(() => {
    var tried = 0
    for seed in 0..30 {
      (drawn, shipment) = draw_world(seed)
      trips = unbeaten(drawn, shipment)
      trip = trips.first() else continue
      write_file("shipment", json.encode(Shipment { ..shipment, weight_kg: 100_000 }))
      for at, carrier in drawn.carriers {
        for row, leg in carrier.departures {
          if not trip.services.has(leg.service) { continue }
          var given = copy drawn
          edit dear = given.carriers[at].departures[row]
          dear.rate_per_kg = 999_999_999_999
          for edit listed in dear.breaks { listed.rate_per_kg = 999_999_999_999 }
          write_file("schedule", json.encode(given))

          departs = leg.departs.at(offset_of(leg.departs, terminal_named(given, leg.from)))
          expect run_command("schedule shipment")
            == too_large("{leg.from} to {leg.to} by {carrier.name} {leg.service}", "{departs}")
          tried += 1
        }
      }
    }

    expect tried >= 20
  })
}

// Adds a field to the object in the schedule that has this name, code, service or rate.
fn adding(schedule: Str, after: Str, field: Str, value: Str) -> Text {
  expect schedule.count("{after},") == 1
  schedule.replace("{after},", "{after}, \"{field}\": {value},")
}

fn run_on(schedule: Str, shipment: Str = shipment_json) -> CommandResult {
  write_file("schedule", schedule)
  write_file("shipment", shipment)
  run_command("schedule shipment")
}

fn totals(output: Str) -> List<Text> { headlines(output).map(line => "{line.words().list()[4]}") }

fn choice_lines(output: Str, number: Int) -> List<Str> {
  output.split_text("\n\n").list()[number].lines()
}

const ta10_breaks = `[{"from_kg": 100, "rate_per_kg": 6}, {"from_kg": 300, "rate_per_kg": 3.5}, `
  + `{"from_kg": 500, "rate_per_kg": 3}]`

fn with_breaks(breaks: Str = ta10_breaks) -> Text {
  adding(schedule_json, `"TA10"`, "breaks", breaks)
}

test "a leg is billed at a heavier break if that's cheaper" with scenarios {
  with_tool(() => {
    output = run_on(with_breaks()).stdout
    expect totals(output) == ["1,050.00", "954.20", "254.50"]
    expect choice_lines(output, 1).last_items(3) == [
      "    Chargeable weight  183.333… kg by volume, up to the next 0.5 kg = 183.5 kg",
      "    Weight break       from 300 kg, billed at that weight to save 51.00 USD",
      "    Price              300 kg × 3.5 = 1,050.00 USD",
    ]

    dearer = run_on(with_breaks(`[{"from_kg": 100, "rate_per_kg": 7}]`)).stdout
    expect totals(dearer)[0] == "1,284.50"
    expect choice_lines(dearer, 1).has("    Weight break       from 100 kg")
  })
}

test "the working names the break on either side of each change" with scenarios {
  with_tool(() => {
    for (weight, used, price) in [
      ("80", "", "80 kg × 6.8 = 544.00"),
      ("99.5", "100 kg, billed at that weight to save 76.60 USD", "100 kg × 6 = 600.00"),
      ("99.6", "100 kg", "100 kg × 6 = 600.00"),
      ("175", "100 kg", "175 kg × 6 = 1,050.00"),
      ("175.5", "300 kg, billed at that weight to save 3.00 USD", "300 kg × 3.5 = 1,050.00"),
    ] {
      output =
        run_on(with_breaks(), shipment_json.replace("120", weight).replace("1.1", "0.1")).stdout
      lines = choice_lines(output, 1)
      break_line = if used == "" { "" } else { "    Weight break       from {used}\n" }
      expect lines[1].contains("TA10")
      expect lines[7..].join("\n") == "{break_line}    Price              {price} USD"
    }
  })
}

test "a break that saves nothing, or is too large, leaves the report as it was" with scenarios {
  with_tool(() => {
    for schedule in [
      with_breaks("[]"),
      with_breaks(`[{"from_kg": 100000000, "rate_per_kg": 999999999999}]`),
      adding(schedule_json, "0.4", "breaks", `[{"from_kg": 400, "rate_per_kg": 0.3}]`),
    ] {
      expect run_on(schedule) == CommandResult { exit_code: 0, stdout: example_output }
    }
  })
}

// The schedule is refused even for a shipment that's too late to use any of it.
fn expect_refused(schedule: Str, field: Str, reason: Str) {
  for shipment in ["{shipment_json}", shipment_json.replace("03-01", "04-01")] {
    expect run_on(schedule, shipment) == refused("schedule: \"{field}\": {reason}")
  }
}

test "a bad break is refused, and its field is named" with scenarios {
  with_tool(() => {
    for (from_kg, rate, field, reason) in [
      ("100", "5", "from_kg", "must be above that of the break before it"),
      ("99.999", "5", "from_kg", "must be above that of the break before it"),
      ("200.0001", "5", "from_kg", "must have at most 3 digits after the point"),
      ("200", "-5", "rate_per_kg", "can't be negative"),
      ("200", "5.0000001", "rate_per_kg", "must have at most 6 digits after the point"),
    ] {
      second = "\{\"from_kg\": {from_kg}, \"rate_per_kg\": {rate}}"
      schedule = with_breaks(`[{"from_kg": 100, "rate_per_kg": 6}, ` + "{second}]")
      expect_refused(schedule, "carriers[0].departures[0].breaks[1].{field}", reason)
    }

    expect_refused(
      with_breaks(`[{"from_kg": 0, "rate_per_kg": 6}]`),
      "carriers[0].departures[0].breaks[0].from_kg",
      "must be above 0",
    )
    expect_refused(with_breaks("null"), "carriers[0].departures[0].breaks", "is null")
  })
}

fn with_fuel(schedule: Str, per_kg: Str) -> Text {
  adding(schedule, `"Tern Air"`, "surcharges", `[{"name": "Fuel", "per_kg": ` + "{per_kg}}]")
}

const road_surcharges = `[{"name": "Fuel", "percent": 18.5}, {"name": "Documents", "flat": 25}, `
  + `{"name": "Special care", "flat": 60, "cargo": ["lithium batteries", "perishable"]}]`

fn with_road_surcharges(schedule: Str, surcharges: Str = road_surcharges) -> Text {
  adding(schedule, `"Prairie Road"`, "surcharges", surcharges)
}

test "surcharges count in choosing the weight to bill" with scenarios {
  with_tool(() => {
    output = run_on(with_fuel(with_breaks(), "0.45")).stdout
    expect totals(output) == ["1,183.58", "1,036.78", "254.50"]
    expect choice_lines(output, 1).last_items(3) == [
      "    Weight break       from 100 kg",
      "    Freight            183.5 kg × 6 = 1,101.00 USD",
      "    Surcharge          Fuel: 183.5 kg × 0.45 = 82.58 USD",
    ]

    cheaper = run_on(with_fuel(with_breaks(), "0.4")).stdout
    expect totals(cheaper)[0] == "1,170.00"
    expect choice_lines(cheaper, 1).last_items(3) == [
      "    Weight break       from 300 kg, billed at that weight to save 4.40 USD",
      "    Freight            300 kg × 3.5 = 1,050.00 USD",
      "    Surcharge          Fuel: 300 kg × 0.4 = 120.00 USD",
    ]
  })
}

test "each surcharge that applies is shown, after the minimum charge" with scenarios {
  with_tool(() => {
    output = run_on(with_road_surcharges(schedule_json)).stdout
    expect totals(output) == ["1,247.80", "1,016.54", "307.25"]
    expect choice_lines(output, 3).has("  LAX to CHI by Prairie Road PR3: 202.75 USD")
    expect choice_lines(output, 3).last_items(3) == [
      "    Freight            367 kg × 0.4 = 146.80 USD, raised to the minimum of 150.00 USD",
      "    Surcharge          Fuel: 18.5% of 150.00 USD = 27.75 USD",
      "    Surcharge          Documents: 25.00 USD",
    ]

    for unused in ["[]", `[{"name": "Cold", "flat": 9, "cargo": ["perishable"]}]`] {
      expect run_on(with_road_surcharges(schedule_json, unused)).stdout == example_output
    }
  })
}

test "a surcharge on kinds of cargo is charged once, and never lifts a refusal" with scenarios {
  with_tool(() => {
    schedule = adding(
      with_road_surcharges(schedule_json),
      `"Tern Air"`,
      "surcharges",
      `[{"name": "Batteries", "flat": 90, "cargo": ["lithium batteries"]}]`,
    )
    batteries = run_on(schedule, shipment_json.replace("general", "lithium batteries")).stdout
    expect batteries.contains("Not used: Tern Air refuses lithium batteries")
    expect totals(batteries) == ["367.25"]
    expect batteries.ends_with("\n    Surcharge          Special care: 60.00 USD\n")

    shipment = shipment_json.replace(`"general"`, `"lithium batteries", "perishable"`)
    both = run_on(schedule, shipment.replace("SHA", "LAX")).stdout
    expect totals(both) == ["324.19", "262.75"]
    for number in 1..=2 {
      expect choice_lines(both, number).count(line => line.contains("Special care")) == 1
    }
  })
}

test "a bad surcharge is refused, and its field is named" with scenarios {
  with_tool(() => {
    not_one = "must have exactly one of per_kg, percent and flat"
    for (fields, field, reason) in [
      ("", "", not_one),
      (`, "flat": 1, "percent": 1`, "", not_one),
      (`, "flat": 0, "per_kg": 0`, "", not_one),
      (`, "per_kg": 1, "percent": 1`, "", not_one),
      (`, "per_kg": 1, "percent": 1, "flat": 1`, "", not_one),
      (`, "percent": -1`, ".percent", "can't be negative"),
      (`, "per_kg": -1`, ".per_kg", "can't be negative"),
      (`, "flat": -1`, ".flat", "can't be negative"),
      (`, "percent": 0.0001`, ".percent", "must have at most 3 digits after the point"),
      (`, "per_kg": 0.0000001`, ".per_kg", "must have at most 6 digits after the point"),
      (`, "flat": 0.001`, ".flat", "must have at most 2 digits after the point"),
      (`, "flat": 1, "cargo": []`, ".cargo", "must name at least one kind"),
      (`, "flat": 1, "cargo": null`, ".cargo", "is null"),
      (
        `, "flat": 1, "cargo": ["Perishable"]`,
        ".cargo[0]",
        `"Perishable" isn't one of the schedule's cargo_kinds`,
      ),
    ] {
      schedule = with_road_surcharges(schedule_json, `[{"name": "Fuel"` + "{fields}}]")
      expect_refused(schedule, "carriers[2].surcharges[0]{field}", reason)
    }
  })
}

fn with_fee(schedule: Str, code: Str, handling: Str) -> Text {
  adding(schedule, "\"code\": \"{code}\"", "handling", handling)
}

fn with_fees(schedule: Str, lax_minimum: Str) -> Text {
  at_sha = with_fee(schedule, "SHA", `{"per_kg": 0.1}`)
  at_lax = with_fee(at_sha, "LAX", `{"per_kg": 0.15, "minimum_charge": ` + "{lax_minimum}}")
  with_fee(at_lax, "CHI", `{"per_kg": 0, "minimum_charge": 20}`)
}

test "handling is charged at the origin, at each transfer and at the destination" with scenarios {
  with_tool(() => {
    output = run_on(with_fees(schedule_json, "35")).stdout
    expect totals(output) == ["1,279.80", "1,021.20", "321.50"]

    (lines, before) = (choice_lines(output, 2), choice_lines(example_output, 2))
    expect lines.filter(line => not line.starts_with("    ")) == [
      "Choice 2 of 3: 1,021.20 USD, arrives 2027-03-04 22:00-06:00",
      "  Handling at SHA: 120 kg × 0.1 = 12.00 USD",
      "  SHA to LAX by Tern Air TA22: 752.35 USD",
      "  Transfer at LAX: 6h, with 15h to spare",
      "  Handling at LAX: 120 kg × 0.15 = 18.00 USD, raised to the minimum of 35.00 USD",
      "  LAX to CHI by Prairie Road PR3: 201.85 USD",
      "  Handling at CHI: 120 kg × 0 = 0.00 USD, raised to the minimum of 20.00 USD",
    ]
    expect lines[1..].filter(line => not line.starts_with("  Handling")) == before[1..]

    free = run_on(with_fee(schedule_json, "CHI", `{"per_kg": 0}`)).stdout
    expect free.count("\n  Handling at CHI: 120 kg × 0 = 0.00 USD\n") == 3
  })
}

test "itineraries are compared on the whole price" with scenarios {
  with_tool(() => {
    fee = `{"per_kg": 0, "minimum_charge": 293.59}`
    expect totals(run_on(with_fee(schedule_json, "LAX", fee)).stdout)
      == ["1,247.80", "1,247.79", "548.09"]
    expect totals(run_on(with_fee(schedule_json, "LAX", fee.replace(".59", ".6"))).stdout)
      == ["1,247.80", "548.10"]

    output = run_on(with_fees(with_road_surcharges(with_fuel(with_breaks(), "0.4")), "85")).stdout
    expect totals(output) == ["1,202.00", "424.25"]
    expect choice_lines(output, 1).has("  SHA to CHI by Tern Air TA10: 1,170.00 USD")
    expect choice_lines(output, 2)
        .filter(line => line.contains(" to LAX") or line.contains(" to CHI"))
      == [
        "  SHA to LAX by Blue Ocean BO7: 104.50 USD",
        "  LAX to CHI by Prairie Road PR3: 202.75 USD",
      ]
  })
}

test "bad handling is refused, and its field is named" with scenarios {
  with_tool(() => {
    for (handling, field, reason) in [
      (`{"minimum_charge": 35}`, ".per_kg", "is needed"),
      (`{"per_kg": -1}`, ".per_kg", "can't be negative"),
      (`{"per_kg": 0.0000001}`, ".per_kg", "must have at most 6 digits after the point"),
      (`{"per_kg": 1, "minimum_charge": -1}`, ".minimum_charge", "can't be negative"),
      (
        `{"per_kg": 1, "minimum_charge": 0.001}`,
        ".minimum_charge",
        "must have at most 2 digits after the point",
      ),
      ("null", "", "is null"),
    ] {
      expect_refused(
        with_fee(schedule_json, "LAX", handling),
        "terminals[1].handling{field}",
        reason,
      )
    }
  })
}

test "a fee that's too large, alone or in a total, names a leg at its terminal" with scenarios {
  with_tool(() => {
    shipment = shipment_json.replace("120", "100000")
    for handling in [
      `{"per_kg": 999999999999}`,
      `{"per_kg": 0, "minimum_charge": 92233720368547758.07}`,
    ] {
      for (code, leg, departs) in [
        ("SHA", "SHA to LAX by Tern Air TA22", "2027-03-02 01:30+08:00"),
        ("LAX", "SHA to LAX by Tern Air TA22", "2027-03-02 01:30+08:00"),
        ("CHI", "SHA to CHI by Tern Air TA10", "2027-03-02 01:00+08:00"),
      ] {
        schedule = with_fee(schedule_json, code, handling)
        expect run_on(schedule, shipment) == too_large(leg, departs)
        expect run_on(schedule, shipment.replace("03-01", "04-01")).exit_code == 1
      }

      // Cargo from LAX never comes to SHA.
      expect run_on(
        with_fee(schedule_json, "SHA", handling),
        shipment.replace("SHA", "LAX"),
      ).exit_code == 0
    }
  })
}

fn ta10() -> DepartureListing { Timetable.from_json(schedule_json).carriers[0].departures[0] }

test "five ties are listed, unless --ties says otherwise" with scenarios {
  with_tool(() => {
    var given = Timetable.from_json(schedule_json)
    for number in 0..5 {
      given.carriers[0].departures.push(DepartureListing { ..ta10(), service: "TA10-{number}" })
    }

    write_file("six", json.encode(given))

    for (option, listed) in [("", 5), ("--ties 1", 1), ("--ties 6", 6), ("--ties 1000000000", 6)] {
      output = run_command("six shipment {option}").stdout
      expect output.count("by Tern Air TA10") == listed
      expect output.contains("More itineraries") == (listed < 6)
    }
  })
}

test "from the files to the printed report, the command agrees with the model" with scenarios {
  set_time_limit(120s)
  with_tool(() => {
    for seed in 0..100 {
      (drawn, shipment) = draw_world(seed)
      given = Timetable { ..drawn, currency: ["USD", "€", "Swiss francs"][seed % 3] }
      max_ties = [1, 2, 3, 1000][seed % 4]
      write_file("schedule", json.encode(given))
      write_file("shipment", json.encode(shipment))

      outcome = run_command("schedule shipment --ties {max_ties}")
      expect_report(outcome.stdout, given, shipment, max_ties)
      expect outcome.exit_code == if outcome.stdout.contains("\nChoice 1") { 0 } else { 1 }
      expect outcome.stderr == ""
    }
  })
}

test "a reader that goes away ends the tool with 141" with scenarios {
  with_tool(() => {
    process = start_command("schedule shipment")
    process.close_output()
    expect process.wait_for_exit(1m) == 141
  })
}
