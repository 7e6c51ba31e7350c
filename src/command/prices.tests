// Minimums, weight breaks, surcharges and handling.
import server/scenarios
import ./example {
  Example, chi, choice_lines, example, example_output, headlines, last_pr3, lax, outline,
  prairie_road, printed, sha, ta10, tern_air, totals, with_tool,
}

const ta10_breaks = `[{"from_kg": 100, "rate_per_kg": 6}, {"from_kg": 300, "rate_per_kg": 3.5}, `
  + `{"from_kg": 500, "rate_per_kg": 3}]`

fn with_ta10_breaks(breaks: Str = ta10_breaks) -> Example {
  example().setting("{ta10}.breaks", breaks)
}

fn Example.with_air_fuel(take self, per_kg: Str) -> Example {
  @setting("{tern_air}.surcharges", `[{"name": "Fuel", "per_kg": ` + "{per_kg}}]")
}

const road_surcharges = `[{"name": "Fuel", "percent": 18.5}, {"name": "Documents", "flat": 25}, `
  + `{"name": "Special care", "flat": 60, "cargo": ["lithium batteries", "perishable"]}]`

fn Example.with_road_surcharges(take self, surcharges: Str = road_surcharges) -> Example {
  @setting("{prairie_road}.surcharges", surcharges)
}

fn Example.with_fees(take self, lax_minimum: Str) -> Example {
  @setting("{sha}.handling", `{"per_kg": 0.1}`)
    .setting("{lax}.handling", `{"per_kg": 0.15, "minimum_charge": ` + "{lax_minimum}}")
    .setting("{chi}.handling", `{"per_kg": 0, "minimum_charge": 20}`)
}

test "a parcel that rounds to 0 kg is billed for one step, unless there's a minimum weight"
    with scenarios {
  with_tool(() => {
    parcel = example().shipping("weight_kg", "0.2").shipping("volume_m3", "0.001")
    (one_step, freight) = ("one step of 1 kg", "1 kg × 6.8 = 6.80 USD")
    for (minimum, total, weight, price) in [
      ("", "6.80", one_step, freight),
      (`, "minimum_charge": 5`, "6.80", one_step, freight),
      (
        `, "minimum_charge": 10`,
        "10.00",
        one_step,
        "1 kg × 6.8 = 6.80 USD, raised to the minimum of 10.00 USD",
      ),
      (`, "minimum_kg": 0.5`, "3.40", "the minimum of 0.5 kg", "0.5 kg × 6.8 = 3.40 USD"),
    ] {
      tariff = `{"divisor": 6000, "rounding": "nearest", "step_kg": 1` + "{minimum}}"
      output = parcel.setting("{tern_air}.tariff", tariff).run().stdout
      expect headlines(output) == ["Choice 1 of 1: {total} USD, arrives 2027-03-02 00:30-06:00"]
      expect output.contains("by Tern Air TA10: {total} USD")
      expect output.lines().last_items(2) == [
        "    Chargeable weight  0.2 kg actual, to the nearest 1 kg = 0 kg, raised to {weight}",
        "    Price              {price}",
      ]
    }
  })
}

test "a leg is billed at a heavier break if that's cheaper" with scenarios {
  with_tool(() => {
    output = with_ta10_breaks().run().stdout
    expect totals(output) == ["1,050.00", "954.20", "254.50"]
    expect choice_lines(output, 1).last_items(3) == [
      "    Chargeable weight  183.333… kg by volume, up to the next 0.5 kg = 183.5 kg",
      "    Weight break       from 300 kg, billed at that weight to save 51.00 USD",
      "    Price              300 kg × 3.5 = 1,050.00 USD",
    ]

    dearer = with_ta10_breaks(`[{"from_kg": 100, "rate_per_kg": 7}]`).run().stdout
    expect totals(dearer)[0] == "1,284.50"
    expect choice_lines(dearer, 1).has("    Weight break       from 100 kg")
  })
}

test "the working names the break on either side of each change" with scenarios {
  with_tool(() => {
    for (weight, used, price) in [
      ("80", "", "80 kg × 6.8 = 544.00"),
      ("99.5", "100 kg, billed at that weight to save 76.60 USD", "100 kg × 6 = 600.00"),
      ("99.6", "100 kg", "100 kg × 6 = 600.00"),
      ("175", "100 kg", "175 kg × 6 = 1,050.00"),
      ("175.5", "300 kg, billed at that weight to save 3.00 USD", "300 kg × 3.5 = 1,050.00"),
    ] {
      dense = with_ta10_breaks().shipping("weight_kg", weight).shipping("volume_m3", "0.1")
      lines = choice_lines(dense.run().stdout, 1)
      break_line = if used == "" { "" } else { "    Weight break       from {used}\n" }
      expect lines[1].contains("TA10")
      expect lines[7..].join("\n") == "{break_line}    Price              {price} USD"
    }
  })
}

test "a break that saves nothing, or is too large, leaves the report as it was" with scenarios {
  with_tool(() => {
    for changed in [
      with_ta10_breaks("[]"),
      with_ta10_breaks(`[{"from_kg": 100000000, "rate_per_kg": 999999999999}]`),
      example().setting("{last_pr3}.breaks", `[{"from_kg": 400, "rate_per_kg": 0.3}]`),
    ] {
      expect changed.run() == printed(example_output)
    }
  })
}

test "a break at a rate of 0 makes a leg free, however heavy the break is" with scenarios {
  with_tool(() => {
    output = with_ta10_breaks(`[{"from_kg": 30000, "rate_per_kg": 0}]`).run().stdout
    expect outline(output, 1) == [
      "Choice 1 of 1: 0.00 USD, arrives 2027-03-02 00:30-06:00",
      "  SHA to CHI by Tern Air TA10: 0.00 USD",
    ]
    expect choice_lines(output, 1)
      .has("    Weight break       from 30,000 kg, billed at that weight to save 1,247.80 USD")
  })
}

test "a bad break is refused, and its field is named" with scenarios {
  with_tool(() => {
    for (from_kg, rate, field, reason) in [
      ("100", "5", "from_kg", "must be above that of the break before it"),
      ("99.999", "5", "from_kg", "must be above that of the break before it"),
      ("200.0001", "5", "from_kg", "must have at most 3 digits after the point"),
      ("200", "-5", "rate_per_kg", "can't be negative"),
      ("200", "5.0000001", "rate_per_kg", "must have at most 6 digits after the point"),
    ] {
      second = "\{\"from_kg\": {from_kg}, \"rate_per_kg\": {rate}}"
      changed = with_ta10_breaks(`[{"from_kg": 100, "rate_per_kg": 6}, ` + "{second}]")
      changed.expect_refused("{ta10}.breaks[1].{field}", reason)
    }

    with_ta10_breaks(`[{"from_kg": 0, "rate_per_kg": 6}]`)
      .expect_refused("{ta10}.breaks[0].from_kg", "must be above 0")
    with_ta10_breaks("null").expect_refused("{ta10}.breaks", "is null")
  })
}

test "surcharges count in choosing the weight to bill" with scenarios {
  with_tool(() => {
    output = with_ta10_breaks().with_air_fuel("0.45").run().stdout
    expect totals(output) == ["1,183.58", "1,036.78", "254.50"]
    expect choice_lines(output, 1).last_items(3) == [
      "    Weight break       from 100 kg",
      "    Freight            183.5 kg × 6 = 1,101.00 USD",
      "    Surcharge          Fuel: 183.5 kg × 0.45 = 82.58 USD",
    ]

    cheaper = with_ta10_breaks().with_air_fuel("0.4").run().stdout
    expect totals(cheaper)[0] == "1,170.00"
    expect choice_lines(cheaper, 1).last_items(3) == [
      "    Weight break       from 300 kg, billed at that weight to save 4.40 USD",
      "    Freight            300 kg × 3.5 = 1,050.00 USD",
      "    Surcharge          Fuel: 300 kg × 0.4 = 120.00 USD",
    ]
  })
}

test "each surcharge that applies is shown, after the minimum charge" with scenarios {
  with_tool(() => {
    output = example().with_road_surcharges().run().stdout
    expect totals(output) == ["1,247.80", "1,016.54", "307.25"]
    expect choice_lines(output, 3).has("  LAX to CHI by Prairie Road PR3: 202.75 USD")
    expect choice_lines(output, 3).last_items(3) == [
      "    Freight            367 kg × 0.4 = 146.80 USD, raised to the minimum of 150.00 USD",
      "    Surcharge          Fuel: 18.5% of 150.00 USD = 27.75 USD",
      "    Surcharge          Documents: 25.00 USD",
    ]

    for unused in ["[]", `[{"name": "Cold", "flat": 9, "cargo": ["perishable"]}]`] {
      expect example().with_road_surcharges(unused).run().stdout == example_output
    }
  })
}

test "a surcharge on kinds of cargo is charged once, and never lifts a refusal" with scenarios {
  with_tool(() => {
    on_batteries = `[{"name": "Batteries", "flat": 90, "cargo": ["lithium batteries"]}]`
    changed = example().with_road_surcharges().setting("{tern_air}.surcharges", on_batteries)
    batteries = changed.shipping("cargo", `["lithium batteries"]`).run().stdout
    expect batteries.contains("Not used: Tern Air refuses lithium batteries")
    expect totals(batteries) == ["367.25"]
    expect batteries.ends_with("\n    Surcharge          Special care: 60.00 USD\n")

    from_lax = changed.shipping("from", `"LAX"`)
    both = from_lax.shipping("cargo", `["lithium batteries", "perishable"]`).run().stdout
    expect totals(both) == ["324.19", "262.75"]
    for number in 1..=2 {
      expect choice_lines(both, number).count(line => line.contains("Special care")) == 1
    }
  })
}

test "a surcharge that's listed twice is charged twice, and shown twice" with scenarios {
  with_tool(() => {
    documents = `{"name": "Documents", "flat": 25}`
    output = example().with_road_surcharges("[{documents}, {documents}]").run().stdout
    expect totals(output) == ["1,247.80", "1,004.20", "304.50"]

    shown = "    Surcharge          Documents: 25.00 USD"
    for number in 2..=3 {
      expect choice_lines(output, number).count(line => line == shown) == 2
    }
  })
}

test "a bad surcharge is refused, and its field is named" with scenarios {
  with_tool(() => {
    not_one = "must have exactly one of per_kg, percent and flat"
    for (fields, field, reason) in [
      ("", "", not_one),
      (`, "flat": 1, "percent": 1`, "", not_one),
      (`, "flat": 0, "per_kg": 0`, "", not_one),
      (`, "per_kg": 1, "percent": 1`, "", not_one),
      (`, "per_kg": 1, "percent": 1, "flat": 1`, "", not_one),
      (`, "percent": -1`, ".percent", "can't be negative"),
      (`, "per_kg": -1`, ".per_kg", "can't be negative"),
      (`, "flat": -1`, ".flat", "can't be negative"),
      (`, "percent": 0.0001`, ".percent", "must have at most 3 digits after the point"),
      (`, "per_kg": 0.0000001`, ".per_kg", "must have at most 6 digits after the point"),
      (`, "flat": 0.001`, ".flat", "must have at most 2 digits after the point"),
      (`, "flat": 1, "cargo": []`, ".cargo", "must name at least one kind"),
      (`, "flat": 1, "cargo": null`, ".cargo", "is null"),
      (
        `, "flat": 1, "cargo": ["Perishable"]`,
        ".cargo[0]",
        `"Perishable" isn't one of the schedule's cargo_kinds`,
      ),
    ] {
      changed = example().with_road_surcharges(`[{"name": "Fuel"` + "{fields}}]")
      changed.expect_refused("{prairie_road}.surcharges[0]{field}", reason)
    }
  })
}

test "handling is charged at the origin, at each transfer and at the destination" with scenarios {
  with_tool(() => {
    output = example().with_fees(lax_minimum: "35").run().stdout
    expect totals(output) == ["1,279.80", "1,021.20", "321.50"]
    expect outline(output, 2) == [
      "Choice 2 of 3: 1,021.20 USD, arrives 2027-03-04 22:00-06:00",
      "  Handling at SHA: 120 kg × 0.1 = 12.00 USD",
      "  SHA to LAX by Tern Air TA22: 752.35 USD",
      "  Transfer at LAX: 6h, with 15h to spare",
      "  Handling at LAX: 120 kg × 0.15 = 18.00 USD, raised to the minimum of 35.00 USD",
      "  LAX to CHI by Prairie Road PR3: 201.85 USD",
      "  Handling at CHI: 120 kg × 0 = 0.00 USD, raised to the minimum of 20.00 USD",
    ]

    (lines, before) = (choice_lines(output, 2), choice_lines(example_output, 2))
    expect lines[1..].filter(line => not line.starts_with("  Handling")) == before[1..]

    free = example().setting("{chi}.handling", `{"per_kg": 0}`).run().stdout
    expect free.count("\n  Handling at CHI: 120 kg × 0 = 0.00 USD\n") == 3
  })
}

test "itineraries are compared on the whole price" with scenarios {
  with_tool(() => {
    fee = `{"per_kg": 0, "minimum_charge": 293.59}`
    expect totals(example().setting("{lax}.handling", fee).run().stdout)
      == ["1,247.80", "1,247.79", "548.09"]
    expect totals(example().setting("{lax}.handling", fee.replace(".59", ".6")).run().stdout)
      == ["1,247.80", "548.10"]

    surcharged = with_ta10_breaks().with_air_fuel("0.4").with_road_surcharges()
    output = surcharged.with_fees(lax_minimum: "85").run().stdout
    expect totals(output) == ["1,202.00", "424.25"]
    expect choice_lines(output, 1).has("  SHA to CHI by Tern Air TA10: 1,170.00 USD")
    expect choice_lines(output, 2)
        .filter(line => line.contains(" to LAX") or line.contains(" to CHI"))
      == [
        "  SHA to LAX by Blue Ocean BO7: 104.50 USD",
        "  LAX to CHI by Prairie Road PR3: 202.75 USD",
      ]
  })
}

test "bad handling is refused, and its field is named" with scenarios {
  with_tool(() => {
    for (handling, field, reason) in [
      (`{"minimum_charge": 35}`, ".per_kg", "is needed"),
      (`{"per_kg": -1}`, ".per_kg", "can't be negative"),
      (`{"per_kg": 0.0000001}`, ".per_kg", "must have at most 6 digits after the point"),
      (`{"per_kg": 1, "minimum_charge": -1}`, ".minimum_charge", "can't be negative"),
      (
        `{"per_kg": 1, "minimum_charge": 0.001}`,
        ".minimum_charge",
        "must have at most 2 digits after the point",
      ),
      ("null", "", "is null"),
    ] {
      changed = example().setting("{lax}.handling", handling)
      changed.expect_refused("{lax}.handling{field}", reason)
    }
  })
}
