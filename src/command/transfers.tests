// The shorter transfer time between two legs of one carrier.
import server/scenarios
import ./example {
  Example, chi, choice_lines, example, example_output, lax, outline, prairie_road, printed, sha,
  tern_air, totals, with_tool,
}

fn Example.with_short_time(take self, terminal: Str, minutes: Str) -> Example {
  @setting("{terminal}.same_carrier_minutes", minutes)
}

// Its cutoff is two hours after TA22 reaches LAX, where the full transfer time is six.
const ta31 = `{"service": "TA31", "from": "LAX", "to": "CHI", "rate_per_kg": 1.5, `
  + `"cutoff": "2027-03-01 23:00", "departs": "2027-03-02 00:30", "arrives": "2027-03-02 06:30"}`

fn with_ta31(carrier: Str = tern_air) -> Example { example().adding("{carrier}.departures", ta31) }

// Ships to DTW, which only Prairie Road reaches, from CHI.
fn to_dtw(minutes_at_chi: Str) -> Example {
  pr9 = `{"service": "PR9", "from": "CHI", "to": "DTW", "rate_per_kg": 0.5, `
    + `"cutoff": "2027-03-04 22:30", "departs": "2027-03-04 23:00", "arrives": "2027-03-05 06:00"}`
  example()
    .adding("terminals", `{"code": "DTW", "utc_offset": "-05:00", "transfer_minutes": 120}`)
    .adding("{prairie_road}.departures", pr9)
    .with_short_time(lax, "120")
    .with_short_time(chi, minutes_at_chi)
    .shipping("to", `"DTW"`)
}

test "a same-carrier time is a whole number from 0 up to the transfer time" with scenarios {
  with_tool(() => {
    for minutes in ["0", "360"] {
      expect example().with_short_time(lax, minutes).run() == printed(example_output)
    }

    for (minutes, reason) in [
      ("361", "can't be above the terminal's transfer_minutes"),
      ("-1", "can't be negative"),
      ("90.5", "must be a whole number"),
      (`"90"`, "must be a whole number"),
      ("null", "is null"),
    ] {
      example().with_short_time(lax, minutes).expect_refused("{lax}.same_carrier_minutes", reason)
    }
  })
}

test "a same-carrier transfer is marked, even if the full time would have done" with scenarios {
  with_tool(() => {
    later = example().adding(
      "{tern_air}.departures",
      ta31.replace("06:30", "12:30").replace("00:30", "06:30").replace("01 23:00", "02 05:00"),
    )
    for (changed, transfer) in [
      (later, "LAX: 6h, with 2h to spare"),
      (later.with_short_time(lax, "120"), "LAX (same carrier): 2h, with 6h to spare"),
      (later.with_short_time(lax, "360"), "LAX (same carrier): 6h, with 2h to spare"),
    ] {
      expect outline(changed.run().stdout, 2) == [
        "Choice 2 of 4: 1,027.60 USD, arrives 2027-03-02 12:30-06:00",
        "  SHA to LAX by Tern Air TA22: 752.35 USD",
        "  Transfer at {transfer}",
        "  LAX to CHI by Tern Air TA31: 275.25 USD",
      ]
    }
  })
}

test "the shorter transfer time makes a connection, even with no time to spare" with scenarios {
  with_tool(() => {
    for (minutes, transfer) in [("120", "2h, with 0m"), ("0", "0m, with 2h")] {
      output = with_ta31().with_short_time(lax, minutes).run().stdout
      expect totals(output) == ["1,247.80", "1,027.60", "954.20", "254.50"]
      expect outline(output, 2) == [
        "Choice 2 of 4: 1,027.60 USD, arrives 2027-03-02 06:30-06:00",
        "  SHA to LAX by Tern Air TA22: 752.35 USD",
        "  Transfer at LAX (same carrier): {transfer} to spare",
        "  LAX to CHI by Tern Air TA31: 275.25 USD",
      ]
      expect choice_lines(output, 3)[1..] == choice_lines(example_output, 2)[1..]
    }
  })
}

test "a same-carrier time is no help if missed, between two carriers, or at another terminal"
    with scenarios {
  with_tool(() => {
    for changed in [
      with_ta31().with_short_time(lax, "121"),
      with_ta31(prairie_road).with_short_time(lax, "0"),
      with_ta31().with_short_time(sha, "0").with_short_time(chi, "0"),
    ] {
      expect changed.schedule.json().contains("TA31")
      expect changed.run() == printed(example_output)
    }
  })
}

test "handling is still charged at a same-carrier transfer" with scenarios {
  with_tool(() => {
    fee = `{"per_kg": 0.15, "minimum_charge": 35}`
    output = with_ta31().with_short_time(lax, "120").setting("{lax}.handling", fee).run().stdout
    expect totals(output) == ["1,247.80", "1,062.60", "989.20", "289.50"]
    expect outline(output, 2)[2..4] == [
      "  Transfer at LAX (same carrier): 2h, with 0m to spare",
      "  Handling at LAX: 120 kg × 0.15 = 18.00 USD, raised to the minimum of 35.00 USD",
    ]
  })
}

test "each transfer of an itinerary has its own time" with scenarios {
  with_tool(() => {
    expect outline(to_dtw(minutes_at_chi: "30").run().stdout, 1) == [
      "Choice 1 of 1: 1,137.70 USD, arrives 2027-03-05 06:00-05:00",
      "  SHA to LAX by Tern Air TA22: 752.35 USD",
      "  Transfer at LAX: 6h, with 15h to spare",
      "  LAX to CHI by Prairie Road PR3: 201.85 USD",
      "  Transfer at CHI (same carrier): 30m, with 0m to spare",
      "  CHI to DTW by Prairie Road PR9: 183.50 USD",
    ]
    expect outline(to_dtw(minutes_at_chi: "31").run().stdout, 1) == [
      "Choice 1 of 1: 1,431.30 USD, arrives 2027-03-05 06:00-05:00",
      "  SHA to CHI by Tern Air TA10: 1,247.80 USD",
      "  Transfer at CHI: 3h, with 2d 19h to spare",
      "  CHI to DTW by Prairie Road PR9: 183.50 USD",
    ]
  })
}
