// A figure that doesn't fit in 64 bits refuses the search, and the error names a leg.
import json
import server/scenarios { run_command, write_file }
import ../model { draw_world, offset_of, terminal_named, unbeaten }
import ../query { Shipment }
import ./example {
  Example, chi, example, first_pr3, lax, pr1, prairie_road, sha, ta10, ta22, tern_air, too_large,
  totals, with_tool,
}

fn heavy() -> Example { example().shipping("weight_kg", "100000") }

test "the leg whose rate stops the search is named" with scenarios {
  with_tool(() => {
    expect heavy().setting("{first_pr3}.rate_per_kg", "999999999999").run()
      == too_large("LAX to CHI by Prairie Road PR3", "2027-03-02 20:00-08:00")
  })
}

test "a leg is named whichever of its figures is too large" with scenarios {
  with_tool(() => {
    tiny_divisor = example().setting("{prairie_road}.tariff.divisor", "0.001")

    // A second leg's volume weight, its rounded weight, and the total of two prices that each fit.
    for changed in [
      tiny_divisor.shipping("volume_m3", "1000000000"),
      tiny_divisor.setting("{prairie_road}.tariff.step_kg", "5000000000000000")
        .shipping("volume_m3", "9000000"),
      heavy()
        .setting("{ta22}.rate_per_kg", "500000000000")
        .setting("{pr1}.rate_per_kg", "500000000000")
        .setting("{first_pr3}.rate_per_kg", "500000000000"),
    ] {
      expect changed.run() == too_large("LAX to CHI by Prairie Road PR3", "2027-03-02 20:00-08:00")
    }
  })
}

test "a placeholder rate is found on any leg of a drawn itinerary" with scenarios {
  set_time_limit(120s)
  with_tool(() => {
    var tried = 0
    for seed in 0..30 {
      (drawn, shipment) = draw_world(seed)
      trips = unbeaten(drawn, shipment)
      trip = trips.first() else continue
      write_file("shipment", json.encode(Shipment { ..shipment, weight_kg: 100_000 }))
      for at, carrier in drawn.carriers {
        for row, leg in carrier.departures {
          if not trip.services.has(leg.service) { continue }
          var given = copy drawn
          edit dear = given.carriers[at].departures[row]
          dear.rate_per_kg = 999_999_999_999
          for edit listed in dear.breaks { listed.rate_per_kg = 999_999_999_999 }
          write_file("schedule", json.encode(given))

          departs = leg.departs.at(offset_of(leg.departs, terminal_named(given, leg.from)))
          expect run_command("schedule shipment")
            == too_large("{leg.from} to {leg.to} by {carrier.name} {leg.service}", "{departs}")
          tried += 1
        }
      }
    }

    expect tried >= 20
  })
}

test "a fee that's too large, alone or in a total, names a leg at its terminal" with scenarios {
  with_tool(() => {
    for handling in [
      `{"per_kg": 999999999999}`,
      `{"per_kg": 0, "minimum_charge": 92233720368547758.07}`,
    ] {
      for (terminal, leg, departs) in [
        (sha, "SHA to LAX by Tern Air TA22", "2027-03-02 01:30+08:00"),
        (lax, "SHA to LAX by Tern Air TA22", "2027-03-02 01:30+08:00"),
        (chi, "SHA to CHI by Tern Air TA10", "2027-03-02 01:00+08:00"),
      ] {
        changed = heavy().setting("{terminal}.handling", handling)
        expect changed.run() == too_large(leg, departs)
        expect changed.too_late().run().exit_code == 1
      }

      // Cargo from LAX never comes to SHA.
      from_lax = heavy().shipping("from", `"LAX"`)
      expect from_lax.setting("{sha}.handling", handling).run().exit_code == 0
    }
  })
}

test "too large a fee at a dead end refuses the search, if the cargo can get there" with scenarios {
  with_tool(() => {
    anc = `{"code": "ANC", "utc_offset": "-09:00", "transfer_minutes": 60, `
      + `"handling": {"per_kg": 999999999999}}`
    dead_end = heavy()
      .adding("terminals", anc)
      .copying(ta10, to: "{tern_air}.departures")
      .setting("{tern_air}.departures[2].service", `"TA40"`)
      .setting("{tern_air}.departures[2].to", `"ANC"`)
    expect dead_end.run() == too_large("SHA to ANC by Tern Air TA40", "2027-03-02 01:00+08:00")

    missed = dead_end.shipping("ready", `"2027-03-01 21:01"`).run()
    expect totals(missed.stdout) == ["465,000.00", "49,500.00"]
  })
}
