// Tests the command as a whole: its options, its exit codes and its agreement with the model.
// Its tests of each subject, such as prices or clocks, are in command/.
import server/scenarios { run_command, start_command, write_file }
import ./command/example {
  example, first_pr3, headlines, refused, ta10, tern_air, too_large, with_tool,
}
import ./model { draw_world }
import ./model_report { expect_report }
import ./timetable { Timetable }

test "the example has three choices, and one for batteries" with scenarios {
  with_tool(() => {
    general = run_command("schedule shipment")
    expect general.exit_code == 0 and general.stderr == ""
    expect headlines(general.stdout) == [
      "Choice 1 of 3: 1,247.80 USD, arrives 2027-03-02 00:30-06:00",
      "Choice 2 of 3: 954.20 USD, arrives 2027-03-04 22:00-06:00",
      "Choice 3 of 3: 254.50 USD, arrives 2027-03-21 22:00-05:00",
    ]

    batteries = example().shipping("cargo", `["lithium batteries"]`).run()
    expect headlines(batteries.stdout)
      == ["Choice 1 of 1: 254.50 USD, arrives 2027-03-21 22:00-05:00"]
  })
}

test "the command exits with 1 when nothing is workable" with scenarios {
  with_tool(() => {
    late = example().shipping("ready", `"2027-03-02 12:01"`).run()
    expect late.exit_code == 1 and late.stdout.ends_with("\nNo itinerary is workable.\n")
  })
}

test "bad input is refused, with its file and place" with scenarios {
  with_tool(() => {
    expect run_command("schedule x") == refused("x: no such file or folder")

    write_file("changed", example().shipping("weight_kg", "0").shipment.json())
    expect run_command("schedule changed") == refused(`changed: "weight_kg": must be above 0`)

    write_file("changed", example().shipping("to", `"ORD"`).shipment.json())
    expect run_command("schedule changed")
      == refused(`changed: "to": "ORD" isn't one of the schedule's terminals`)

    dear = example().setting("{ta10}.rate_per_kg", "1000000")
    expect dear.shipping("weight_kg", "100000000000").run()
      == too_large("SHA to CHI by Tern Air TA10", "2027-03-02 01:00+08:00")

    broken = example().setting("{first_pr3}.cutoff", `"2027-03-02 20:01"`)
    write_file("broken", broken.schedule.json())
    expect run_command("broken shipment")
      == refused(`broken: "carriers[2].departures[1].cutoff": is after the departure`)
    expect example().run("--ties 0").exit_code == 2
    expect run_command("--help").stdout.contains("usage")
  })
}

test "five ties are listed, unless --ties says otherwise" with scenarios {
  with_tool(() => {
    var six_tied = example()
    for number in 0..5 {
      six_tied = six_tied.copying(ta10, to: "{tern_air}.departures")
        .setting("{tern_air}.departures[{2 + number}].service", json.quote("TA10-{number}"))
    }

    for (option, listed) in [("", 5), ("--ties 1", 1), ("--ties 6", 6), ("--ties 1000000000", 6)] {
      output = six_tied.run(option).stdout
      expect output.count("by Tern Air TA10") == listed
      expect output.contains("More itineraries") == (listed < 6)
    }
  })
}

test "from the files to the printed report, the command agrees with the model" with scenarios {
  set_time_limit(120s)
  with_tool(() => {
    for seed in 0..100 {
      (drawn, shipment) = draw_world(seed)
      given = Timetable { ..drawn, currency: ["USD", "€", "Swiss francs"][seed % 3] }
      max_ties = [1, 2, 3, 1000][seed % 4]
      write_file("schedule", json.encode(given))
      write_file("shipment", json.encode(shipment))

      outcome = run_command("schedule shipment --ties {max_ties}")
      expect_report(outcome.stdout, given, shipment, max_ties)
      expect outcome.exit_code == if outcome.stdout.contains("\nChoice 1") { 0 } else { 1 }
      expect outcome.stderr == ""
    }
  })
}

test "a reader that goes away ends the tool with 141" with scenarios {
  with_tool(() => {
    process = start_command("schedule shipment")
    process.close_output()
    expect process.wait_for_exit(1m) == 141
  })
}
