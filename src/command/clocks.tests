// Times that are read on a terminal's clock, through its changes.
import json
import server/scenarios
import ./example {
  Example, choice_lines, example, example_output, last_pr3, lax, outline, printed, refused, ta22,
  totals, with_tool,
}

const spring = `{"at": "2027-03-14 02:00", "utc_offset": "-07:00"}`
const autumn = `{"at": "2027-11-07 02:00", "utc_offset": "-08:00"}`

fn with_changes_at_lax(first: Str = spring, second: Str = autumn) -> Example {
  example().setting("{lax}.clock_changes", "[{first}, {second}]")
}

fn with_last_truck_cutoff(cutoff: Str) -> Example {
  with_changes_at_lax().setting("{last_pr3}.cutoff", json.quote(cutoff))
}

fn ready_at_lax(ready: Str) -> Example {
  with_changes_at_lax().shipping("from", `"LAX"`).shipping("ready", json.quote(ready))
}

test "a cutoff that's missed after the clocks change isn't shown as made" with scenarios {
  with_tool(() => {
    output = with_last_truck_cutoff("2027-03-19 13:30").run().stdout
    (earlier, some(third)) =
      output.cut_text("Choice 3 of 3: ") else panic("there are three choices")
    expect earlier == example_output.cut_text("Choice 3").0
    expect third.starts_with(
      "902.35 USD, arrives 2027-03-21 22:00-05:00\n  SHA to LAX by Tern Air TA22"
    )
    expect third.contains("Transfer at LAX: 6h, with 17d 9h 30m to spare")
    expect third.contains("Cutoff             2027-03-19 13:30-07:00")
  })
}

test "after the clocks change, a cutoff can be made to the minute, or keep an offset of its own"
    with scenarios {
  with_tool(() => {
    for (cutoff, shown, spare) in [
      ("14:00", "14:00-07:00", "0m"),
      ("13:30-08:00", "13:30-08:00", "30m"),
    ] {
      expect with_last_truck_cutoff("2027-03-19 {cutoff}").run().stdout
        == example_output.replace("18:00-07:00", shown).replace("4h to spare", "{spare} to spare")
    }
  })
}

test "a ready time is printed with the offset that's then in force" with scenarios {
  with_tool(() => {
    for (ready, offset, exit_code) in [
      ("2027-03-14 01:59", "-08:00", 0),
      ("2027-03-14 03:00", "-07:00", 0),
      ("2027-11-07 00:59", "-07:00", 1),
      ("2027-11-07 02:00", "-08:00", 1),
      ("2027-11-07 01:30-08:00", "", 1),
    ] {
      outcome = ready_at_lax(ready).run()
      expect outcome.stdout.starts_with("LAX to CHI, ready {ready}{offset}\n")
      expect outcome.exit_code == exit_code
    }
  })
}

test "a ready time that the clock skips or shows twice is refused" with scenarios {
  with_tool(() => {
    for (ready, what) in [
      ("2027-03-14 02:00", "skipped"),
      ("2027-03-14 02:59", "skipped"),
      ("2027-11-07 01:00", "shown twice"),
      ("2027-11-07 01:59", "shown twice"),
    ] {
      expect ready_at_lax(ready).run() == refused(
        "shipment: \"ready\": is {what} when the clocks change, so give it an offset from UTC"
      )
    }
  })
}

test "changes of the clocks come a week apart or more, and are written without an offset"
    with scenarios {
  with_tool(() => {
    place = `schedule: "terminals[1].clock_changes[1].at"`
    too_soon = refused("{place}: must be at least seven days after the change before it")
    for (changed, outcome) in [
      (with_changes_at_lax(autumn, spring), too_soon),
      (with_changes_at_lax(spring, autumn.replace("11-07 02:00", "03-21 01:59")), too_soon),
      (
        with_changes_at_lax(spring, autumn.replace("02:00", "02:00-07:00")),
        refused("{place}: can't have an offset, since it's read on the clock before the change"),
      ),
      (with_changes_at_lax(spring, autumn.replace("11-07", "03-21")), printed(example_output)),
    ] {
      expect changed.run() == outcome
    }
  })
}

test "a time's own offset is used even if its terminal's clock never has it" with scenarios {
  with_tool(() => {
    output = example().setting("{ta22}.arrives", `"2027-03-01 21:00Z"`).run().stdout
    expect totals(output) == ["1,247.80", "954.20", "254.50"]
    expect choice_lines(output, 2).has("    Arrives            2027-03-01 21:00+00:00")
    expect outline(output, 2) == [
      "Choice 2 of 3: 954.20 USD, arrives 2027-03-04 06:00-06:00",
      "  SHA to LAX by Tern Air TA22: 752.35 USD",
      "  Transfer at LAX: 6h, with 7h to spare",
      "  LAX to CHI by Prairie Road PR1: 201.85 USD",
    ]
  })
}
