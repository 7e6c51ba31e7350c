// Names that have a second spelling, and departures that are listed twice.
import json
import server/scenarios { CommandResult }
import ./example {
  Example, example, example_output, first_pr3, last_pr3, lax, pr1, prairie_road, printed, refused,
  ta10, tern_air, totals, with_tool,
}

fn look_alike(name: Str, earlier: Str) -> Text {
  "\"{name}\" differs from \"{earlier}\" only in case or spacing"
}

fn refused_kind(position: Int, kind: Str, earlier: Str) -> CommandResult {
  refused("schedule: \"cargo_kinds[{position}]\": {look_alike(kind, earlier)}")
}

// Declares more kinds of cargo, after the example's three.
fn declaring(kinds: [Str]) -> Example {
  var changed = example()
  for kind in kinds { changed = changed.adding("cargo_kinds", json.quote(kind)) }
  changed
}

// Declares both kinds, has Tern Air refuse the first, and ships the second.
fn refusing_and_shipping(kind: Str, shipped: Str) -> Example {
  declaring([kind, shipped])
    .adding("{tern_air}.refuses", json.quote(kind))
    .shipping("cargo[0]", json.quote(shipped))
}

// Moves TA10 to a fourth carrier, which refuses nothing.
fn with_ta10_under(name: Str) -> Example {
  example()
    .copying(tern_air, to: "carriers")
    .setting("carriers[3].name", json.quote(name))
    .setting("carriers[3].refuses", "[]")
    .removing("carriers[3].departures[1]")
    .removing(ta10)
}

// Lists a copy of LAX under this code, and says which terminal the trucks leave.
fn with_second_lax(code: Str, trucks_from: Str) -> Example {
  var changed =
    example().copying(lax, to: "terminals").setting("terminals[3].code", json.quote(code))
  for truck in [pr1, first_pr3, last_pr3] {
    changed = changed.setting("{truck}.from", json.quote(trucks_from))
  }

  changed
}

const second_ta10 = "carriers[0].departures[2]"

fn with_ta10_twice() -> Example { example().copying(ta10, to: "{tern_air}.departures") }

test "refused cargo can't travel under another spelling" with scenarios {
  with_tool(() => {
    for kind in [
      "Lithium batteries",
      "lithium batteries ",
      "lithiumbatteries",
      "lithium\u{a0}batteries",
    ] {
      expect declaring([kind]).shipping("cargo[0]", json.quote(kind)).run()
        == refused_kind(3, kind, "lithium batteries")
    }
  })
}

test "look-alike kinds are refused whatever the shipment, but repeats and plurals aren't"
    with scenarios {
  with_tool(() => {
    expect declaring(["périssable", "PÉRISSABLE"]).run()
      == refused_kind(4, "PÉRISSABLE", "périssable")
    expect declaring(["lithium battery", "general"]).run() == printed(example_output)
  })
}

test "refused cargo with accents can't travel in another case, or typed another way"
    with scenarios {
  with_tool(() => {
    for (kind, shipped) in [
      ("t\u{131}bb\u{ee} at\u{131}k", "TIBB\u{130}\u{302} ATIK"),
      ("t\u{131}bbi\u{302} at\u{131}k", "TIBB\u{130}\u{302} ATIK"),
      ("\u{3b6}\u{1ff7}\u{3b1}", "\u{396}\u{1ffc}\u{342}\u{391}"),
      ("\u{3b6}\u{1ff7}\u{3b1}", "\u{3b6}\u{1ff3}\u{342}\u{3b1}"),
      ("p\u{1ecb}", "P\u{130}\u{323}"),
      ("\u{cc}", "i\u{307}\u{300}"),
    ] {
      expect refusing_and_shipping(kind, shipped).run() == refused_kind(4, shipped, kind)
    }
  })
}

test "a kind that differs in an accent is another kind" with scenarios {
  with_tool(() => {
    for (kind, shipped) in [
      ("p\u{1ecb}", "PI"),
      ("\u{3b6}\u{1ff7}\u{3b1}", "\u{3b6}\u{1ff6}\u{3b1}"),
    ] {
      expect refusing_and_shipping(kind, shipped).run()
        == printed(example_output.replace("general", shipped))
    }
  })
}

test "an accent on an iota is the same as one on the letter before it" with scenarios {
  with_tool(() => {
    (on_alpha, on_iota, plain) = ("\u{3ac}\u{3b9}", "\u{3b1}\u{3af}", "\u{3b1}\u{3b9}")
    expect declaring([on_alpha, on_iota]).run() == refused_kind(4, on_iota, on_alpha)
    expect declaring([plain, on_iota]).run() == printed(example_output)
  })
}

test "a carrier can't be listed under two spellings" with scenarios {
  with_tool(() => {
    batteries = `["lithium batteries"]`
    for name in ["TERN AIR", "TernAir", "Tern Air "] {
      reason = look_alike(name, "Tern Air")
      expect with_ta10_under(name).shipping("cargo", batteries).run()
        == refused("schedule: \"carriers[3].name\": {reason}")
      with_ta10_under(name).expect_refused("carriers[3].name", reason)
    }

    expect totals(with_ta10_under("Tern Air Express").shipping("cargo", batteries).run().stdout)
      == ["1,247.80", "254.50"]
  })
}

test "a terminal can't be listed under two spellings, even if one isn't used" with scenarios {
  with_tool(() => {
    for code in ["LAX ", "lax"] {
      reason = look_alike(code, "LAX")
      with_second_lax(code, trucks_from: code).expect_refused("terminals[3].code", reason)
      with_second_lax(code, trucks_from: "LAX").expect_refused("terminals[3].code", reason)
    }

    expect with_second_lax("LAX2", trucks_from: "LAX").run() == printed(example_output)
  })
}

test "a carrier can't list a departure twice, even to correct it" with scenarios {
  with_tool(() => {
    reason = `has the same service, from, to and departure time as "carriers[0].departures[0]"`
    for twice in [
      with_ta10_twice()
        .setting("{second_ta10}.cutoff", `"2027-03-01 14:00"`)
        .setting("{second_ta10}.rate_per_kg", "7.5"),
      with_ta10_twice(),
      with_ta10_twice().setting("{second_ta10}.departs", `"2027-03-01 17:00Z"`),
    ] {
      twice.expect_refused(second_ta10, reason)
      expect twice.shipping("cargo", `["lithium batteries"]`).run()
        == refused("schedule: \"{second_ta10}\": {reason}")
    }
  })
}

test "a departure with another service, time, end or carrier is another departure" with scenarios {
  with_tool(() => {
    first = "  SHA to CHI by Tern Air TA10: 1,247.80 USD"
    for (changed, legs) in [
      (
        with_ta10_twice().setting("{second_ta10}.service", `"TA10 Express"`),
        "{first}\n{first.replace("TA10", "TA10 Express")}",
      ),
      (
        with_ta10_twice().setting("{second_ta10}.departs", `"2027-03-02 01:01"`),
        "{first}\n{first}",
      ),
      (with_ta10_twice().setting("{second_ta10}.to", `"LAX"`), "{first}"),
      (example().copying(ta10, to: "{prairie_road}.departures"), "{first}"),
    ] {
      output = changed.run().stdout
      expect totals(output) == ["1,247.80", "954.20", "254.50"]
      lines = output.cut_text("Choice 2").0.lines()
      expect lines.filter(line => line.starts_with("  SHA to")).join("\n") == legs
    }
  })
}
