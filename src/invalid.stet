// Why a timetable or a shipment is refused, and how that's worded.

// `path` says where the mistake is, as in carriers[0].departures[2].from.
pub data Invalid { path: Text, problem: Problem }

pub type Problem =
  | repeated(name: Text)
  | look_alike_cargo(kind: Text, earlier: Text)
  | unknown_terminal(code: Text)
  | unknown_cargo(kind: Text)
  | same_terminal
  | cutoff_after_departure
  | arrival_not_after_departure
  | change_has_offset
  | change_too_soon
  | time_skipped
  | time_shown_twice
  | break_not_heavier
  | not_one_amount
  | same_carrier_too_long
  | look_alike_name(name: Text, earlier: Text)  // Of a carrier, or a terminal's code.
  | repeated_departure(earlier_path: Text)

pub Invalid is Shown {
  fn text(self) -> Text {
    reason = match @problem {
      :repeated(name) => "\"{name}\" is listed twice"
      :look_alike_cargo(name, earlier) | :look_alike_name(name, earlier) =>
        "\"{name}\" differs from \"{earlier}\" only in case or spacing"
      :repeated_departure(earlier_path) =>
        "has the same service, from, to and departure time as \"{earlier_path}\""
      :unknown_terminal(code) => "\"{code}\" isn't one of the schedule's terminals"
      :unknown_cargo(kind) => "\"{kind}\" isn't one of the schedule's cargo_kinds"
      :same_terminal => "must differ from \"from\""
      :cutoff_after_departure => "is after the departure"
      :arrival_not_after_departure => "must be after the departure, once time zones are counted"
      :change_has_offset => "can't have an offset, since it's read on the clock before the change"
      :change_too_soon => "must be at least seven days after the change before it"
      :time_skipped => "is skipped when the clocks change, so give it an offset from UTC"
      :time_shown_twice => "is shown twice when the clocks change, so give it an offset from UTC"
      :break_not_heavier => "must be above that of the break before it"
      :not_one_amount => "must have exactly one of per_kg, percent and flat"
      :same_carrier_too_long => "can't be above the terminal's transfer_minutes"
    }

    "\"{@path}\": {reason}"
  }
}
