// Words a search's choices for a booker, with the working for each leg's price.
import ./handling { Fee }
import ./query { Query }
import ./schedule { Departure }
import ./search { Choice, Itinerary, Leg, is_real }
import ./surcharge { SurchargeLine }
import ./tariff { Charge, Tariff, WeightBreak }
import ./transfer { transfer_at }
import ./units { Kg, Price, Rate }

// Passes the report to `add` a piece at a time, since it can be long.
pub fn write<E>(query: Query, choices: [Choice], add: fn([u8]) fails E) {
  // A report only shows itineraries that are workable and rightly priced for the shipment it names.
  proved require every choice in choices { is_real(query, choice) }

  add(heading(query))
  if choices.is_empty() { add("\nNo itinerary is workable.\n") }
  for at, choice in choices {
    total = money(query, choice.price)
    add("\nChoice {at + 1} of {choices.size}: {total}, arrives {choice.arrives}\n")
    for tie, legs in choice.itineraries {
      if tie > 0 { add("\nOr, for the same price and arrival:\n") }
      add(handling_line(query, query.origin, choice.origin_fee))
      add(itinerary_text(query, legs))
    }

    if choice.has_more_ties {
      add("\nMore itineraries have this price and arrival. Raise the limit on ties to see them.\n")
    }
  }
}

fn heading(query: Query) -> Text {
  shipment = query.shipment
  var text = "{shipment.from} to {shipment.to}, ready {query.ready}\n"
  text += "Cargo: {shipment.cargo.join(", ")}; "
  text += "{number(shipment.weight_kg)} kg, {number(shipment.volume_m3)} m³\n"
  for at, carrier in query.schedule.carriers {
    if query.refused_kinds[at] is some(kind) { text += "Not used: {carrier.name} refuses {kind}\n" }
  }

  text
}

fn itinerary_text(query: Query, legs: Itinerary) -> Text {
  departures = query.schedule.departures
  var text = ""
  for at, leg in legs {
    departure = departures[leg.departure]
    text += leg_text(query, leg)
    if legs.get(at + 1) is some(next) {
      text += transfer_line(query, departure, departures[next.departure])
    }

    text += handling_line(query, departure.to, leg.arrival_fee)
  }

  text
}

fn transfer_line(query: Query, inbound: Departure, outbound: Departure) -> Text {
  terminal = query.schedule.terminals[inbound.to]
  transfer = transfer_at(terminal, inbound, outbound)
  mark = if transfer.is_short { " (same carrier)" } else { "" }
  spare = transfer.available - transfer.needed
  "  Transfer at {terminal.code}{mark}: {span(transfer.needed)}, with {span(spare)} to spare\n"
}

fn handling_line(query: Query, at: Size, visit: Fee?) -> Text {
  fee = visit else return ""
  working = rate_working(query, query.shipment.weight_kg, fee.rate, fee.by_weight, fee.price)
  "  Handling at {query.schedule.terminals[at].code}: {working}\n"
}

fn leg_text(query: Query, leg: Leg) -> Text {
  departure = query.schedule.departures[leg.departure]
  carrier = query.schedule.carriers[departure.carrier]
  from = query.schedule.terminals[departure.from].code
  to = query.schedule.terminals[departure.to].code
  var lines: List<Text> = [
    "  {from} to {to} by {carrier.name} {departure.service}: {money(query, leg.charge.price)}",
    "    Cutoff             {departure.cutoff}",
    "    Departs            {departure.departs}",
    "    Arrives            {departure.arrives}",
    "    Volume weight      {volume_working(query, carrier.tariff, leg.charge)}",
    "    Chargeable weight  {weight_working(query, carrier.tariff, leg.charge)}",
  ]

  if leg.charge.weight_break is some(used) {
    lines.push("    Weight break       {break_working(query, used, leg.charge)}")
  }

  label = if leg.charge.surcharges.is_empty() { "Price  " } else { "Freight" }
  lines.push("    {label}            {freight_working(query, leg.charge)}")
  for line in leg.charge.surcharges {
    lines.push("    Surcharge          {line.name}: {surcharge_working(query, leg.charge, line)}")
  }

  lines.join("\n") + "\n"
}

fn volume_working(query: Query, tariff: Tariff, charge: Charge) -> Text {
  cubic_cm = query.shipment.volume_m3.units.with_commas()
  "{cubic_cm} cm³ ÷ {number(tariff.divisor)} = {volume_weight(charge)} kg"
}

// The dots explain how a weight that seems to be on a step can still be rounded up.
fn volume_weight(charge: Charge) -> Text {
  if charge.is_volume_weight_cut {
    "{charge.volume_weight.text().with_commas()}…"
  } else {
    number(charge.volume_weight)
  }
}

fn weight_working(query: Query, tariff: Tariff, charge: Charge) -> Text {
  greater = if charge.is_by_volume {
    "{volume_weight(charge)} kg by volume"
  } else {
    "{number(query.shipment.weight_kg)} kg actual"
  }

  direction = match tariff.rounding {
    :up => "up to the next"
    :nearest => "to the nearest"
    :down => "down to a whole"
  }

  var text = "{greater}, {direction} {number(tariff.step_kg)} kg"
  text += " = {number(charge.rounded_weight)} kg"
  if charge.chargeable_weight > charge.rounded_weight {
    floor = if tariff.minimum_kg > 0 { "the minimum" } else { "one step" }
    text += ", raised to {floor} of {number(charge.chargeable_weight)} kg"
  }

  text
}

fn break_working(query: Query, used: WeightBreak, charge: Charge) -> Text {
  var text = "from {number(used.from_kg)} kg"
  if charge.billed_weight > charge.chargeable_weight {
    text += ", billed at that weight to save {money(query, charge.saving)}"
  }

  text
}

fn freight_working(query: Query, charge: Charge) -> Text {
  rate_working(query, charge.billed_weight, charge.rate, charge.freight, charge.base_price)
}

// `price` is the product after any minimum charge.
fn rate_working(query: Query, weight: Kg, rate: Rate, product: Price, price: Price) -> Text {
  var text = "{number(weight)} kg × {number(rate)} = {money(query, product)}"
  if price > product { text += ", raised to the minimum of {money(query, price)}" }
  text
}

fn surcharge_working(query: Query, charge: Charge, line: SurchargeLine) -> Text {
  amount = money(query, line.amount)
  match line.basis {
    :per_kg(rate) => "{number(charge.billed_weight)} kg × {number(rate)} = {amount}"
    :percent(percentage) => "{number(percentage)}% of {money(query, charge.base_price)} = {amount}"
    :flat(_) => amount
  }
}

fn number<D: Decimal>(value: D) -> Text { value.text().without_trailing_zeros().with_commas() }

fn money(query: Query, price: Price) -> Text {
  "{price.text().with_commas()} {query.schedule.currency}"
}

// Writes a number of minutes as in "1d 2h 5m", leaving out the parts that are zero.
fn span(minutes: Int) -> Text {
  var parts = List<Text>()
  if minutes >= 1440 { parts.push("{minutes / 1440}d") }
  if minutes % 1440 >= 60 { parts.push("{minutes % 1440 / 60}h") }
  if minutes % 60 > 0 or minutes == 0 { parts.push("{minutes % 60}m") }
  parts.join(" ")
}
