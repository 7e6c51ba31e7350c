// Checks a printed report against the model, figure by figure. Like the model, it works on the
// timetable as it was given, and calls none of the library's code.
import ./local_time { LocalTime }
import ./model {
  Trip, applying, billings, cheapest, count_up, instant, offset_of, same_carrier_time,
  surcharge_cents, terminal_named, times_rate, total_cents, unbeaten,
}
import ./query { Shipment }
import ./timetable { CarrierListing, DepartureListing, Terminal, Timetable }
import ./units { MoneyPerKg }

// Writes `units / 10^places` with all its places.
fn fixed(units: Int, places: Int) -> Text {
  scale = 10.pow(places)
  "{(units / scale).with_commas()}.{(units % scale).zero_pad(places)}"
}

fn short(units: Int, places: Int) -> Text { fixed(units, places).without_trailing_zeros() }

fn kg(grams: Int) -> Text { "{short(grams, 3)} kg" }

fn money(given: Timetable, cents: Int) -> Text { "{fixed(cents, 2)} {given.currency}" }

fn hours_and_minutes(minutes: Int) -> Text {
  "{(minutes / 60).zero_pad(2)}:{(minutes % 60).zero_pad(2)}"
}

fn clock(local: LocalTime, terminal: Terminal) -> Text {
  offset = offset_of(local, terminal).minutes
  sign = if offset < 0 { "-" } else { "+" }
  "{local.date} {hours_and_minutes(local.minute)}{sign}{hours_and_minutes(offset.abs())}"
}

fn span(minutes: Int) -> Text {
  parts = [(minutes / 1440, "d"), (minutes / 60 % 24, "h"), (minutes % 60, "m")]
  if minutes == 0 { return "0m" }
  parts.filter(part => part.0 > 0).map(part => "{part.0}{part.1}").join(" ")
}

fn listing_of(given: Timetable, service: Str) -> (CarrierListing, DepartureListing) {
  for carrier in given.carriers {
    for leg in carrier.departures {
      if leg.service == service { return (carrier, leg) }
    }
  }

  panic("the model only uses services that are listed")
}

fn working(
  given: Timetable,
  shipment: Shipment,
  carrier: CarrierListing,
  leg: DepartureListing,
) -> List<Text> {
  tariff = carrier.tariff
  (cubic_cm, divisor) = (shipment.volume_m3.units, tariff.divisor.units)
  whole_grams = cubic_cm * 1_000_000 / divisor
  is_exact = whole_grams * divisor == cubic_cm * 1_000_000
  by_volume = if is_exact { kg(whole_grams) } else { "{fixed(whole_grams, 3)}… kg" }

  actual = shipment.weight_kg.units
  is_bulky = cubic_cm * 1_000_000 > actual * divisor
  rounded = max(count_up(actual, 1, tariff), count_up(cubic_cm * 1_000_000, divisor, tariff))
  direction = ["up to the next", "to the nearest", "down to a whole"][Int(tariff.rounding)]
  var weight = if is_bulky { "{by_volume} by volume" } else { "{kg(actual)} actual" }
  weight += ", {direction} {kg(tariff.step_kg.units)} = {kg(rounded)}"
  if rounded < tariff.minimum_kg.units {
    weight += ", raised to the minimum of {kg(tariff.minimum_kg.units)}"
  }

  if max(rounded, tariff.minimum_kg.units) == 0 {
    weight += ", raised to one step of {kg(tariff.step_kg.units)}"
  }

  var lines: List<Text> = [
    "    Volume weight      {cubic_cm.with_commas()} cm³ ÷ {short(divisor, 3)} = {by_volume}",
    "    Chargeable weight  {weight}",
  ]

  ways = billings(carrier, shipment, leg)
  billed = cheapest(ways)
  if billed.from_grams is some(from) {
    saved = ways[0].cents - billed.cents
    why = if saved > 0 { ", billed at that weight to save {money(given, saved)}" } else { "" }
    lines.push("    Weight break       from {kg(from)}{why}")
  }

  price = product(given, billed.grams, billed.rate, tariff.minimum_charge.units)
  surcharges = applying(carrier, shipment)
  if surcharges.is_empty() { return lines + ["    Price              {price}"] }

  lines.push("    Freight            {price}")
  for listed in surcharges {
    var how = ""
    if listed.per_kg is some(rate) { how = "{kg(billed.grams)} × {short(rate.units, 6)} = " }
    if listed.percent is some(percent) {
      how = "{short(percent.units, 3)}% of {money(given, billed.base_price)} = "
    }

    amount = money(given, surcharge_cents(listed, billed.grams, billed.base_price))
    lines.push("    Surcharge          {listed.name}: {how}{amount}")
  }

  lines
}

fn product(given: Timetable, grams: Int, rate: MoneyPerKg, minimum: Int) -> Text {
  cents = times_rate(grams, rate)
  raised = if cents < minimum { ", raised to the minimum of {money(given, minimum)}" } else { "" }
  "{kg(grams)} × {short(rate.units, 6)} = {money(given, cents)}{raised}"
}

fn handling_lines(given: Timetable, shipment: Shipment, code: Str) -> List<Text> {
  handling = terminal_named(given, code).handling else return []
  fee = product(given, shipment.weight_kg.units, handling.per_kg, handling.minimum_charge.units)
  ["  Handling at {code}: {fee}"]
}

fn trip_text(given: Timetable, shipment: Shipment, trip: Trip) -> Text {
  var lines = List<Text>()
  for at, service in trip.services {
    (carrier, leg) = listing_of(given, service)
    (from, to) = (terminal_named(given, leg.from), terminal_named(given, leg.to))
    if at > 0 {
      (bringer, inbound) = listing_of(given, trip.services[at - 1])
      wait = (instant(leg.cutoff, from) - instant(inbound.arrives, from)).seconds() / 60
      (place, minutes) = match same_carrier_time(from, bringer.name, carrier.name) {
        some(own) => ("{leg.from} (same carrier)", own)
        none => ("{leg.from}", Int(from.transfer_minutes))
      }

      lines.push("  Transfer at {place}: {span(minutes)}, with {span(wait - minutes)} to spare")
    }

    lines += handling_lines(given, shipment, leg.from)
    price = money(given, trip.leg_cents[at])
    lines.push("  {leg.from} to {leg.to} by {carrier.name} {service}: {price}")
    lines.push("    Cutoff             {clock(leg.cutoff, from)}")
    lines.push("    Departs            {clock(leg.departs, from)}")
    lines.push("    Arrives            {clock(leg.arrives, to)}")
    lines += working(given, shipment, carrier, leg)
  }

  (lines + handling_lines(given, shipment, shipment.to)).join("\n")
}

fn heading(given: Timetable, shipment: Shipment) -> Text {
  ready = clock(shipment.ready, terminal_named(given, shipment.from))
  size = "{kg(shipment.weight_kg.units)}, {short(shipment.volume_m3.units, 6)} m³"
  var text = "{shipment.from} to {shipment.to}, ready {ready}"
  text += "\nCargo: {shipment.cargo.join(", ")}; {size}"
  for carrier in given.carriers {
    if shipment.cargo.first_where(kind => carrier.refuses.has(kind)) is some(kind) {
      text += "\nNot used: {carrier.name} refuses {kind}"
    }
  }

  text
}

// Expects the report to have every paragraph that it should, and no other. Ties may be in any
// order.
pub fn expect_report(report: Str, given: Timetable, shipment: Shipment, max_ties: Int) {
  paragraphs = report.trim_suffix("\n").split_text("\n\n").list()
  expect paragraphs[0] == heading(given, shipment)

  groups = unbeaten(given, shipment).sorted_by(trip => trip.arrives).group_by(trip => trip.arrives)
  if groups.is_empty() {
    expect paragraphs[1..] == ["No itinerary is workable."]
    return
  }

  var next = 1
  for at, tied in groups.values() {
    // Ties arrive at one instant, but each may write it with an offset of its own.
    total = money(given, total_cents(tied[0]))
    titles = tied.map(trip => {
      (_, last) = listing_of(given, trip.services[trip.services.size - 1])
      arrives = clock(last.arrives, terminal_named(given, last.to))
      "Choice {at + 1} of {groups.size}: {total}, arrives {arrives}"
    })

    var unseen = tied.map(trip => trip_text(given, shipment, trip))
    for tie in 0..min(tied.size, max_ties) {
      (title, legs) = paragraphs[next].cut('\n')
      expect if tie == 0 {
        titles.has(title)
      } else {
        title == "Or, for the same price and arrival:"
      }

      expect unseen.any(text => text == legs)
      unseen.retain(text => text != legs)
      next += 1
    }

    if not unseen.is_empty() {
      expect paragraphs[next].starts_with("More itineraries have this price and arrival.")
      next += 1
    }
  }

  expect next == paragraphs.size
}
