# itineraries

This is a library, with a small command, for people who book freight. You give it your carriers'
schedules and one shipment, and it shows you each way of sending the shipment that's worth considering,
with the working for every price.

An *itinerary* is a chain of departures, called *legs*, from the shipment's origin to its destination.
Each departure has a *cutoff*, which is the latest time at which its terminal accepts cargo for it. An
itinerary is *workable* if the cargo makes every cutoff, allowing for the time that each transfer takes,
and none of its carriers refuses that kind of cargo.

One itinerary *beats* another if it's at least as good on both price and arrival time, and better on one.
The search finds the workable itineraries that no other beats, so the only reason to take a later one is
that it's cheaper. The price that's compared is the whole price, with every surcharge and handling fee.

## Running a search
The command reads a schedule and a shipment from two JSON files. The example's schedule,
[examples/schedule.json](examples/schedule.json), has an airline, a shipping line and a trucker. Its
shipment, [examples/shipment.json](examples/shipment.json), is 120 kg of general cargo that can be handed
in at Shanghai from 15:00 on 1 March, and has to go to Chicago:

```json
{
  "from": "SHA",
  "to": "CHI",
  "ready": "2027-03-01 15:00",
  "weight_kg": 120,
  "volume_m3": 1.1,
  "cargo": ["general"]
}
```

From this folder, build the command and run it:

```sh
stet build
tmp/main examples/schedule.json examples/shipment.json
```

It prints three *choices*, from the earliest to the cheapest, which cost 1,247.80, 954.20 and 254.50 USD.
The whole report is in [examples/output.txt](examples/output.txt), and it begins like this:

```text
SHA to CHI, ready 2027-03-01 15:00+08:00
Cargo: general; 120 kg, 1.1 m³

Choice 1 of 3: 1,247.80 USD, arrives 2027-03-02 00:30-06:00
  SHA to CHI by Tern Air TA10: 1,247.80 USD
    Cutoff             2027-03-01 21:00+08:00
    Departs            2027-03-02 01:00+08:00
    Arrives            2027-03-02 00:30-06:00
    Volume weight      1,100,000 cm³ ÷ 6,000 = 183.333… kg
    Chargeable weight  183.333… kg by volume, up to the next 0.5 kg = 183.5 kg
    Price              183.5 kg × 6.8 = 1,247.80 USD
```

This cargo is bulky, so the airline bills it by a weight that's figured from its volume, and not by its
actual 120 kg.

Itineraries with exactly the same price and arrival are *ties*, and are listed under one choice. The
command lists up to five of them, or N with `--ties N`, and says when there are more. It never sends
cargo back to its origin, even where that would tie.

The command exits with 0 if it found an itinerary, 1 if none is workable, 2 if the input is bad and 3 if
output was lost.

## Writing the files
A shipment has the six fields shown above. `ready` is when the cargo can be handed in, and `cargo` lists
every kind that's in it. A schedule has the fields below. Every field is needed except those in brackets,
and an unknown field is an error.

| In the schedule | Fields |
|-|-|
| the top level | `currency` (one for all prices), `cargo_kinds` (every kind that's named anywhere), `terminals`, `carriers` |
| a terminal | `code`, `utc_offset` (such as `+08:00`), `transfer_minutes`, [`same_carrier_minutes`], [`clock_changes`], [`handling`] |
| a clock change | `at`, `utc_offset` |
| handling | `per_kg`, [`minimum_charge`] |
| a carrier | `name`, `tariff`, `refuses` (kinds of cargo), `departures`, [`surcharges`] |
| a surcharge | `name`, exactly one of `per_kg`, `percent` and `flat`, [`cargo`] (at least one kind) |
| a tariff | `divisor` (cm³ per kg), `rounding` (`up`, `nearest` or `down`), `step_kg`, [`minimum_kg`], [`minimum_charge`] |
| a departure | `service`, `from`, `to`, `cutoff`, `departs`, `arrives`, `rate_per_kg`, [`breaks`] |
| a weight break, which is another rate for heavier cargo | `from_kg` (above 0, and above the one before), `rate_per_kg` |

Amounts of money may have two decimal places. Weights, divisors and percentages may have three, and
volumes and rates six.

### Names
A terminal's code in a departure or a shipment has to match one in `terminals` exactly. A kind of cargo in
a refusal, a surcharge or a shipment has to match one in `cargo_kinds` exactly.

A second spelling could get cargo past a refusal. So a schedule is refused if two kinds of cargo, two
carriers' names or two terminals' codes differ only in case, in spacing or in how an accent is typed.
Accents themselves count, apart from the exceptions in [NOTES.md](NOTES.md).

A departure is listed once. A schedule is refused if one carrier lists two with exactly the same
`service`, `from` and `to` that depart at the same instant, whatever else they say. So correct a departure
by changing its line, and give two service names to one flight that's sold at two rates.

### Times
Times are local to the terminal where they happen, as in `2027-03-01 18:00`. One may carry its own offset
instead, as in `2027-03-19 08:00-07:00`. A departure's cutoff can't be after it leaves, and it has to
arrive after it leaves.

Cargo makes a connection if its arrival plus that terminal's `transfer_minutes` is at or before the
cutoff. Transfer time and time to spare are elapsed time.

**Staying with one carrier** can be quicker. A terminal's `same_carrier_minutes`, a whole number from 0 up
to its `transfer_minutes`, is the transfer time there when the leg that arrives and the leg that leaves
have the same carrier. Prices are as for any transfer. The report marks it, even if the full time would do:

    Transfer at LAX (same carrier): 2h, with 0m to spare

**Clock changes,** such as those for daylight saving, are listed by each terminal that has them:

    "clock_changes": [{"at": "2027-03-14 02:00", "utc_offset": "-07:00"},
                      {"at": "2027-11-07 02:00", "utc_offset": "-08:00"}]

Each `at` is read on the clock in force before that change. It can't carry an offset, and has to be at
least seven days (168 hours, as written) after the one before. The new offset holds from that instant
until the next change, and the terminal's own `utc_offset` holds before the first. A time that the clock
skips, or shows twice, is refused unless it carries an offset, even on a departure that the shipment
couldn't use.

### Prices
Each leg is priced by its own carrier's tariff, in these steps:
1. The *volume weight* is the shipment's volume divided by the `divisor`.
2. The *chargeable weight* is the greater of that and the actual weight, rounded to a multiple of
   `step_kg` and raised to `minimum_kg`. If it's then 0 kg, one `step_kg` is billed.
3. The *freight* is the chargeable weight times the departure's rate. A weight break can change either of
   those, as described below.
4. The *base price* is the freight, raised to `minimum_charge`.
5. The leg's *price* is its base price plus its surcharges.

An itinerary's whole price is its legs' prices plus its handling fees. The arithmetic is exact. Each
freight, surcharge and fee is rounded by itself to two places, and halves round up.

**Weight breaks** give a departure another rate from a certain weight up. The chargeable weight gets the
rate of the last break that it reaches, even if that's dearer, or the departure's own below the first. The
leg is billed as a heavier break's `from_kg` instead if that makes its price lower, counting the minimum
charge and surcharges. Of equal prices, the lightest weight is billed.

    "breaks": [{"from_kg": 100, "rate_per_kg": 6}, {"from_kg": 300, "rate_per_kg": 3.5}]

**Surcharges** are added to each of a carrier's legs, and don't count toward its minimum charge. `per_kg`
is on the weight that's billed, and `percent` is of the base price. One with `cargo` applies once per leg
if the shipment has any of those kinds, and never lifts a refusal. Surcharges may repeat, and each is
charged.

    "surcharges": [{"name": "Fuel", "percent": 18.5},
                   {"name": "Special care", "flat": 60, "cargo": ["lithium batteries", "perishable"]}]

**Handling** is a terminal's fee on the actual weight. It's charged at the origin, at each transfer and at
the destination, and isn't part of any leg's price.

    "handling": {"per_kg": 0.15, "minimum_charge": 35}

## Using the library
The library does no input or output. Add it to your project with `stet add DIR freight/itineraries`, where
DIR is this folder. [itineraries.stet](itineraries.stet) lists what you can then import.

```stet
import freight/itineraries { Query, Schedule, Shipment, search }

pub fn print_prices(schedule_json: Str, shipment_json: Str) {
  schedule = Schedule.from_json(schedule_json)  // One schedule serves any number of searches.
  shipment = Shipment.from_json(shipment_json)
  for choice in search(Query.of(schedule, shipment)) {
    Console.print("{choice.price}, arriving {choice.arrives}")
    for leg in choice.itineraries[0] {
      service = schedule.departures[leg.departure].service
      Console.print("  {service}: {leg.charge.billed_weight} kg for {leg.charge.price}")
    }
  }
}
```

A leg's `charge` has every figure of its working, with its break and surcharges. Handling is in the
choice's `origin_fee` and each leg's `arrival_fee`. To do without JSON, build a `Shipment`, and a
`Timetable` for `Schedule.of` to check.

`write_report` gives the command's wording, for all of a search's choices or just some. It fails with
`WrongChoice`, before it passes on any text, if an itinerary isn't workable for the query that it's given,
or its arrival or any figure isn't the one that the query gives.

## Limits
**The schedule is taken at its word.**
- No daylight saving rules are built in. After a clock change that isn't listed, a time without its own
  offset is misread, with no warning.
- A time's own offset isn't checked against its terminal's clock. A wrong one moves the time, and can make
  or lose a connection.
- Synonyms and plurals aren't caught. If both are declared, "lithium battery" travels with a carrier that
  only refuses "lithium batteries". In the same way, "Tern Air Express" and "Tern Air" are two carriers,
  each with only its own refusals.
- Nor are other near spellings caught, even if they look the same on screen, as with a soft hyphen or a
  letter from another alphabet.
- If you add a second line for a departure whose time has moved, both are offered.
- A break at a rate of 0 can make a leg free, however heavy that break is.

**Numbers have a fixed form.**
- Every currency has two decimal places.
- If a figure or a total doesn't fit in 64 bits, the search is refused, and the error names the leg. In the
  library that's `TooLarge`, which holds the departure. A heavier break whose price doesn't fit is just
  passed over.

**Some searches take more time or memory.** The search is one pass over the departures, and a million of
them take the command under 2 seconds and about 700 MB. With handling, three surcharges and three breaks on
each, it's about 2 seconds and 900 MB.
- Every surcharge that applies is worked out for each departure and each heavier break, so time grows with
  their product.
- Time also grows with a leg's breaks times the choices that use it.
- Ties can double with each leg, and all that are listed are held in memory, so a very large `--ties` can
  use it up.

**The library relies on its caller for a few things.**
- `Query.charge` needs a departure from its query's own schedule. Given another's, it can use the wrong
  carrier's tariff, or panic.
- `Tariff.charge` doesn't check that the breaks rise, and it adds every surcharge that you pass, whatever
  the cargo. A search sees to both.
- A leg's `departure` is a position in the schedule that was searched, so search again after you load
  another.
- `write_report` doesn't search. It can't tell that a choice is now beaten or has other ties, and given no
  choices, it says that none is workable.

## What's proved, and what's only tested
The search and its prices are proved, which means that these things hold for every schedule and shipment.
Each itinerary that a search returns is workable, is beaten by no other, and is priced by its carriers' own
rules. None that's unbeaten is missing, except for ties that are beyond your limit or go back to the origin.

The steps on either side are only tested. Those are reading the JSON, counting the minutes in a date,
telling that two names are one name spelled twice, and wording the report and the errors. So is the speed.

`stet prove --thorough` checks the proofs, and `stet test --thorough --scripts` runs the tests. The rest of
this section gives the details.

### Proved
The proofs begin at a `Timetable` and a `Shipment`, and end at the choices that `search` returns or that a
report is worded from. They take the schedule at its word, as the limits above describe.

These are proved of loading a schedule and a shipment (src/proofs/schedule.stet, src/clock.stet,
src/query.stet and src/harms.stet):
- A schedule has the timetable's currency, kinds of cargo and terminals, and each carrier's name, tariff,
  refusals and surcharges. It has every listed departure and no other, with its carrier, terminals, rate
  and breaks. None of them is listed twice by its carrier, and no two terminals' codes differ only in case
  or spacing.
- Each time keeps its date and clock reading. It has its own offset, or else is the one instant at which
  its terminal's clock shows it, given the listed changes. Times are compared as instants.
- A timetable is refused for each of these, and for nothing else:
  - It repeats a terminal or a carrier, or names a terminal or a kind of cargo that isn't declared.
  - Two kinds of cargo, two carriers' names or two terminals' codes differ only in case or spacing.
  - A carrier lists two departures with the same `service`, `from` and `to` that depart at one instant.
  - A clock change's `at` carries an offset, or is less than seven days after the one before.
  - A terminal's `same_carrier_minutes` is above its `transfer_minutes`.
  - A surcharge doesn't have exactly one amount.
  - A departure ends where it starts, its breaks don't rise in weight, or its times are out of order.
  - A departure has a time without an offset that the clock skips or shows twice.
- A shipment is refused if it ends where it starts, names a terminal or a kind that isn't declared, or has
  a ready time without an offset that the clock skips or shows twice. It's refused for nothing else.
- A carrier is marked as refusing the cargo just when it does, and the kind that's named is one of the
  shipment's that it refuses.

These are proved of `search` (src/rules.stet, src/proofs/search.stet and src/harms.stet):
- Each itinerary that's returned is workable, and no workable itinerary beats it.
- Every workable itinerary is beaten by one that's returned, or has the same price and arrival as one.
- A difference of case or spacing, in a kind of cargo or in a carrier's name, never gets cargo onto a
  carrier that refuses it.
- The transfer time is the terminal's `same_carrier_minutes` if it gives one and the two legs have one
  carrier, and otherwise its `transfer_minutes`. The shorter time never loses a connection that the full
  time would make.
- A choice lists different itineraries: all that tie, or else as many as the limit allows.
  `has_more_ties` is true just when one is left out. A route that takes the cargo back to its origin
  is never listed, and doesn't count as a tie.
- Each leg's price, and every figure of its working, is the one that its own carrier's rules give.
  No leg is billed as 0 kg.
- No leg costs more than it would at one of its heavier breaks. It's billed at one only if that's
  cheaper, and then at the lightest of the cheapest. The saving that's given is the difference in price.
- A choice's price is the sum of the figures returned: its legs, with their surcharges, and a fee for each
  visit to a terminal that has handling. A leg has each of its carrier's surcharges that applies, once and
  in order, and no other.
- It always ends, and never panics, given the memory. It doesn't refuse a search if each leg's figures,
  and the prices of all the schedule's departures together, with their handling, fit in 64 bits.

These are proved of `Tariff.charge`, which prices one leg (src/tariff.stet):
- Each figure in the working follows from those before it. The volume weight is exact, unless it's marked
  as cut to whole grams.
- A carrier that rounds up never bills less than the actual weight or the volume weight. Rounding down adds
  nothing to the greater of the two, and rounding to the nearest adds at most half a step.
- Only `minimum_kg` or a heavier break can add a whole step or more to the greater weight.

A report is only worded from itineraries that are workable for its query, and that have the arrival, the
total and the working that the query gives (src/report.stet and src/recheck.stet). For the command, that's
proved, since its choices come straight from its search. In `write_report` it's checked on every call, by a
check that's proved to let no others through, and never to panic.

The limits on single values, such as a weight above 0 or a name that isn't blank, are checked at run time.

### Only tested
- JSON is read rightly, with the dates, times and numbers in it. All that's proved is that `from_json`
  passes on what the standard library's strict reader gives it.
- A date, a clock reading and an offset give the right instant. The proofs rely on the same calendar
  arithmetic as the code.
- Names that differ only in case, in spacing or in how an accent is typed are recognized. The proofs rely
  on `spelling_key` for that, as the code does.
- `write_report` accepts any of the choices that a search of the same query returns, and passes on no text
  when it fails with `WrongChoice`.
- Ties are listed in the order that NOTES.md gives. When a carrier refuses several kinds of the cargo, the
  one that's named is the first of them in the shipment.
- The printed report has the right wording and figures, including each transfer's time to spare and its
  "(same carrier)" mark.
- The exit codes and error messages are right, and each error names the right field or leg.
- Within the limits above, the command's time keeps in step with the size of its files and its report.
- Nothing outside `search` and the check of a report's choices crashes, within those same limits.
- This page's search gives the output that's shown, and another project can add the library and run the
  code above.

The tests also compare whole searches with a slow model that tries every chain of departures, on schedules
with ties, time zones, clock changes, same-carrier times, breaks, surcharges and handling. They run the
command on a hundred of those schedules, and check each line that it prints against that model.
