# Notes

## Open questions about the spec
- Should "άι" and "αί" be two names? Accents count, but a program that puts Greek in capitals can move an accent from a letter onto the iota after it. Rule 7 comes first, so two names that differ only in that are refused as two spellings.

## Rules that must always hold
1. My cargo never travels with a carrier that refuses any kind of it.
2. I never miss a cutoff, once transfer time is counted, whatever the time zones and dates.
3. I'm never shown an itinerary that another beats: at least as good on the whole price and arrival, and better on one.
4. No choice that's unbeaten on the whole price and arrival is kept from me. Only exact ties may be left out, and then I'm told.
5. Each leg is priced by its own carrier's divisor, rounding and minimum, and a total is its legs, with their surcharges, plus its handling fees. Each charge that applies is counted once and shown, and no other.
6. The working that I'm shown is the working that gave the price.
7. A difference of case or spacing, in a kind of cargo or in a carrier's name, never gets my cargo onto a carrier that refuses it.
8. Where a terminal lists its clock changes, each time there without an offset is read as the one instant at which its clock shows it, or is refused, so I never miss a cutoff across a change.
9. No leg is billed as 0 kg.
10. No leg costs more than it would if billed at one of its heavier breaks, and I'm billed for extra weight at a break only when that makes the leg cheaper.
11. The shorter transfer time is only ever used between two legs of one carrier, at a terminal that gives it.
12. A schedule without `same_carrier_minutes`, if it's accepted, gives exactly the report that it gave before there was such a field, about as fast.
13. I'm never offered a departure that its carrier lists twice.
14. A report only shows itineraries that are workable and rightly priced for the shipment that it names.

## Other rules
- A carrier's minimum may be a weight, a charge or both.
- There's no transfer time at the origin or the destination. A shipment's ready time is when it can be handed in.
- Tied itineraries are listed by when they reach their last transfer terminal, earliest first, among those that end with the same leg, whichever transfer time each takes.
- Cargo is never sent back to its origin. That could only tie, and only if the legs and their handling are free, and it's neither listed nor counted as a tie. A free round trip from any other terminal on the way is both. Each visit on a round trip pays that terminal's handling again.
- A search is refused if a weight or a price that it works out doesn't fit in 64 bits, even on a leg that wouldn't have been shown. The error names that leg, or for a total, the leg whose price or handling took it past the limit. Of several such legs, it names the first to arrive.
- A handling fee is worked out with the leg that reaches its terminal, or at the origin with the leg that leaves. So one that's too large only refuses the search if the cargo can take such a leg, even to a dead end.
- A leg whose price at its chargeable weight is too large refuses the search, even if a heavier break's price would fit, since the saving is worked out from it. A rate that a break replaces is never worked out.
- A `null` for `breaks`, `surcharges`, `handling` or any field in them is refused, and isn't taken as leaving the field out.
- A `percent` may be above 100.
- Codes and kinds of cargo are compared exactly, case included. One that isn't declared is an error.
- In finding kinds of cargo, carriers' names or terminals' codes that differ only in case or spacing, zero-width spaces and joiners count as spacing, ß is ss, the Turkish ı and İ are i, and an accented letter is the same however its accents are typed. Accents themselves count, but for the dot of an i, and that of a j under another accent. A Greek iota subscript is ι, and an accent on ι is the same as one on the letter before.
- A schedule is refused if it repeats a terminal or a carrier, or if a departure goes nowhere, has its cutoff after it leaves, or doesn't arrive after it leaves.
- A change of the clocks may leave the offset as it was.
- A time that the clock skips or shows twice refuses the schedule, even on a departure that the shipment couldn't use.
- A shipment needs two different terminals, a weight and a volume above 0, and at least one kind of cargo.
- Every change of departure takes a transfer time and is billed as a new leg, even with the same carrier. That time is the terminal's `same_carrier_minutes` if it has one and the two legs have one carrier, and otherwise its `transfer_minutes`. A through service has to be listed as a departure of its own.
- A rate may be 0.
- Where ties write their arrival with different offsets, their choice shows it with one of those, which may be that of a tie that isn't listed.
- `write_report` checks a choice's arrival as an instant, so it may be shown with an offset that the schedule no longer uses.
