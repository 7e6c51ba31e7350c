# Notes

## Rules that must always hold
1. My cargo never travels with a carrier that refuses any kind of it, whatever the case or spacing of that kind or of the carrier's name.
2. I never miss a cutoff, once transfer time is counted, whatever the time zones, the dates and the listed clock changes. Each time without an offset is read as the one instant at which its terminal's clock shows it, or is refused. The shorter transfer time is only ever used between two legs of one carrier, at a terminal that gives it.
3. I'm shown every itinerary that no other beats, and none that another does. One beats another if it's at least as good on the whole price and on arrival, and better on one. Only exact ties may be left out, and then I'm told.
4. Each leg is priced by its own carrier's divisor, rounding and minimum, and is never billed as 0 kg. A total is its legs, with their surcharges, plus its handling fees. Each charge that applies is counted once, and no other, and I'm shown the working that gave the price.
5. No leg costs more than it would if billed at one of its heavier breaks, and I'm billed for extra weight at a break only when that makes the leg cheaper.
6. I'm never offered a departure that its carrier lists twice.
7. A report only shows itineraries that are workable and rightly priced for the shipment that it names.

## Other rules

### Names
- In finding kinds of cargo, carriers' names or terminals' codes that differ only in case or spacing, zero-width spaces and joiners count as spacing, ß is ss, the Turkish ı and İ are i, and a Greek iota subscript is ι.
- Accents count, with two exceptions. The dot of an i doesn't, nor that of a j under another accent. And an accent on ι is the same as one on the letter before, since putting Greek in capitals can move it there, so "άι" and "αί" are refused as two spellings.

### Input
- A shipment needs a weight and a volume above 0, and at least one kind of cargo.
- Any rate may be 0, and a `percent` may be above 100.
- A `null` for `breaks`, `surcharges`, `handling` or any field in them is refused, and isn't taken as leaving the field out.
- A change of the clocks may leave the offset as it was.

### Transfers and ties
- There's no transfer time at the origin or the destination.
- Every change of departure takes a transfer time and is billed as a new leg, even with the same carrier. A through service has to be listed as a departure of its own.
- A free round trip from a terminal on the way, other than the origin, is listed and counted as a tie. Each visit on a round trip pays that terminal's handling again.
- Tied itineraries that end with the same leg are listed by when they reach their last transfer terminal, earliest first, whichever transfer time each takes.
- Where ties write their arrival with different offsets, their choice shows it with one of those, which may be that of a tie that isn't listed.
- `write_report` checks a choice's arrival as an instant, so it may be shown with an offset that the schedule no longer uses.

### Figures that don't fit in 64 bits
- Such a weight or price refuses the search even on a leg that wouldn't have been shown. For a total, the error names the leg whose price or handling took it past the limit. Of several such legs, it names the first to arrive.
- A handling fee is worked out with the leg that reaches its terminal, or at the origin with the leg that leaves. So one that's too large only refuses the search if the cargo can take such a leg, even to a dead end.
- A leg whose price at its chargeable weight is too large refuses the search, even if a heavier break's price would fit, since the saving is worked out from it. A rate that a break replaces is never worked out.
