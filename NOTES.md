# Notes

## Open questions about the spec
- **Is a carrier's "minimum" a weight or a price?** Both are in use, so a carrier may give either or both.
- **Does the transfer time apply at the origin?** Taken as no: a shipment's ready time is when it can be handed in there. Nor is it added at the destination.
- **How many exact ties should be shown?** Their number can grow exponentially with the legs. The caller chooses, five unless told otherwise, and is told whenever there are more.

## Rules that must always hold
1. My cargo never travels with a carrier that refuses any kind of it.
2. I never miss a cutoff, once transfer time is counted, whatever the time zones and dates.
3. I'm never shown an itinerary that another beats: at least as good on price and arrival, and better on one.
4. No unbeaten choice is kept from me. Only exact ties may be left out, and then I'm told.
5. Each leg is priced by its own carrier's divisor, rounding and minimum, and the total is the sum of the legs.
6. The working that I'm shown is the working that gave the price.

## Other rules
- Tied itineraries are listed by when they reach their last transfer terminal, earliest first, among those that end with the same leg.
- Cargo is never sent back to its origin. That could only tie, and only on legs that are free.
- A search is refused if a weight or a price that it works out doesn't fit in 64 bits, even on a leg that wouldn't have been shown.
