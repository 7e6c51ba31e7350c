// Checks a carrier's surcharges, and gives each the one basis that it lists.
part of schedule

fn read_surcharges(
  carrier: Size,
  listings: [SurchargeListing],
  declared: Set<Name>,
) -> List<Surcharge> {
  claim succeeds == every listing in listings { is_valid_surcharge(listing, declared.keys()) }
  claim if succeeds { are_same_surcharges(result, listings) }

  var surcharges = List<Surcharge>()
  for row, listing in listings {
    path = "carriers[{carrier}].surcharges[{row}]"
    basis: Basis = match (listing.per_kg, listing.percent, listing.flat) {
      (some(rate), none, none) => :per_kg(rate)
      (none, some(percentage), none) => :percent(percentage)
      (none, none, some(amount)) => :flat(amount)
      else => fail Invalid { path, problem: :not_one_amount }
    }

    if listing.cargo is some(kinds) { check_cargo("{path}.cargo", kinds, declared) }
    surcharges.push(Surcharge { name: listing.name, basis, cargo: listing.cargo })
  }

  surcharges
}
