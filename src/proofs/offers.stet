// Why keeping one more label leaves the fronts sound, counted and complete.
part of fronts

// What `offer` does to one front.
spec fn is_offered(
  before: [Label],
  front: [Label],
  label: Label,
  is_destination: Bool,
  max_ways: Int,
) -> Bool {
  if before.last() is some(last)
      and last.price <= label.price
      and (last.price < label.price
        or is_destination and last.arrives != label.arrives
        or last.ways >= max_ways) {
    return front == before
  }

  front.size == before.size + 1
    and front == before + [Label { ..label, ways: front[before.size].ways }]
    and front[before.size].ways == min(ways_before(front, before.size) + label.ways, max_ways)
}

// What `keep` does to them all.
spec fn is_kept(query: Query, before: Fronts, fronts: Fronts, label: Label, max_ways: Int) -> Bool {
  fronts.of_terminals.size == before.of_terminals.size and every place: Place {
    if arrives_at(query, label.departure, place) {
      is_destination = place.terminal == query.destination
      is_offered(before.at(place), fronts.at(place), label, is_destination, max_ways)
    } else {
      fronts.at(place) == before.at(place)
    }
  }
}

// The scan has found this label for its next departure, and kept it.
spec fn is_step(query: Query, before: Fronts, fronts: Fronts, label: Label, max_ways: Int) -> Bool {
  are_sound(query, before, label.departure)
    and are_counted(before, max_ways)
    and is_fed(query, before, label)
    and label.ways == min(own_ways(label), max_ways)
    and label.price.units <= price_of_all(query, label.departure + 1)
    and is_kept(query, before, fronts, label, max_ways)
}

// The front is as it was, or has one more label, which arrives at this time.
spec fn grows(before: [Label], front: [Label], arrives: Int) -> Bool {
  before.size <= front.size <= before.size + 1
    and (every at in 0..before.size { front[at] == before[at] })
    and if front.size > before.size { front[before.size].arrives == arrives }
}

// What the step does to one place's front.
proof fn steps_at(
  query: Query,
  before: Fronts,
  fronts: Fronts,
  label: Label,
  max_ways: Int,
  place: Place,
) {
  require is_step(query, before, fronts, label, max_ways)

  spec front = fronts.at(place)
  spec is_destination = place.terminal == query.destination
  claim every kept in before.at(place) { kept.arrives <= label.arrives and kept.ways <= max_ways }
  claim is_ordered(front, is_destination)
  claim grows(before.at(place), front, label.arrives)
  claim if arrives_at(query, label.departure, place) {
    front.size > 0
      and stands_for(
        front[front.size - 1],
        label.departure,
        label.arrives,
        label.price.units,
        is_destination,
        max_ways,
      )
  }

  prove is_counted_front(before.at(place), max_ways)
}

// The new label arrives too late to feed any departure that has been scanned.
proof fn stays_fed(query: Query, before: Fronts, fronts: Fronts, arrives: Int, kept: Label) {
  require every place: Place { grows(before.at(place), fronts.at(place), arrives) }
  require is_fed(query, before, kept), kept.arrives <= arrives
  claim is_fed(query, fronts, kept)
}

// A label that a carrier's front is offered goes to the terminal's too.
proof fn stays_included(
  full_before: [Label],
  full_front: [Label],
  short_before: [Label],
  short_front: [Label],
  label: Label,
  is_destination: Bool,
  max_ways: Int,
) {
  require includes(full_before, short_before, is_destination),
    is_ordered(full_before, is_destination)
  require every kept in full_before { kept.arrives <= label.arrives }
  require is_offered(full_before, full_front, label, is_destination, max_ways)
  require short_front == short_before
    or is_offered(short_before, short_front, label, is_destination, max_ways)
  claim includes(full_front, short_front, is_destination)
}

proof fn stays_sound_at(
  query: Query,
  before: Fronts,
  fronts: Fronts,
  label: Label,
  max_ways: Int,
  place: Place,
) {
  require is_step(query, before, fronts, label, max_ways)
  require every other: Place { grows(before.at(other), fronts.at(other), label.arrives) }
  claim is_sound_at(query, fronts, label.departure + 1, place)

  whole = Place { terminal: place.terminal }
  is_destination = place.terminal == query.destination
  prove is_sound_at(query, before, label.departure, place)
  steps_at(query, before, fronts, label, max_ways, whole)
  prove includes(fronts.at(whole), fronts.at(place), is_destination) by {
    if arrives_at(query, label.departure, whole) {
      stays_included(
        before.at(whole),
        fronts.at(whole),
        before.at(place),
        fronts.at(place),
        label,
        is_destination,
        max_ways,
      )
    }
  }

  prove every kept in fronts.at(place) { is_fed(query, fronts, kept) } by {
    stays_fed(query, before, fronts, label.arrives, kept)
  }
}

proof fn stays_sound(query: Query, before: Fronts, fronts: Fronts, label: Label, max_ways: Int) {
  require is_step(query, before, fronts, label, max_ways)
  claim are_sound(query, fronts, label.departure + 1)

  prove every place: Place { is_sound_at(query, fronts, label.departure + 1, place) } by {
    stays_sound_at(query, before, fronts, label, max_ways, place)
  }
}

proof fn stays_counted(query: Query, before: Fronts, fronts: Fronts, label: Label, max_ways: Int) {
  require is_step(query, before, fronts, label, max_ways)
  claim are_counted(fronts, max_ways)

  prove every place: Place { is_counted_front(fronts.at(place), max_ways) }
}

proof fn stays_covered(
  query: Query,
  before: Fronts,
  fronts: Fronts,
  label: Label,
  max_ways: Int,
  route: [Size],
) {
  require is_step(query, before, fronts, label, max_ways)
  require covers(query, before, label.departure, max_ways, route)
  require if can_follow(query, route) and route[route.size - 1] == label.departure {
    label.price.units <= price_of(query, route)
  }

  claim covers(query, fronts, label.departure + 1, max_ways, route)

  if can_follow(query, route)
      and route[route.size - 1] <= label.departure
      and last_terminal(query, route) != query.origin {
    prove every place: Place {
      if arrives_at(query, route[route.size - 1], place) {
        is_covered_by(query, fronts.at(place), max_ways, route)
      }
    } by {
      steps_at(query, before, fronts, label, max_ways, place)
    }
  }
}
