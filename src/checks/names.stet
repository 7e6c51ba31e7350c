// Checks that names are listed once and spelled one way, and that kinds of cargo are declared.
part of schedule

// Maps each name to its position, and fails if one is repeated.
fn positions(path: Str, names: [Name]) -> Map<Text, Size> {
  claim succeeds == names.all_distinct(name => name)
  claim if succeeds {
    every at, name in names { result.get(name) == at }
  }

  claim if succeeds {
    every name, at in result { at < names.size and names[at] == name }
  }

  var found = Map<Text, Size>()
  for at, name in names {
    invariant every seen, position in found { position < at and names[position] == seen }

    if found.has(name) {
      fail Invalid { path: "{path}[{at}]", problem: :repeated(name) }
    }

    found[name] = at
  }

  found
}

// Names are compared exactly from here on, so a second spelling of a kind or a carrier would slip
// past a refusal, and one of a terminal would hide connections.
fn check_spellings(given: Timetable) {
  claim succeeds == has_one_spelling_of_each(given)

  if second_spelling(given.cargo_kinds) is some((at, kind, earlier)) {
    fail Invalid { path: "cargo_kinds[{at}]", problem: :look_alike_cargo(kind, earlier) }
  }

  if second_spelling(given.terminals.map(terminal => terminal.code)) is some((at, code, earlier)) {
    fail Invalid { path: "terminals[{at}].code", problem: :look_alike_name(code, earlier) }
  }

  if second_spelling(given.carriers.map(carrier => carrier.name)) is some((at, name, earlier)) {
    fail Invalid { path: "carriers[{at}].name", problem: :look_alike_name(name, earlier) }
  }
}

// Finds the first name that differs from an earlier one only in case or spacing, and returns its
// position and both spellings.
fn second_spelling(names: [Name]) -> (Size, Name, Name)? {
  claim (result is none) == are_spelled_one_way(names)

  var first_at = Map<Text, Size>()
  for at, name in names {
    invariant every key, first in first_at { first < at and spelling_key(names[first]) == key }
    invariant every done in names[..at] {
      first_at.get(spelling_key(done)) is some(first) and names[first] == done
    }

    earlier = names[first_at.get_or_insert(spelling_key(name), at)]
    if name != earlier { return (at, name, earlier) }
  }

  none
}

// Fails unless each of `kinds` is declared.
pub fn check_cargo(path: Str, kinds: [Name], declared: Set<Name>) {
  claim succeeds == every kind in kinds { declared.has(kind) }

  for at, kind in kinds {
    if not declared.has(kind) {
      fail Invalid { path: "{path}[{at}]", problem: :unknown_cargo(kind) }
    }
  }
}
