// Checks that names are listed once and spelled one way, and that kinds of cargo are declared.
part of schedule

// Names are compared exactly from here on, so a second spelling of a kind or a carrier would slip
// past a refusal, and one of a terminal would hide connections.
fn check_names(given: Timetable) {
  claim succeeds
    == (has_one_spelling_of_each(given)
      and given.terminals.all_distinct(terminal => terminal.code)
      and given.carriers.all_distinct(carrier => carrier.name))

  codes = given.terminals.map(terminal => terminal.code)
  names = given.carriers.map(carrier => carrier.name)
  check_listed_once("terminals", codes)
  check_listed_once("carriers", names)

  if first_clash(given.cargo_kinds, :second_spelling) is some((at, kind, earlier)) {
    fail Invalid { path: "cargo_kinds[{at}]", problem: :look_alike_cargo(kind, earlier) }
  }

  if first_clash(codes, :second_spelling) is some((at, code, earlier)) {
    fail Invalid { path: "terminals[{at}].code", problem: :look_alike_name(code, earlier) }
  }

  if first_clash(names, :second_spelling) is some((at, name, earlier)) {
    fail Invalid { path: "carriers[{at}].name", problem: :look_alike_name(name, earlier) }
  }
}

fn check_listed_once(path: Str, names: [Name]) {
  claim succeeds == names.all_distinct(name => name)

  if first_clash(names, :repeat) is some((at, name, _)) {
    fail Invalid { path: "{path}[{at}]", problem: :repeated(name) }
  }
}

// How a name can clash with an earlier one.
type Clash =
  | repeat           // It's the very same.
  | second_spelling  // It differs, but only in case or spacing.

// Names can only clash if they have the same key.
fn Clash.key(self, name: Name) -> Text {
  match self {
    :repeat => name
    :second_spelling => spelling_key(name)
  }
}

// Finds the first name that clashes with an earlier one, and returns its position and both names.
// A spelling's key can be slow to work out, so none is until the walk reaches it.
fn first_clash(names: [Name], clash: Clash) -> (Size, Name, Name)? {
  claim if clash is :repeat { (result is none) == names.all_distinct(name => name) }
  claim if clash is :second_spelling { (result is none) == are_spelled_one_way(names) }

  var first_at = Map<Text, Size>()
  first_at.reserve(names.size)
  for at, name in names {
    invariant every key, first in first_at { first < at and clash.key(names[first]) == key }
    invariant every done in 0..at {
      first_at.get(clash.key(names[done])) is some(first)
        and names[first] == names[done]
        and if clash is :repeat { first == done }
    }

    first = first_at.get_or_insert(clash.key(name), at)
    does_clash = match clash {
      :repeat => first != at
      :second_spelling => names[first] != name
    }

    if does_clash { return (at, name, names[first]) }
  }

  none
}

// Fails unless each of `kinds` is declared.
pub fn check_cargo(path: Str, kinds: [Name], declared: Set<Name>) {
  claim succeeds == every kind in kinds { declared.has(kind) }

  for at, kind in kinds {
    if not declared.has(kind) {
      fail Invalid { path: "{path}[{at}]", problem: :unknown_cargo(kind) }
    }
  }
}
