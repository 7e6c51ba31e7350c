// Checks that names are listed once and spelled one way, and that kinds of cargo are declared.
part of schedule

// Names are compared exactly from here on, so a second spelling of a kind or a carrier would slip
// past a refusal, and one of a terminal would hide connections.
fn check_names(given: Timetable, declared: Set<Name>) {
  proved require every kind in declared { given.cargo_kinds.has(kind) }
  proved require every kind in given.cargo_kinds { declared.has(kind) }
  claim succeeds
    == (has_one_spelling_of_each(given)
      and given.terminals.all_distinct(terminal => terminal.code)
      and given.carriers.all_distinct(carrier => carrier.name))

  codes = given.terminals.map(terminal => terminal.code)
  names = given.carriers.map(carrier => carrier.name)
  check_listed_once("terminals", codes)
  check_listed_once("carriers", names)

  // A kind may be declared again in the very same spelling, so only different ones are compared.
  proof repeats_add_no_spelling(declared.keys(), given.cargo_kinds)
  if second_spelling(declared.keys()) is some((_, kind, earlier)) {
    at = given.cargo_kinds.find(kind) else panic("a declared kind is in the list")
    fail Invalid { path: "cargo_kinds[{at}]", problem: :look_alike_cargo(kind, earlier) }
  }

  if second_spelling(codes) is some((at, code, earlier)) {
    fail Invalid { path: "terminals[{at}].code", problem: :look_alike_name(code, earlier) }
  }

  if second_spelling(names) is some((at, name, earlier)) {
    fail Invalid { path: "carriers[{at}].name", problem: :look_alike_name(name, earlier) }
  }
}

fn check_listed_once(path: Str, names: [Name]) {
  claim succeeds == names.all_distinct(name => name)

  if first_repeat(names) is some((at, _)) {
    fail Invalid { path: "{path}[{at}]", problem: :repeated(names[at]) }
  }
}

// Finds the first name that differs from an earlier one only in case or spacing, and returns its
// position and both spellings.
fn second_spelling(names: [Name]) -> (Size, Name, Name)? {
  proved require names.all_distinct(name => name)
  claim (result is none) == are_spelled_one_way(names)

  (at, earlier) = try first_repeat(names.map(name => spelling_key(name)))
  (at, names[at], names[earlier])
}

// Finds the first text that equals an earlier one, and returns its position and the earlier one's.
fn first_repeat(texts: [Text]) -> (Size, Size)? {
  claim (result is none) == texts.all_distinct(text => text)
  claim if result is some((at, earlier)) {
    earlier < at < texts.size and texts[at] == texts[earlier]
  }

  var first_at = Map<Str, Size>()
  first_at.reserve(texts.size)
  for at, text in texts {
    invariant every seen, first in first_at { first < at and texts[first] == seen }
    invariant every done in 0..at { first_at.get(texts[done]) == done }

    earlier = first_at.get_or_insert(text, at)
    if earlier != at { return (at, earlier) }
  }

  none
}

// Fails unless each of `kinds` is declared.
pub fn check_cargo(path: Str, kinds: [Name], declared: Set<Name>) {
  claim succeeds == every kind in kinds { declared.has(kind) }

  for at, kind in kinds {
    if not declared.has(kind) {
      fail Invalid { path: "{path}[{at}]", problem: :unknown_cargo(kind) }
    }
  }
}
