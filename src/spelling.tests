// Tries spellings as kinds of cargo in a schedule, which is where a user would meet them.
import ./invalid { Invalid }
import ./name { Name }
import ./schedule { Schedule }
import ./timetable { Timetable }

fn declaring(take cargo_kinds: List<Name>) -> Timetable {
  Timetable { currency: "USD", cargo_kinds, terminals: [], carriers: [] }
}

fn expect_look_alikes(kind: Name, other: Name) {
  expect Schedule.of(declaring([kind, "general", kind, other])) fails Invalid {
    path: "cargo_kinds[3]",
    ..,
  }
}

test "a kind can't be declared in two cases, whatever its letters" {
  for code in unicode.case_pairs() {
    letter = Char.of(u32(code)) else panic("the pairs are of characters")
    kind = "1{letter}"
    for other in [unicode.upper(kind), unicode.lower(kind), unicode.fold_full(kind)] {
      if other != kind { expect_look_alikes(kind, other) }
    }
  }
}

test "a kind can't be declared again with any space added anywhere" {
  spaces = " \u{a0}\u{1680}\u{2000}\u{2001}\u{2002}\u{2003}\u{2004}\u{2005}\u{2006}\u{2007}"
    + "\u{2008}\u{2009}\u{200a}\u{202f}\u{205f}\u{3000}\u{200b}\u{200c}\u{200d}\u{2060}\u{feff}"
  kind = each("dry ice", "Dry ICE")
  for space in spaces.chars {
    for at in 0..=kind.size {
      expect_look_alikes("dry ice", "{kind[..at]}{space}{kind[at..]}")
    }
  }
}

test "case is ignored even where letters don't pair off one to one" {
  expect_look_alikes("Gefäße", each("GEFÄSSE", "GEFÄẞE"))
  expect_look_alikes("ξηρός πάγος", "ΞΗΡΌΣΠΆΓΟΣ")
  expect_look_alikes("yanıcı", "YANICI")
  expect_look_alikes("lityum pil", "LİTYUM PİL")
  expect_look_alikes("périssable", each("PE\u{301}RISSABLE", "pe\u{301}rissable"))
}

const accents_above = "\u{300}\u{301}\u{302}\u{303}\u{307}\u{308}\u{313}\u{342}"
const other_accents = "\u{31b}\u{323}\u{328}\u{345}"  // The last is the iota subscript.

// The letter with its accents typed in each way, and put in each case by each language's rules.
fn spellings_of(letter: Char, accents: Str) -> List<Text> {
  typed = "{letter}{accents}"
  var spellings = [typed, unicode.nfc(typed), unicode.nfd(typed)].flat_map(text => [
    text,
    unicode.upper(text),
    unicode.lower(text),
    unicode.fold_full(text),
    unicode.upper(text.replace("i", "İ")),  // Turkish.
    unicode.lower(text.replace("I", "ı").replace("İ", "i")),
  ])

  // Lithuanian keeps a small letter's dot under an accent.
  if letter is 'I' | 'Į' | 'J' and accents.chars.any(accent => accents_above.contains("{accent}")) {
    spellings.push("{unicode.lower_char(letter)}\u{307}{accents}")
  }

  Set.of(spellings + spellings.map(text => unicode.nfc(text))).keys()
}

fn expect_one_kind(letter: Char, accents: Str) {
  kind = "1{letter}{accents}2"
  for spelling in spellings_of(letter, accents) {
    if "1{spelling}2" != kind { expect_look_alikes(kind, "1{spelling}2") }
  }
}

test "any letter with an accent is one kind, in every case and however it's typed" {
  set_time_limit(120s)
  accent = each((accents_above + other_accents).char_list())
  for code in Set.of(unicode.case_pairs()) {
    expect_one_kind(Char.of(u32(code)) else panic("the pairs are of characters"), "{accent}")
  }
}

test "a letter with several accents in any order is one kind, in every case and however it's typed" {
  set_time_limit(120s)
  letter = each("aiIıİĮịîJǰαιῳῼΐ".char_list())
  accents = (accents_above + other_accents).char_list()
  for first in accents {
    for second in accents {
      expect_one_kind(letter, "{first}{second}")
      for third in accents { expect_one_kind(letter, "{first}{second}{third}") }
    }
  }
}

test "each accent makes another kind, but for the dot that an i has anyway" {
  letter = each("aeiIjJzαιω".char_list())
  accents = (accents_above + other_accents).char_list()
  added = accents.filter(accent => accent != '\u{307}' or letter is not 'i' | 'I')
  kinds: List<Name> = added.map(accent => "{letter}{accent}")
  expect Schedule.of(
    declaring(kinds + ["{letter}"] + accents.map(accent => "{letter}\u{304}{accent}"))
  ) succeeds
}

test "kinds that differ in anything else can be declared together" {
  expect Schedule.of(declaring([
    "pâte", "pâté", "pate", "pates", "class 1.1", "class 11", "电池", "電池",
  ])) succeeds
}
