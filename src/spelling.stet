// Tells when two names differ only in case, in spacing or in how an accent is typed.
import unicode

// Two names have the same key if they differ only in case or spacing.
pub fn spelling_key(name: Str) -> Text {
  var joined = ""
  for char in name.chars {
    is_zero_width = char is '\u{200b}'..='\u{200d}' | '\u{2060}' | '\u{feff}'
    if not char.is_space() and not is_zero_width { joined.push_char(char) }
  }

  if joined.is_ascii() { return joined.lower_ascii() }  // The same key as below, but sooner.

  // Going by way of capitals pairs the Turkish ı with I, which name_key alone wouldn't.
  folded = unicode.name_key(unicode.upper(joined))

  // In capitals, an iota subscript becomes a full iota, and takes any accent that was typed after
  // it. So each iota is made a subscript, which `nfd` puts after the accents on both sides.
  without_own_dots(unicode.nfd(unicode.nfd(folded).replace("ι", "\u{345}")))
}

const dot_above = '\u{307}'

// Drops the dot that a change of case can add to an i or a j, from text in NFD. Turkish writes it
// on a capital İ, and Lithuanian on a small i or j that has an accent above.
fn without_own_dots(text: Str) -> Text {
  chars = text.char_list()
  var kept = "", beneath = ' '  // What a dot would sit on, if it came next.
  for at, char in chars {
    if char == dot_above {
      has_accent = chars.get(at + 1) is some(next) and unicode.category(next) is :nonspacing_mark
      if beneath == 'i' or beneath == 'j' and has_accent { continue }
    }

    kept.push_char(char)
    if beneath is not 'i' | 'j' or not leaves_top_free(char) { beneath = char }
  }

  kept
}

// NFD puts an accent ahead of a dot above just if it sits lower on the letter.
fn leaves_top_free(char: Char) -> Bool {
  not unicode.nfd("{dot_above}{char}").starts_with("{dot_above}")
}
