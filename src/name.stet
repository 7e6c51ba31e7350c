// The names of terminals, carriers, services and kinds of cargo.

// Names are compared exactly, and printed as they are.
pub type Name = Text where is_name(it), "can't be blank or hold control characters"

pub fn is_name(text: Str) -> Bool {
  not text.is_blank() and not text.chars.any(char => char.is_unsafe_to_print())
}

pub type Cargo = List<Name> where it.size > 0, "must name at least one kind"
