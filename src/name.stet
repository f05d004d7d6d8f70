// A pupil's name, which is all that tells one pupil from another.

const max_size = 20

pub const rule = """
  A name begins with an English letter, and has at most 20 English letters, digits, hyphens and spaces.
  """

fn is_allowed(spelling: Str) -> Bool {
  spelling.get(0) is some(first)
    and first.is_letter()
    and spelling.size <= max_size
    and spelling.bytes.all(byte => byte.is_letter() or byte.is_digit() or byte is '-' | ' ')
}

pub type Name { pub readonly spelling: Text }
  // It goes in file names, so it can't hold a dot or a slash.
  claim is_allowed(@spelling)

// Drops extra spaces. Returns none if what's left isn't allowed.
pub fn Name.of(typed: Str) -> Name? {
  spelling = typed.split(' ').filter(word => not word.is_empty()).join(" ")
  if is_allowed(spelling) { Name { spelling } } else { none }
}

// Two names are the same pupil's just if they have the same key.
pub fn Name.key(self) -> Text { @spelling.lower_ascii() }

pub Name is Shown {
  fn text(self) -> Text { @spelling }
}

pub Name is FromText {
  misfit = "isn't allowed. {rule}"
  fn read(text: Str) -> Name? { Name.of(text) }
}
