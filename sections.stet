// The names of a choir's sections, and their spellings.

const space = ascii_set(" ")

// The name with its capitals A to Z made small, and the spaces at either end dropped. Two names are
// spellings of one section if this is the same for both.
pub fn plain_spelling(section: Str) -> Text { section.trim_chars(space).lower_ascii() }

pub fn is_other_spelling(other: Str, section: Str) -> Bool {
  other != section and plain_spelling(other) == plain_spelling(section)
}
