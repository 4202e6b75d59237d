// Who's in which of a choir's sections, and how those are spelt.

const space = ascii_set(" ")

// The name with its capitals A to Z made small, and the spaces at either end dropped. Two names are
// spellings of one section if this is the same for both.
pub fn plain_spelling(section: Str) -> Text { section.trim_chars(space).lower_ascii() }

pub fn is_other_spelling(other: Str, section: Str) -> Bool {
  other != section and plain_spelling(other) == plain_spelling(section)
}

// Each singer's section, if they have one. It counts the singers by section and by plain spelling,
// so that a limit can be checked without reading the whole choir.
pub type Sections { by_singer: Map<Text, Text>, sizes: Counts, plain_sizes: Counts }
  claim every section: Text {
    @sizes.of(section) == @by_singer.values().count(own => own == section)
  }

  claim every plain: Text {
    @plain_sizes.of(plain) == @by_singer.values().count(own => plain_spelling(own) == plain)
  }

pub fn Sections.new() -> Sections {
  claim every singer: Text { result.of(singer) is none }

  Sections { by_singer: Map(), sizes: Counts {}, plain_sizes: Counts {} }
}

pub fn Sections.of(self, singer: Str) -> Text? { @by_singer.get(singer) }

// Moves a singer to a section, or with none, takes them out of theirs.
pub fn Sections.set(edit self, singer: Str, section: Str?) {
  claim never panics
  claim @of(singer) == section
  claim every other: Text { other == singer or @of(other) == (old self).of(other) }

  if @by_singer.swap_remove(singer) is some(left) {
    @sizes.decrement(left)
    @plain_sizes.decrement(plain_spelling(left))
  }

  if section is some(joined) {
    @by_singer[singer] = joined
    @sizes.increment(joined)
    @plain_sizes.increment(plain_spelling(joined))
  }
}

pub fn Sections.has_anyone_in(self, section: Str) -> Bool {
  claim result == any singer: Text { @of(singer) == section }

  proof count_range(@by_singer.values(), own => own == section)
  @sizes.of(section) > 0
}

// Returns a singer who's in another spelling of the section, and then that spelling.
pub fn Sections.find_other_spelling(self, section: Str) -> (Text, Text)? {
  claim if result is some((singer, other)) {
    @of(singer) == other and is_other_spelling(other, section)
  }

  claim if result is none {
    every singer: Text {
      not (@of(singer) is some(other) and is_other_spelling(other, section))
    }
  }

  if @plain_sizes.of(plain_spelling(section)) == @sizes.of(section) { return none }

  for singer, other in @by_singer {
    if is_other_spelling(other, section) { return (singer, other) }
  }

  none
}

// A count for each name. One that falls to 0 is dropped, so that old names take no memory.
type Counts { by_name: Map<Text, Int> = Map() }

fn Counts.of(self, name: Str) -> Int { @by_name.get(name) else 0 }

fn Counts.increment(edit self, name: Str) { @by_name.increment(name) }

fn Counts.decrement(edit self, name: Str) {
  count = @of(name)
  if count > 1 { @by_name[name] = count - 1 } else { @by_name.swap_remove(name) }
}
