test plain_spelling {
  "tenor"     => "tenor"
  "  TENOR "  => "tenor"
  " Alto  2 " => "alto  2"
  "@AZ[`az"   => "@az[`az"
  "   "       => ""
  "TÉNOR"     => "tÉnor"
  "\tbass\n"  => "\tbass\n"
}

type Member = ann | bo | cy

table Spelling | text: Str | is_tenor: Bool {
  small        | "tenor"   | true
  capital      | "Tenor"   | true
  spaced       | " tenor"  | true
  plural       | "tenors"  | false
}

test "the counts follow any moves, and forget a name that's out of use" (
  moves: [(Member, Spelling?)],
) {
  var sections = Sections(), model: [Spelling?; 3] = [none; 3]
  for (member, to) in moves {
    sections.set(member.name, to?.text)
    model[Int(member)] = to

    in_use = Spelling.all.filter(spelling => model.has(spelling))
    expect sections.sizes.by_name.size == in_use.size
    for spelling in Spelling.all {
      expect sections.has_anyone_in(spelling.text) == in_use.has(spelling)
      expect (sections.find_other_spelling(spelling.text) is not none)
        == (spelling.is_tenor and in_use.any(other => other.is_tenor and other != spelling))
    }
  }
}
