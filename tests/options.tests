// Examples of the search for rehearsals that nearly everyone can make.

import choir { BadLimit, Choir, Option, OtherSpelling, SectionLimit, Span }
import ./monday { at, hours, limit, option, trio, with_cy_in }

test "a new option begins wherever the absent singers change" {
  expect trio().options(2h, most_absent: 1) == [
    option(at(18), at(20, 55), without: ["Cy"]),
    option(at(19), at(21)),
    option(at(19, 5), at(22), without: ["Bo"]),
  ]
  expect trio().options(2h, most_absent: 0) == [option(at(19), at(21))]
}

test "someone who misses any of a rehearsal is absent from it" {
  var made = Choir(hours(0, 24))
  made.add_singer("Ann", [hours(18, 22)])
  made.add_singer("Bo", [hours(18, 20)])
  made.add_singer("Cy", [hours(20, 22)])
  expect made.options(3h, most_absent: 1) == []
  expect made.options(3h, most_absent: 2) == [option(at(18), at(22), without: ["Bo", "Cy"])]
}

test "an option has the rounded length, and can cross midnight" {
  night = hours(22, 25)
  var made = Choir(night)
  made.add_singer("Ann", [night])
  made.add_singer("Bo", [night], busy: [Span { start: at(23, 58), end: at(23, 59) }])
  expect made.options(56m, most_absent: 1) == [
    option(at(22), at(23, 55)),
    option(at(23), at(24, 55), without: ["Bo"]),
    option(at(24), at(25)),
  ]
}

test "if everyone may be absent, even the times when nobody is free are options" {
  var made = Choir(hours(0, 24))
  expect made.options(2h, most_absent: 1) == [option(at(0), at(24))]

  made.add_singer("Ann", [hours(18, 20)])
  expect made.options(2h, most_absent: each(1, Int.max_value())) == [
    option(at(0), at(19, 55), without: ["Ann"]),
    option(at(18), at(20)),
    option(at(18, 5), at(24), without: ["Ann"]),
  ]
}

test "no option runs past the calendar's end" {
  expect trio().options(24h, most_absent: 3)
    == [option(at(0), at(24), without: ["Ann", "Bo", "Cy"])]
  expect trio().options(each(24h + 1us, Duration.from_ms(Int.max_value())), most_absent: 3) == []
  expect Choir(hours(9, 9)).options(5m, most_absent: 0) == []
}

test "absent singers are listed once each, in order of character code" {
  names: List<Text> = ["😀", "ann", "Ｚ", "Émile", "Zoe", "", "Ann", "An"]
  var made = Choir(hours(0, 24))
  for name in names { made.add_singer(name, []) }

  everyone = option(at(0), at(24), without: ["", "An", "Ann", "Zoe", "ann", "Émile", "Ｚ", "😀"])
  expect made.options(1h, most_absent: 8) == [everyone]
  expect made.options(1h, most_absent: 8, only: names + names) == [everyone]
  expect made.options(1h, most_absent: 0, only: []) == [option(at(0), at(24))]
}

test "a required singer is never absent, and is asked even if the list leaves them out" {
  expect trio().options(2h, most_absent: 1, required: ["Cy"])
    == [option(at(19), at(21)), option(at(19, 5), at(22), without: ["Bo"])]
  expect trio().options(2h, most_absent: 1, only: ["Ann"], required: ["Cy"])
    == [option(at(19), at(22))]
}

test "a section's limit follows its singers through updates and moves" {
  evening = option(at(18), at(22), without: ["Bo", "Cy"])
  one_tenor = [limit("tenor", 1)]
  var made = trio()
  expect made.options(4h, most_absent: 2) == [evening]
  expect made.options(4h, most_absent: 2, section_limits: one_tenor) == []

  made.update_singer("Bo", [Span { start: at(18), end: at(21, 30) }])
  expect made.options(4h, most_absent: 2, section_limits: one_tenor) == []

  made.set_section("Cy", "bass")
  expect made.options(4h, most_absent: 2, section_limits: one_tenor) == [evening]
}

test "a singer counts once if asked, not at all if not, and loses their section on leaving" {
  one_tenor = [limit("tenor", 1)]
  var made = trio()
  expect made.options(
    4h,
    2,
    only: ["Ann", "Bo", "Bo"],
    required: ["Ann"],
    section_limits: one_tenor,
  ) == [option(at(18), at(22), without: ["Bo"])]

  made.remove_singer("Cy")
  made.add_singer("Cy", [hours(19, 22)])
  expect made.options(4h, most_absent: 2, section_limits: one_tenor)
    == [option(at(18), at(22), without: ["Bo", "Cy"])]
}

test "every limit applies, even two on one section or one that's above the overall limit" {
  expect trio().options(4h, 2, section_limits: [limit("tenor", 2), limit("tenor", 1)]) == []
  expect trio().options(4h, 2, section_limits: [limit("tenor", 1), limit("tenor", 2)]) == []
  expect trio().options(4h, 1, section_limits: [limit("tenor", 2)]) == []
}

test "a section can have a limit while anyone is in it, whether or not they're asked" {
  no_soprano = [limit("soprano", 0)]
  var made = trio()
  expect made.options(3h, 0, only: ["Bo"], section_limits: no_soprano) == [option(at(18), at(21))]

  if each(true, false) { made.remove_singer("Ann") } else { made.set_section("Ann", none) }
  expect made.options(3h, 0, section_limits: no_soprano) fails :unknown_section("soprano")
  expect made.options(3h, 0, section_limits: [limit("", 0)]) fails :unknown_section("")
}

fn refusal(made: Choir, section_limits: [SectionLimit], only: [Text]? = none) -> BadLimit? {
  _ = made.options(3h, 2, only, section_limits: section_limits) catch BadLimit(bad) { return bad }
  none
}

fn misspelt(section: Str, other: Str, singer: Str) -> BadLimit {
  :other_spelling(OtherSpelling { section, other, singer })
}

test "a limit on a section is refused until its other spelling is put right" {
  one_tenor = [limit("tenor", 1)]
  var made = with_cy_in("Tenor")
  expect refusal(made, one_tenor) == misspelt("tenor", "Tenor", "Cy")

  made.set_section("Cy", "tenor")
  expect made.options(3h, 2, section_limits: one_tenor) == []
  expect made.options(3h, 2, section_limits: [limit("Tenor", 1)]) fails :unknown_section("Tenor")
}

test "a limit on either spelling is refused, even if whoever has the other isn't asked" {
  made = with_cy_in("Tenor")
  expect refusal(made, [limit("Tenor", 1)]) == misspelt("Tenor", "tenor", "Bo")
  expect refusal(made, [limit("tenor", 1), limit("Tenor", 1)]) == misspelt("tenor", "Tenor", "Cy")
  expect refusal(made, [limit("tenor", 1)], only: ["Ann", "Bo"]) == misspelt("tenor", "Tenor", "Cy")
  expect refusal(made, [limit("alto", 0), limit("tenor", 99)], only: [])
    == misspelt("tenor", "Tenor", "Cy")
}

test "another spelling doesn't matter to a search that doesn't limit that section" {
  made = with_cy_in("Tenor")
  evening = option(at(18), at(22), without: ["Bo", "Cy"])
  expect made.options(3h, 2) == [evening]
  expect made.options(3h, 2, section_limits: [limit("alto", 0)]) == [evening]
}

test "capitals, and spaces at either end, make another spelling" {
  other = each(" TENOR ", "tenor ")
  expect refusal(with_cy_in(other), [limit("tenor", 1)]) == misspelt("tenor", other, "Cy")
}

test "any other slip makes a different section" {
  slips: List<Text?> = ["tenors", "tenor 2", "ten or", "tenor\t", "tenor\u{a0}", none]
  for section in slips {
    expect with_cy_in(section).options(3h, 2, section_limits: [limit("tenor", 1)])
      == [option(at(18), at(22), without: ["Bo", "Cy"])]
  }
}

test "a spelling is refused until the last singer who has it is gone" {
  one_tenor = [limit("tenor", 1)]
  var made = with_cy_in("Tenor")
  made.set_section("Ann", "Tenor")
  made.remove_singer("Cy")
  expect refusal(made, one_tenor) == misspelt("tenor", "Tenor", "Ann")

  made.set_section("Ann", none)
  expect refusal(made, one_tenor) is none
}

test "anything else that's wrong with a search is refused before a spelling" {
  made = with_cy_in("Tenor")
  one_tenor = limit("tenor", 1)
  expect refusal(made, [one_tenor, limit("TENOR", 1)]) == :unknown_section("TENOR")
  expect refusal(made, [one_tenor, limit("alto", -1)]) == :negative_section_limit(limit("alto", -1))
  expect made.options(3h, 2, only: ["Di"], section_limits: [one_tenor]) fails :unknown_singer("Di")
}

test "the refusal is for the first limit that has another spelling" {
  var made = with_cy_in("Tenor")
  made.add_singer("Di", [hours(18, 22)], section: "Alto")
  expect refusal(made, [limit("tenor", 1), limit("alto", 1)]) == misspelt("tenor", "Tenor", "Cy")
  expect refusal(made, [limit("alto", 1), limit("tenor", 1)]) == misspelt("alto", "Alto", "Di")
}

test "the empty name is a section, and a name that's all spaces is another spelling of it" {
  one_absent = [limit("", 1)]
  var made = with_cy_in(none)
  made.set_section("Bo", "")
  expect made.options(3h, 2, section_limits: one_absent)
    == [option(at(18), at(22), without: ["Bo", "Cy"])]

  made.set_section("Cy", "")
  expect made.options(3h, 2, section_limits: one_absent) == []

  made.set_section("Cy", "  ")
  expect refusal(made, one_absent) == misspelt("", "  ", "Cy")
}

test "a search is refused for its length first, then for its limits, and then for a singer" {
  made = with_cy_in(none)
  no_bass = [limit("bass", 0)]
  expect made.options(0s, -1, required: ["Di"], section_limits: no_bass) fails :length_not_positive(
    0s
  )
  expect made.options(3h, -1, required: ["Di"], section_limits: no_bass) fails :negative_limit(-1)
  expect made.options(3h, 2, required: ["Di"], section_limits: no_bass) fails :unknown_section(
    "bass"
  )
  expect made.options(3h, 2, required: ["Di"]) fails :unknown_singer("Di")
}

test "a refusal names what was wrong, and changes nothing" {
  var made = trio()
  expect made.options(2h, 1, section_limits: [limit("Tenor", 1)]) fails :unknown_section("Tenor")
  expect made.options(2h, 1, required: ["Di"]) fails :unknown_singer("Di")
  expect made.options(0s, 1) fails :length_not_positive(0s)
  expect made.set_section("Di", "alto") fails :unknown_singer("Di")
  expect made.options(2h, -1) fails :negative_limit(-1)
  expect made.options(2h, 1, section_limits: [
    limit("soprano", 0),
    limit("tenor", -2),
  ]) fails :negative_section_limit(SectionLimit { section: "tenor", most_absent: -2 })

  // It's refused even if it's too long to find anything.
  expect made.options(25h, 1, only: ["Ann", "Di"]) fails :unknown_singer("Di")
  expect made.options(2h, most_absent: 1) == trio().options(2h, most_absent: 1)
}

test "each bad limit says what's wrong" {
  expect "{BadLimit.negative_limit(-1)}" == "the most who may be absent can't be -1"
  expect "{BadLimit.negative_section_limit(limit("tenor", -2))}"
    == "the most who may be absent from tenor can't be -2"
  expect "{BadLimit.unknown_section("Tenor")}" == "the choir has nobody in a section named Tenor"
  expect "{misspelt("tenor", "tenor ", "Cy")}"
    == `a limit is on "tenor", but Cy's section is spelt "tenor "`
}
