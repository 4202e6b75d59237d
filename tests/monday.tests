// The times and singers that the examples share. They're all on one Monday.

import choir { Choir, Option, SectionLimit, Span }

// Returns a time on Monday 1 March 2027, in UTC. Hour 24 begins the Tuesday.
pub fn at(hour: Int, minute: Int = 0) -> Moment {
  Moment.from_seconds(1_803_859_200) + hour * 1h + minute * 1m
}

pub fn span(start: Moment, end: Moment) -> Span { Span { start, end } }

pub fn hours(start: Int, end: Int) -> Span { span(at(start), at(end)) }

pub fn option(start: Moment, end: Moment, without: [Text] = []) -> Option {
  Option { span: span(start, end), absent: without }
}

pub fn limit(section: Str, most_absent: Int) -> SectionLimit {
  SectionLimit { section, most_absent }
}

pub fn solo() -> Choir {
  var made = Choir(hours(0, 24))
  made.add_singer("Ann", [hours(18, 22)], section: "soprano")
  made
}

pub fn trio() -> Choir {
  var made = solo()
  made.add_singer("Bo", [hours(18, 21)], section: "tenor")
  made.add_singer("Cy", [hours(19, 22)], section: "tenor")
  made
}

// Neither Bo nor Cy can stay for three hours.
pub fn with_cy_in(section: Str?) -> Choir {
  var made = Choir(hours(0, 24))
  made.add_singer("Ann", [hours(18, 22)], section: "alto")
  made.add_singer("Bo", [hours(18, 20)], section: "tenor")
  made.add_singer("Cy", [hours(20, 22)], section: section)
  made
}
