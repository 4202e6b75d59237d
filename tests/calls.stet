// Gives the package the same search that the plain one is given. It isn't in plain.stet, which
// calls none of the package's code.

import choir { Choir, Option }
import ./plain { Search }

pub fn options(made: Choir, search: Search) -> List<Option> {
  made.options(
    search.length, search.most_absent, search.only, search.required, search.section_limits,
  )
}
