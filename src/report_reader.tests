// Reads figures and names back out of a printed report.

// Returns the words of each row in the table under this heading.
pub fn rows_under(report: Str, heading: Str) -> List<List<Str>> {
  lines = report.lines()
  at = lines.find_where(line => line.trim().starts_with(heading)) else panic("the table is there")
  size = lines[at..].find_where(line => line.is_empty()) else panic("a blank line follows it")
  lines[at + 1..at + size].map(line => line.words().list())
}

// Returns the words of each row of the ranking.
pub fn ranking_rows(report: Str) -> List<List<Str>> { rows_under(report, "lineup, first to last") }

// Returns the names in the first row of the ranking.
pub fn recommended_in(report: Str) -> List<Str> { ranking_rows(report)[0][1].split(',').list() }

// Adds up the words of a time, such as "3h 00m 09s". It's 0 if the line has none.
pub fn seconds_in(line: Str) -> Int {
  var seconds = 0
  for word in line.words() {
    for (suffix, unit) in [("h", 3600), ("m", 60), ("s", 1)] {
      if word.strip_suffix(suffix)?.to_int() is some(count) { seconds += count * unit }
    }
  }

  seconds
}
