// Reads the tables in a printed report.

// The rows of the table whose headings start with this word, with one space between their words.
pub fn rows_under(heading: Str, report: Str) -> List<Text> {
  lines = report.lines().map(line => line.words().list().join(" "))
  top = lines.find_where(line => line.starts_with(heading)) else return []
  rows = lines[top + 1..]
  copy rows[..rows.find_where(row => row.is_empty() or row.starts_with("The worst")) else rows.size]
}

// The rows of each list of misses. The sentence that nothing is missed counts as an empty one.
pub fn miss_tables(report: Str) -> List<List<Text>> {
  report.split_text("when looking every ").list()[1..].map(rest => rows_under("Rule", rest))
}

// The period of each schedule whose misses are listed, or that's said to have none.
pub fn listed_periods(report: Str) -> List<Str> {
  report.split_text("when looking every ").list()[1..].map(rest => rest.cut(' ').0)
}
