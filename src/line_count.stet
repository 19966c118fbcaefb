// Counts the lines of a file as they're read, and remembers those that had to be skipped.

pub type LineCount {
  finished: Size = 0,
  skipped: Size = 0,
  latest_problem: Text = "",
  has_loose_end: Bool = false,
}

pub fn LineCount.new() -> LineCount { LineCount {} }

pub fn LineCount.next_line(edit self) {
  @finished += 1
  @has_loose_end = false
}

// Notes what's left at the end of the file, which wasn't used and has no newline.
pub fn LineCount.stop_at(edit self, rest: [u8]) { @has_loose_end = not rest.trim().is_empty() }

// Notes a problem with the line that's being read.
pub fn LineCount.skip(edit self, problem: Str) {
  @skipped += 1
  @latest_problem = "line {@finished + 1}: {problem}"
}

pub fn LineCount.warning(self, file_name: Str) -> Text? {
  if @skipped == 0 { return none }
  "Skipped {@skipped.with_noun("line", "lines")} of {file_name}; {@latest_problem}"
}

pub fn LineCount.loose_end_warning(self, file_name: Str) -> Text? {
  if not @has_loose_end { return none }
  "The last line of {file_name} has no newline, and isn't counted"
}
