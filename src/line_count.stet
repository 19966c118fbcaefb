// Counts the lines of a file as they're read, and remembers those that had to be skipped.

pub type LineCount { finished: Size = 0, skipped: Size = 0, latest_problem: Text = "" }

pub fn LineCount.new() -> LineCount { LineCount {} }

pub fn LineCount.next_line(edit self) { @finished += 1 }

// Notes a problem with the line that's being read.
pub fn LineCount.skip(edit self, problem: Str) {
  @skipped += 1
  @latest_problem = "line {@finished + 1}: {problem}"
}

pub fn LineCount.warning(self, file_name: Str) -> Text? {
  if @skipped == 0 { return none }
  "Skipped {@skipped.with_noun("line", "lines")} of {file_name}; {@latest_problem}"
}
