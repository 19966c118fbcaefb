import json
import ./samples { minute, report_of }

fn line(student: report.Name, results: Str) -> Text {
  json.encode(report_of(student, 1, results)) + "\n"
}

fn after_reading(versions: [Text]) -> ResultsFile {
  var file = ResultsFile.new()
  for contents in versions { file.take_in(contents, minute(5)) }
  file
}

test "wherever the checker has got to, each line is read once" {
  whole = line("ann", "Ab") + "\r\n" + line("ann", "ab") + "oops\n" + line("ann", "Ab").trim()
  file = after_reading([whole[..each(0..=whole.size)], whole, whole + "\n"])
  expect file.roster.tracks["ann"].steps == [:progress, :broke, :regained]
  expect (file.lines.warning(name) else "").starts_with("Skipped 1 line of results.jsonl; line 4: ")
}

test "a whole last line is read without its newline, and half of one isn't an error" {
  expect after_reading([line("ann", "A").trim()]).roster.tracks.has("ann")
  expect after_reading([line("ann", "A")[..20]]).lines.warning(name) is none
}

test "a file that was edited or cut is read again" {
  first = line("ann", "A") + "oops\n"
  edited = after_reading([first, line("amy", "A") + line("bo", "A")])
  expect edited.roster.tracks.keys() == ["amy", "bo"] and edited.lines.warning(name) is none
  expect after_reading([first, ""]).roster.tracks.is_empty()
}

test "a damaged line costs no other line" (position: u8, byte: u8) {
  var damaged = copy line("ann", "Ab").trim().bytes
  damaged[position % damaged.size] = byte
  var file = ResultsFile.new()
  file.take_in(concat([line("bo", "A"), damaged, "\n", line("cy", "A")]), minute(5))
  expect file.roster.tracks.has("bo") and file.roster.tracks.has("cy")
}
