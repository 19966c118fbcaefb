import json
import ./testing/samples { minute, report_of }

fn line(student: report.Name, results: Str) -> Text {
  json.encode(report_of(student, 1, results)) + "\n"
}

fn after_reading(versions: [Text]) -> ResultsFile {
  var file = ResultsFile.new()
  for contents in versions { file.take_in(contents, minute(5)) }
  file
}

test "wherever the checker has got to, each line is read once" {
  whole = line("ann", "Ab") + "\r\n" + line("ann", "ab") + "oops\n" + line("ann", "Ab").trim()
  file = after_reading([whole[..each(0..=whole.size)], whole, whole + "\n"])
  expect file.roster.tracks["ann"].steps == [:progress, :broke, :regained]
  expect (file.lines.warning(name) else "").starts_with("Skipped 1 line of results.jsonl; line 4: ")
}

test "a whole last line is read without its newline, and half of one isn't an error" {
  expect after_reading([line("ann", "A").trim()]).roster.tracks.has("ann")
  expect after_reading([line("ann", "A")[..20]]).lines.warning(name) is none
}

test "a file that was edited or cut is read again" {
  first = line("ann", "A") + "oops\n"
  edited = after_reading([first, line("amy", "A") + line("bo", "A")])
  expect edited.roster.tracks.keys() == ["amy", "bo"] and edited.lines.warning(name) is none
  expect after_reading([first, ""]).roster.tracks.is_empty()
}

test "a damaged line costs no other line" (position: u8, byte: u8) {
  var damaged = copy line("ann", "Ab").trim().bytes
  damaged[position % damaged.size] = byte
  var file = ResultsFile.new()
  file.take_in(concat([line("bo", "A"), damaged, "\n", line("cy", "A")]), minute(5))
  expect file.roster.tracks.has("bo") and file.roster.tracks.has("cy")
}

test "a last line that was read without its newline is skipped if more is added to it" {
  first = line("ann", "A").trim()
  file = after_reading([first, first + line("bo", "A") + line("cy", "A")])
  expect file.roster.tracks.keys() == ["cy"]
  expect (file.lines.warning(name) else "").starts_with("Skipped 1 line of results.jsonl; line 1: ")
}

test "a report is held back again if the clock is set back to before it" {
  var file = ResultsFile.new()
  file.take_in(line("ann", "A"), minute(5))
  file.take_in(line("ann", "A"), minute(0))
  expect file.roster.tracks.is_empty() and file.roster.held_back_count() == 1
}

type Student = ann | bo
type Minute = Int where 0 <= it <= 3

type Change =
  | report(Student, Minute, passes_a: Bool, has_newline: Bool)
  | newline
  | space
  | junk
  | cut(u8)
  | set_clock(Minute)

test "a board that stays open agrees with a new one, whatever happens to the file and the clock" (
  changes: List<Change>,
) {
  var open = ResultsFile.new(), contents = "", now = minute(0)
  for change in changes.first_items(30) {
    match change {
      :report(student, at_minute, passes_a, has_newline) => {
        contents.add(
          json.encode(report_of(student.name, at_minute, if passes_a { "Ab" } else { "aB" }))
        )
        if has_newline { contents.add("\n") }
      }
      :newline => contents.add("\n")
      :space => contents.add(" \x0c\r")
      :junk => contents.add("oops")
      :cut(count) => contents.truncate(max(contents.size - count, 0))
      :set_clock(at_minute) => now = minute(at_minute)
    }

    var fresh = ResultsFile.new()
    fresh.take_in(contents, now)
    open.take_in(contents, now)
    expect open.roster.tracks == fresh.roster.tracks and open.roster.tests == fresh.roster.tests
    expect open.roster.held_back_count() == fresh.roster.held_back_count()
    expect open.lines.warning(name) == fresh.lines.warning(name)
  }
}

test "README's sample is read, even with a byte-order mark and CR LF" {
  lines = [
    `{"at":"2027-01-08T10:00:00Z","student":"Ann","seat":"B4","kind":"arrived"}`,
    `{"at":"2027-01-08T10:04:30Z","student":"Ann","kind":"no_build"}`,
    `{"at":"2027-01-08T10:06:10Z","student":"Ann","passed":["push"],"failed":["pop","merge"]}`,
  ]
  var file = ResultsFile.new()
  file.take_in(each("", "\u{feff}") + lines.join(each("\n", "\r\n")), minute(30_000_000))
  ann = file.roster.tracks["Ann"]
  expect ann.seat == "B4" and ann.steps == [:no_build, :progress]
  expect ann.failing.keys() == ["pop", "merge"] and file.lines.warning(name) is none
}
