import json
import system { FakeDisk }
import ./board { Board }
import ./desk { Desk, Entry }
import ./roster { Roster }
import ./testing/samples { minute, report_of }

with Fs, Disk, FileInfo, FileControl = FakeDisk.new()

type Input = results | visits
type Change = record | newline | space | junk | cut(u8)

// Each record is about a student of its own.
fn Input.record(self, student: Name) -> List<u8> {
  match self {
    :results => json.encode(report_of(student, 0, "Ab")).into_bytes()
    :visits => json.encode(Entry { at: minute(0), assistant: "kim", action: :raise_hand(student) })
      .into_bytes()
  }
}

// The checker may leave a blank line, but a board never does.
fn Input.line_count(self, contents: [u8]) -> Int {
  pieces = contents.split('\n').list()
  blank_lines = pieces[..pieces.size - 1].count(piece => piece.trim().is_empty())
  pieces.count(piece => not piece.trim().is_empty()) + if self is :visits { blank_lines } else { 0 }
}

test "a file has a warning just when one of its lines isn't counted" (
  input: Input,
  changes: List<Change>,
) {
  Fs.files["lab/results.jsonl"] = []
  var lab = Lab.open("lab"), contents = List<u8>()
  for index, change in changes.first_items(20) {
    match change {
      :record => contents.extend(input.record("s{index}"))
      :newline => contents.push('\n')
      :space => contents.push(' ')
      :junk => contents.extend("oops")
      :cut(count) => contents.truncate(max(contents.size - count, 0))
    }

    Fs.files["lab/{input.name}.jsonl"] = contents
    lab.refresh()
    counted = lab.results.roster.tracks.size + lab.visits.desk.hands.raised.size
    expect lab.warnings().any(text => text.contains(input.name))
      == (counted < input.line_count(contents))
  }
}

// These lines are as the built program read and wrote them, so they pin the fingerprints.
test "a real mark stands for the reports that it counted, and for no others" {
  arrival = `{"at":"2027-01-08T10:00:00Z","student":"Ann","seat":"B4","kind":"arrived"}`
  run = `{"at":"2027-01-08T10:06:10Z","student":"Ann","passed":["push"],"failed":["pop","merge"]}`
  mark = `{"at":"2027-01-09T03:13:42.256274Z","assistant":"kim","action":{"mark_left":{"student":"Ann","last_seen":"2027-01-08T10:06:10.000Z","counted":{"8f4d2a0fc081c4bc":1,"1e47ee6875be2351":1}}}}`
  entry = json.decode<Entry>(mark)
  var desk = Desk.new(), roster = Roster.new()
  desk.apply(entry)
  roster.add([report.parse(run), report.parse(arrival)], entry.at)
  expect Board.of(Snapshot { roster, plan: none, desk, now: entry.at }).others[0].standing == :left
  roster.add([report.parse(arrival)], entry.at)
  expect Board.of(Snapshot { roster, plan: none, desk, now: entry.at }).queue[0].student == "Ann"
}

test "a real mark that counted reports with blank seats stands" {
  arrival = `{"at":"2027-01-08T10:00:00Z","student":"Ann","seat":"","kind":"arrived"}`
  run = `{"at":"2027-01-08T10:06:10Z","student":"Ann","seat":" ","failed":["push"]}`
  mark = `{"at":"2027-01-09T07:53:23.321491Z","assistant":"kim","action":{"mark_left":{"student":"Ann","last_seen":"2027-01-08T10:06:10.000Z","counted":{"69de5c6f4cb311ad":1,"2cdf163492bc3b11":1}}}}`
  entry = json.decode<Entry>(mark)
  var desk = Desk.new(), roster = Roster.new()
  desk.apply(entry)
  roster.add([report.parse(arrival), report.parse(run)], entry.at)
  expect Board.of(Snapshot { roster, plan: none, desk, now: entry.at }).others[0].standing == :left
}
