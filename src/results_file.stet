// Follows the file that the practice checker adds its reports to.
import io
import ./line_count { LineCount }
import ./report { Report }
import ./roster { Roster }

pub const name = "results.jsonl"

pub type ResultsFile {
  pub readonly roster: Roster = Roster.new(),
  pub readonly lines: LineCount = LineCount.new(),
  // The start of the file, as far as the roster goes. It tells a file that has grown from one that
  // was edited or replaced.
  taken: List<u8> = [],
  stat: io.Stat? = none,
}

pub fn ResultsFile.new() -> ResultsFile { ResultsFile {} }

pub fn ResultsFile.refresh(edit self, folder: Path, now: Moment) {
  @roster.catch_up(now)
  file = io.open("{folder}/{name}")
  stat = file.stat()
  if @stat == stat and now >= @roster.now { return }

  var contents = List<u8>()
  file.read_with(piece => contents.extend(piece))
  @take_in(contents, now)
  @stat = stat
}

// Whether a board that opened now would make the same of the part that's been taken.
fn ResultsFile.still_stands(self, contents: [u8], now: Moment) -> Bool {
  if now < @roster.now or not contents.starts_with(@taken) { return false }
  if @taken.is_empty() or @taken.ends_with("\n") { return true }

  // The last line was read before it had an end, so nothing may have been added to it.
  (rest_of_line, _) = contents[@taken.size..].cut('\n')
  rest_of_line.trim().is_empty()
}

fn ResultsFile.take_in(edit self, contents: [u8], now: Moment) {
  if not @still_stands(contents, now) { self = ResultsFile {} }
  var reports = List<Report>()
  while contents[@taken.size..].cut('\n') is (line, some(_)) {
    read_line(line, edit reports) catch problem { @lines.skip("{problem}") }
    @lines.next_line()
    @taken.extend(line)
    @taken.push('\n')
  }

  // If the last line has no end and can't be read, the checker may still be writing it.
  unended = contents[@taken.size..]
  {
    read_line(unended, edit reports)
    @taken.extend(unended)
  } catch _ {}

  @lines.stop_at(contents[@taken.size..])
  @roster.add(reports, now)
}

fn read_line(line: [u8], edit reports: List<Report>) {
  if not line.trim().is_empty() { reports.push(report.parse(line.trim_end())) }
}
