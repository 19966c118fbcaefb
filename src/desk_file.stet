// The log of the assistants' actions, from which every board rebuilds the same Desk.
import io
import json
import ./desk { Action, Desk, Entry, Refusal }
import ./line_count { LineCount }
import ./report { Name }

pub const name = "visits.jsonl"

// The screen is frozen while it waits for another board's turn, which is normally a few ms. A
// refresh has to give up well before the next one is due, or no key would ever be read.
const wait_to_refresh = 200ms
const wait_to_act = 2s

// The other boards read back just what one has done.
claim every entry: Entry { json.try_decode<Entry>(json.encode(entry)) == entry }

pub type DeskFile {
  pub readonly desk: Desk = Desk.new(),
  pub readonly lines: LineCount = LineCount.new(),
  // Where the last whole line ends.
  end: Size = 0,
  bookmark: io.Bookmark? = none,
}

// Boards that start together may have to wait for each other's first turns.
pub fn DeskFile.open(folder: Path) -> DeskFile {
  var file = DeskFile {}
  file.bookmark = file.take_turn(folder, wait_to_act).into_bookmark()
  file
}

pub fn DeskFile.refresh(edit self, folder: Path) {
  @bookmark = @take_turn(folder, wait_to_refresh).into_bookmark()
}

// Other boards are locked out from before `choose` sees the desk until its action is on the disk,
// so two assistants who press a key at the same moment act one after the other.
pub fn DeskFile.act(
  edit self,
  folder: Path,
  assistant: Name,
  choose: fn(Desk) -> Action fails Refusal,
) {
  // **Only what the desk has accepted is written,** and it's on the disk if this succeeds.
  claim before io.Appender.add(_, line) {
    last Desk.apply(_, accepted) returned _ and line == json.encode(accepted) + "\n"
  }

  claim if succeeds { io.Appender.add.calls.size == 1 }
  claim after io.Appender.add(_, _) returned _ { io.Appender.sync called }
  claim if succeeds { io.Appender.sync returned _ }

  var log = @take_turn(folder, wait_to_act)
  entry = Entry { at: Clock.now(), assistant, action: choose(@desk) }
  var changed = copy @desk
  changed.apply(entry)

  log.cut_to(@end)  // A crash may have left part of a line.
  log.add(json.encode(entry) + "\n")
  log.sync()
  @desk = changed
  @lines.next_line()
  @end = log.size
  @bookmark = log.into_bookmark()
}

// Locks the log, and reads what other boards have added to it.
fn DeskFile.take_turn(edit self, folder: Path, wait: Duration) -> io.Appender {
  log = io.open_appender("{folder}/{name}", @bookmark.take(), wait: wait)
  if log.change is :same { return log }

  var added = List<u8>()
  log.file.read_with(at: if log.change is :other { 0 } else { @end }, piece => added.extend(piece))
  if log.change is :other { self = DeskFile {} }
  var rest = added[..]
  while rest.cut('\n') is (line, some(after)) {
    @desk.apply(json.decode<Entry>(line)) catch problem { @lines.skip("{problem}") }
    @lines.next_line()
    @end += line.size + 1
    rest = after
  }

  @lines.stop_at(rest)
  log
}
