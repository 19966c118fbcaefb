// Opens boards on a simulated machine, and reads their screens. From `shows` on, each check waits a
// few seconds to come true.
import extra/term_ui as ui
import extra/tui
import server/scenarios { HostProcess, becomes_true, start_command }
import /src/report { Name }

const frame_end = "\x1b[?2026l"

pub fn open_board(assistant: Str = "kim", zone: Str? = none) -> HostProcess {
  option = if zone is some(items) { " --zone '{items}'" } else { "" }
  board = start_command("lab --as {assistant}{option}", has_terminal: true)
  expect shows(board, "quit")
  board
}

fn frame_of(board: HostProcess) -> tui.Frame {
  var pane = tui.Pane.new(80, 24, 0)
  _ = pane.push(board.terminal_output().bytes)
  pane.frame(0)
}

pub fn screen(board: HostProcess) -> Text { frame_of(board).text() }

// The student's line in the table, with single spaces between its words.
pub fn row_of(board: HostProcess, student: Str) -> Text {
  lines = screen(board).lines().map(line => line.words().list().join(" "))
  lines.first_where(line => line.starts_with("{student} ")) else ""
}

pub fn highlighted(board: HostProcess) -> Name? {
  Name.of(try ui.highlighted_text(frame_of(board)).words().first())
}

// Whether any frame after the first `seen` bytes of the board's output has no row for the student.
pub fn has_lost_row(board: HostProcess, student: Name, seen: Size) -> Bool {
  output = board.terminal_output()
  var pane = tui.Pane.new(80, 24, 0)
  _ = pane.push(output.bytes[..seen])
  for frame in output[seen..].split_text(frame_end) {
    _ = pane.push(concat([frame, frame_end]))
    if not pane.frame(0).text().contains("\n{student} ") { return true }
  }

  false
}

pub fn shows(board: HostProcess, text: Str) -> Bool {
  becomes_true(3s, () => screen(board).contains(text))
}

pub fn lists(board: HostProcess, student: Str, cells: Str) -> Bool {
  becomes_true(3s, () => row_of(board, student) == "{student} {cells}")
}

pub fn highlights(board: HostProcess, student: Name?) -> Bool {
  becomes_true(3s, () => highlighted(board) == student)
}

// Whether a line of a dialog has just these words.
pub fn has_line(board: HostProcess, words: Str) -> Bool {
  becomes_true(3s, () => screen(board)
    .lines()
    .any(line => { line.words().list().join(" ").contains("│ {words} │") }))
}

pub fn offers(board: HostProcess, student: Str) -> Bool { features(board, "Visit next", student) }

pub fn is_helping(board: HostProcess, student: Str) -> Bool {
  features(board, "been helping", student)
}

pub fn offers_inside(board: HostProcess, student: Str) -> Bool {
  offers(board, student) and not screen(board).contains("outside your zone")
}

pub fn offers_outside(board: HostProcess, student: Str) -> Bool {
  offers(board, student) and screen(board).contains("outside your zone")
}

// Waits for the first line in the panel at the top, which is the offer or the assistant's own
// visit.
fn features(board: HostProcess, title: Str, student: Str) -> Bool {
  becomes_true(3s, () => {
    lines = screen(board).lines().map(line => line.trim())
    lines.find_where(line => line.contains(title)) is some(at)
      and lines[at + 1].starts_with("│ {student} ")
  })
}

// Takes the next student, who has to be this one, and finishes with them.
pub fn visit_next(board: HostProcess, student: Str) {
  board.type_text("n")
  expect is_helping(board, student)
  board.type_text("d")
}
