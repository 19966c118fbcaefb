// What the screen shows.
import unicode
import extra/term_ui as ui
import extra/tui { Run, Style }
import ./board { Board }
import ./choice
import ./controls
import ./desk { Visit }
import ./dialogs
import ./groups
import ./marks
import ./report { Name }
import ./room
import ./row { Row }
import ./screen_state { ScreenState }
import ./selection { Selection }
import ./snapshot { Snapshot }
import ./wording
import ./zone { Zone }

// All that one assistant's screen is drawn from.
pub data Scene {
  assistant: Name,
  zone: Zone? = none,
  snapshot: Snapshot,
  // False while the other assistants' actions can't be read.
  is_desk_current: Bool = true,
  warnings: List<Text>,
}

const bold = Style { bold: true }
const dim = Style { dim: true }
const recent_steps = 10
const seat_characters = 10
const min_height_for_groups = 11
const heading_gap = 2
const notice_time = 6s

table Column | title: Str {
  student    | "Student"
  seat       | "Seat"
  hand       | "Hand"
  status     | "Status"
  tests      | "Tests"
  recent     | "Recent"
  obstacle   | "Obstacle"
}

fn Column.width(self, scene: Scene, rows: [Row]) -> ui.Length {
  match self {
    :student => :weighted(2)
    :seat => :fixed(seat_width(rows))
    :hand => :fixed(4)
    :status => :fixed(11)
    :tests => :fixed(tests_width(scene))
    :recent => :fixed(recent_steps)
    :obstacle => :weighted(4)
  }
}

// It's measured since a character may take two cells, and short seats leave their room to the rest.
fn seat_width(rows: [Row]) -> Size {
  var width: Size = Column.seat.title.size
  for row in rows {
    seat = row.seat else continue
    width = max(width, tui.display_width(unicode.first_graphemes(seat, seat_characters)))
  }

  width
}

fn tests_width(scene: Scene) -> Size {
  total = scene.snapshot.tests_to_pass().size
  max(Column.tests.title.size, "{total}/{total}".size)
}

pub fn show(edit state: ScreenState, scene: Scene) {
  board = Board.of(scene.snapshot)
  rows = board.queue + board.others
  heading(scene, rows)
  room_banner(edit state, scene, rows)
  own_visit = scene.snapshot.desk.visit_by(scene.assistant)
  if own_visit is some(visit) {
    current_visit(scene, visit, rows)
  } else {
    next_visit(scene, board)
  }

  state.selection.end_if_gone(rows)
  ui.with_size((_, height) => {
    student_table(edit state.selection, scene, rows)
    if height >= min_height_for_groups { group_list(scene, board) }
  })

  for warning in scene.warnings { ui.label(warning, style: Style { color: :yellow }) }
  notice_line(edit state)

  controls.board_keys(
    edit state,
    rows,
    board.queue,
    scene.snapshot.roster,
    is_visiting: own_visit is not none,
  )
  ui.key_help()
  dialogs.find_student(edit state, rows, scene.snapshot.roster)
  dialogs.details(edit state, rows, scene.snapshot)
  dialogs.room_overview(edit state, rows, scene.snapshot)
  dialogs.confirm_call_off(edit state, scene.snapshot.desk)
}

fn notice_line(edit state: ScreenState) {
  notice = state.notice else return
  ui.label(notice, style: Style { color: :red, bold: true })

  // The timer is named after the notice, so a new one gets its full time.
  if ui.after(notice, notice_time) { state.notice = none }
}

fn heading(scene: Scene, rows: [Row]) {
  counts = [
    rows.count(row => row.standing is not :left).with_noun("student", "students"),
    "{rows.count(row => row.is_stuck())} stuck",
    scene.snapshot.desk.hands.raised.size.with_noun("hand", "hands"),
    "{scene.snapshot.desk.visits.size} being helped",
  ]
  title = "{scene.assistant}'s board"
  summary = counts.join(" · ")
  zone = scene.zone else return heading_line(title, summary)

  // The counts leave little room, so a zone that would be cut gets a line of its own.
  ui.with_size(height: :auto, (width, _) => {
    with_zone = "{title} · zone {zone}"
    if tui.display_width(with_zone) + heading_gap + tui.display_width(summary) <= width {
      heading_line(with_zone, summary)
    } else {
      heading_line(title, summary)
      ui.label("zone {zone}", style: bold)
    }
  })
}

fn heading_line(title: Str, summary: Str) {
  ui.row(gap: heading_gap, () => {
    ui.label(title, style: bold, width: :fill)
    ui.label(summary)
  })
}

fn room_banner(edit state: ScreenState, scene: Scene, rows: [Row]) {
  topic = room.topic(rows, scene.snapshot.desk.explained, scene.snapshot.now) else return
  ui.row(gap: 1, padding: (1, 0), style: Style { color: :black, background: :yellow }, () => {
    advice =
      "Explain to the room: {wording.obstacle(topic.obstacle)} for {topic.students.size} students"
    ui.label(advice, width: :fill)
    ui.label("e explained")
  })

  controls.room_key(edit state, topic.obstacle)
}

fn next_visit(scene: Scene, board: Board) {
  ui.panel("Visit next", height: :fixed(4), padding: (1, 0), () => {
    if not scene.is_desk_current {
      return ui.label("Can't tell who is being helped.", style: dim)
    }

    row = choice.next(board.queue, scene.zone)
      else return ui.label("Nobody is waiting for a visit.", style: dim)
    ui.row(gap: 2, () => {
      ui.label(wording.name_and_seat(row), style: bold, width: :fill)
      if row.is_outside(scene.zone) {
        ui.label("outside your zone", style: Style { color: :yellow })
      }
    })

    ui.label(wording.reasons(row, scene.snapshot))
  })
}

fn current_visit(scene: Scene, visit: Visit, rows: [Row]) {
  members = rows.filter(row => row.standing == :being_helped(visit))
  title = "You've been helping for {wording.minutes(scene.snapshot.now - visit.since)}"
  ui.panel(
    title,
    height: :at_most(8),
    padding: (1, 0),
    border_style: Style { color: :green },
    () => {
      ui.text(members.map(row => wording.name_and_seat(row)).join(", "), style: bold)
      ui.label(
        if members is [only] {
          wording.reasons(only, scene.snapshot)
        } else {
          wording.obstacles(members)
        }
      )
    },
  )
}

fn group_list(scene: Scene, board: Board) {
  found = groups.among(board.queue)
  if found.is_empty() or not scene.is_desk_current { return }
  ui.panel(
    "Help together",
    height: :at_most(6),
    padding: (1, 0),
    () => for group in found {
      ui.styled_text(
        [
          Run { text: "{wording.obstacle(group.obstacle)} ({group.students.size}): ", style: bold },
          Run { text: group.students.join(", ") },
        ],
        wraps: false,
      )
    },
  )
}

fn student_table(edit selection: Selection, scene: Scene, rows: [Row]) {
  columns = Column.all.map(column => ui.TableColumn {
    title: column.title,
    width: column.width(scene, rows),
  })

  selection.table(rows, columns, (row, place) => cell(scene, row, Column.all[place]))
}

fn cell(scene: Scene, row: Row, column: Column) -> List<Run> {
  track = scene.snapshot.roster.tracks.get(row.student)
  text: Text = match column {
    :student => row.student
    :seat => row.seat else ""
    :hand => if row.hand is some(hand) {
      if hand.is_due() { "DUE" } else { "up" }
    } else {
      ""
    }
    :status => wording.status(row)
    :tests => {
      (passing, total) = scene.snapshot.count_tests(row.student)
      "{passing}/{total}"
    }
    :recent => return if track is some(known) {
      marks.of(known.steps.last_items(recent_steps))
    } else {
      []
    }
    :obstacle => row.obstacle.map(obstacle => wording.obstacle(obstacle)) else ""
  }

  [Run { text, style: style_of(row, column) }]
}

fn style_of(row: Row, column: Column) -> Style {
  if column is :hand { return Style { color: :cyan, bold: true } }
  if column is not :status { return Style { dim: row.standing is not :waiting } }
  if row.standing is :being_helped(_) | :just_helped { return Style { color: :cyan } }
  if row.standing is :left { return dim }
  match row.condition {
    some(:circling) => Style { color: :red }
    some(:stalled) => Style { color: :yellow }
    some(:silent) => Style { color: :magenta }
    some(:steady) | some(:finished) => Style { color: :green }
    none => dim
  }
}
