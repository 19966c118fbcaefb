// What each key does, apart from those that choose a row (selection.stet) and those inside a dialog
// (dialogs.stet). Only the keys that make sense now are listened for, or listed in the help.
import extra/term_ui as ui
import ./desk { Departure }
import ./diagnosis { Obstacle }
import ./groups
import ./roster { Roster }
import ./row { Row }
import ./screen_state { ScreenState }

// The help lists the keys in the order that they're listened for.
pub fn board_keys(
  edit state: ScreenState,
  rows: [Row],
  queue: [Row],
  roster: Roster,
  is_visiting: Bool,
) {
  visit_keys(edit state, is_visiting)
  if state.selection.row(rows) is some(row) {
    student_keys(edit state, row, queue, roster, is_visiting)
  }

  if ui.is_pressed(:char('/'), help: "find") { state.query = "" }
  if ui.is_pressed(:char('q'), help: "quit") { ui.quit() }
  if ui.is_pressed(:char('o'), help: "overview") { state.overview = 0 }
}

// The banner names this key itself, so it isn't in the help.
pub fn room_key(edit state: ScreenState, topic: Obstacle) {
  if ui.is_pressed(:char('e')) { state.request = :act(:explain(topic)) }
}

fn visit_keys(edit state: ScreenState, is_visiting: Bool) {
  if is_visiting {
    if ui.is_pressed(:char('d'), help: "done") { state.request = :finish }
  } else if ui.is_pressed(:char('n'), help: "visit next") {
    state.request = :visit_next
  }
}

// The keys that act on the selected student.
fn student_keys(
  edit state: ScreenState,
  row: Row,
  queue: [Row],
  roster: Roster,
  is_visiting: Bool,
) {
  if ui.is_pressed(:char('i'), help: "info") { state.inspecting = row.student }
  if row.standing is :being_helped(visit) {
    if ui.is_pressed(:char('r'), help: "release") { state.calling_off = visit }
    return
  }

  student = row.student
  if not is_visiting and row.standing is not :left and ui.is_pressed(:enter, help: "visit") {
    state.request = :act(:start([student]))
  }

  if not is_visiting and row.standing is :waiting and row.obstacle is some(obstacle) {
    group = groups.sharing(queue, obstacle)
    if group.students.size >= 2 and ui.is_pressed(:char('g'), help: "group") {
      state.request = :act(:start(group.students))
    }
  }

  // Another board may have just lowered a hand that this one shows, so h is always listened for.
  is_up = row.hand is not none
  if ui.is_pressed(:char('h'), help: if is_up { "" } else { "hand up" }) {
    state.request = :act(:raise_hand(student))
  }

  if is_up and ui.is_pressed(:char('l'), help: "hand down") {
    state.request = :act(:lower_hand(student))
  }

  has_left = row.standing is :left
  if not is_up and ui.is_pressed(:char('x'), help: if has_left { "came back" } else { "left" }) {
    track = roster.tracks.get(student)
    state.request =
      :act(if has_left { :mark_back(student) } else { :mark_left(Departure.of(student, track)) })
  }
}
