// What each key does. Only the keys that make sense now are listened for, or listed in the help.
import extra/term_ui as ui
import ./desk { Departure, Visit }
import ./diagnosis { Obstacle }
import ./groups
import ./report { Name }
import ./request { Request }
import ./row { Row }
import ./selection { Selection }
import ./track { Track }

pub data Cursor {
  selection: Selection = Selection.new(),
  // What's typed in the search dialog, while that's open.
  query: Text? = none,
  // The visit that the assistant is being asked whether to call off.
  calling_off: Visit? = none,
  // The student whose details are open.
  inspecting: Name? = none,
  // The position of the selected exercise, while the overview is open.
  overview: Size? = none,
  // Why the last request came to nothing.
  notice: Text? = none,
  // What the last key asked for, until the program takes it.
  request: Request? = none,
}

pub fn visit_keys(edit cursor: Cursor, is_visiting: Bool) {
  if is_visiting {
    if ui.is_pressed(:char('d'), help: "done") { cursor.request = :finish }
  } else if ui.is_pressed(:char('n'), help: "visit next") {
    cursor.request = :visit_next
  }
}

pub fn room_key(edit cursor: Cursor, topic: Obstacle) {
  if ui.is_pressed(:char('e')) { cursor.request = :act(:explain(topic)) }
}

// The keys that act on the selected student.
pub fn student_keys(edit cursor: Cursor, row: Row, queue: [Row], is_visiting: Bool) {
  if ui.is_pressed(:char('i'), help: "info") { cursor.inspecting = row.student }
  if row.standing is :being_helped(visit) {
    if ui.is_pressed(:char('r'), help: "release") { cursor.calling_off = visit }
    return
  }

  student = row.student
  if not is_visiting and row.standing is not :left and ui.is_pressed(:enter, help: "visit") {
    cursor.request = :act(:start([student]))
  }

  if not is_visiting and row.standing is :waiting and row.obstacle is some(obstacle) {
    group = groups.sharing(queue, obstacle)
    if group.students.size >= 2 and ui.is_pressed(:char('g'), help: "group") {
      cursor.request = :act(:start(group.students))
    }
  }

  // Another board may have just lowered a hand that this one shows, so h is always listened for.
  is_up = row.hand is not none
  if ui.is_pressed(:char('h'), help: if is_up { "" } else { "hand up" }) {
    cursor.request = :act(:raise_hand(student))
  }

  if is_up and ui.is_pressed(:char('l'), help: "hand down") {
    cursor.request = :act(:lower_hand(student))
  }
}

pub fn departure_key(edit cursor: Cursor, row: Row, track: Track?) {
  if row.standing is :being_helped(_) or row.hand is not none { return }
  student = row.student
  has_left = row.standing is :left
  if ui.is_pressed(:char('x'), help: if has_left { "came back" } else { "left" }) {
    cursor.request =
      :act(if has_left { :mark_back(student) } else { :mark_left(Departure.of(student, track)) })
  }
}
