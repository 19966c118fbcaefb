// The questions that open over the board.
import unicode
import extra/term_ui as ui
import extra/tui { Style }
import ./desk { Desk }
import ./marks
import ./overview { Tally }
import ./report { Name }
import ./roster { Roster }
import ./row { Row }
import ./screen_state { ScreenState }
import ./search
import ./snapshot { Snapshot }
import ./track { Track }
import ./wording

// A hand can go up before the checker has heard of its student, so any name can be given one.
pub fn find_student(edit state: ScreenState, rows: [Row], roster: Roster) {
  edit query = state.query else return
  var is_closing = false
  ui.dialog("find", "Find a name or a seat", () => {
    is_entered = ui.text_input("query", edit query)
    typed = unicode.trim(query)
    found = search.best_match(typed, rows, roster)
    shown = rows.first_where(row => found == row.student)
    ui.label(if shown is some(row) { wording.name_and_seat(row) } else { "" })
    if is_entered and found is some(student) {
      state.selection.choose(student)
      is_closing = true
    }

    if Name.of(typed) is some(student)
        and search.is_new(student, rows)
        and ui.is_pressed(:tab, help: "add with a hand up") {
      state.selection.choose(student)
      state.request = :act(:raise_hand(student))
      is_closing = true
    }

    if ui.is_pressed(:escape, help: "cancel") { is_closing = true }
    ui.key_help()
  })

  if is_closing { state.query = none }
}

pub fn details(edit state: ScreenState, rows: [Row], snapshot: Snapshot) {
  row = rows.first_where(each => state.inspecting == each.student) else {
    state.inspecting = none
    return
  }

  ui.dialog("details", wording.name_and_seat(row), width: :percent(90), gap: 1, () => {
    ui.text(wording.reasons(row, snapshot))
    track = snapshot.roster.tracks.get(row.student)
    if snapshot.plan is some(given) { ui.text(wording.exercises(given, track)) }
    if track is some(known) { history(known) }
    if ui.is_pressed(:escape, help: "close") { state.inspecting = none }
    ui.key_help()
  })
}

fn history(track: Track) {
  ui.column(() => {
    ui.styled_text(marks.of(track.steps))
    ui.text(marks.legend(), style: Style { dim: true })
  })

  ui.column(() => {
    for name, count in track.breaks {
      ui.text("{name} broke {count.with_noun("time", "times")} lately.")
    }

    if not track.failing.is_empty() { ui.text("Failing: {track.failing.keys().join(", ")}") }
  })
}

pub fn room_overview(edit state: ScreenState, rows: [Row], snapshot: Snapshot) {
  selected = state.overview else return
  height: ui.Length = if snapshot.plan is none { :fit } else { :percent(90) }
  ui.dialog("overview", "How far the room has got", width: :percent(90), height: height, () => {
    if snapshot.plan is some(given) {
      state.overview = tally_table(overview.tallies(rows, snapshot.roster, given), selected)
    } else {
      ui.text("There's no plan for this lab.")
    }

    if ui.is_pressed(:escape, help: "close") { state.overview = none }
    ui.key_help()
  })
}

// Returns the position of the selected row.
fn tally_table(tallies: [Tally], selected: Size) -> Size {
  columns = [
    ui.TableColumn { title: "Exercise" },
    ui.TableColumn { title: "Passed", width: :fixed(8) },
    ui.TableColumn { title: "On it", width: :fixed(8) },
    ui.TableColumn { title: "Stuck", width: :fixed(8) },
  ]
  ui.table_list("exercises", columns, tallies.size, selected, (index, column) => {
    tally = tallies[index]
    cells: List<Text> = [tally.exercise, "{tally.passed}", "{tally.on_it}", "{tally.stuck}"]
    ui.label(cells[column])
  })
}

// An assistant who goes home without finishing a visit would otherwise keep its students for good.
pub fn confirm_call_off(edit state: ScreenState, desk: Desk) {
  visit = state.calling_off else return
  students = desk.students_in(visit)
  if students.is_empty() {  // It ended while the question was open.
    state.calling_off = none
    return
  }

  ui.dialog("call_off", "End {visit.assistant}'s visit?", () => {
    ui.text("Do this only if {visit.assistant} is no longer with {students.join(", ")}.")
    ui.text("It won't count as help.")
    if ui.is_pressed(:char('y'), help: "end it") {
      state.request = :act(:call_off(visit))
      state.calling_off = none
    }

    if ui.is_pressed(:escape, help: "cancel") { state.calling_off = none }
    ui.key_help()
  })
}
