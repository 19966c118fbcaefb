// Which student the keys act on. It's the one who was last chosen, or taken by n, and only this
// module can change that.
import extra/term_ui as ui
import extra/tui { Key, Run, Style }
import ./desk { Desk }
import ./report { Name }
import ./row { Row }

// A name and not a position, since the rows move. It's none until somebody is chosen.
pub type Selection { pub readonly student: Name? = none }

pub fn Selection.new() -> Selection { Selection {} }

pub fn Selection.row(self, rows: [Row]) -> read Row? {
  from rows

  rows[try @position(rows)]
}

fn Selection.position(self, rows: [Row]) -> Size? {
  rows.find_where(row => @student == row.student)
}

// The assistant has found this student, or added them, in the search.
pub fn Selection.choose(edit self, student: Name) { @student = student }

// Call this once n has started a visit. The screen may have shown somebody else, so only the desk
// can say whom it took.
pub fn Selection.follow_visit(edit self, desk: Desk, assistant: Name) {
  visit = desk.visit_by(assistant) else return
  @student = desk.students_in(visit).first()
}

// A selection ends with its row, and doesn't come back with it.
pub fn Selection.end_if_gone(edit self, rows: [Row]) {
  if @position(rows) is none { @student = none }
}

// Draws the rows, and lets the assistant choose one with the keys or the mouse. `cell` is given the
// position of a column.
pub fn Selection.table(
  edit self,
  rows: [Row],
  columns: [ui.TableColumn],
  cell: fn(Row, Size) -> List<Run>,
) {
  chosen = if @position(rows) is some(shown) {
    ui.table_list("students", columns, rows.size, shown, (index, column) => {
      ui.styled_text(cell(rows[index], column), wraps: false)
    })
  } else {
    unselected_table(rows, columns, cell) else return
  }

  @student = rows.get(chosen)?.student
}

// A `table_list` always highlights a row, so this draws the top of the same table with none. It
// returns the position that has just been chosen, if one has.
fn unselected_table(
  rows: [Row],
  columns: [ui.TableColumn],
  cell: fn(Row, Size) -> List<Run>,
) -> Size? {
  name = "unselected"
  (first, end) = ui.visible_items(name)
  if first > 0 { ui.scroll_to(name, 0) }  // The wheel was turned on its scrollbar.
  var chosen = first_choice(rows.size, shown: end)
  ui.row(gap: 1, style: Style { bold: true }, () => {
    for column in columns { ui.label(column.title, width: column.width) }
    ui.label("")  // The gap before this is over the list's scrollbar.
  })

  ui.scroll_list(name, rows.size, takes_focus: false, index => {
    row = rows[index]
    ui.row(
      gap: 1,
      () => for place, column in columns {
        ui.styled_text(cell(row, place), wraps: false, width: column.width)
      },
    )

    if ui.is_clicked() { chosen = index }
    if is_wheel_turned() { chosen = 0 }
  })

  chosen
}

// The keys that choose one of `count` rows while nobody is selected, and the first `shown` are on
// the screen.
fn first_choice(count: Size, shown: Size) -> Size? {
  var chosen: Size? = none
  for key in [Key.up, :down] {
    if ui.is_pressed(key, help: "select") { chosen = 0 }
  }

  if ui.is_pressed(:home) or ui.is_pressed(:page_up) { chosen = 0 }
  if ui.is_pressed(:page_down) { chosen = Size.of(shown - 1) }
  if ui.is_pressed(:end) { chosen = Size.of(count - 1) }
  chosen
}

fn is_wheel_turned() -> Bool {
  var is_turned = false
  ui.on_event(event => {
    is_turned = event is :mouse(mouse) and mouse.act is :scroll_up | :scroll_down
    is_turned
  })

  is_turned
}
