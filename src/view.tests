// A Session runs the view with no terminal.
import ./desk { Desk }
import ./plan { Draft, Plan }
import ./report { Report }
import ./roster { Roster }
import ./testing/keys {
  Key, down, end, enter, escape, home, mouse_down, page_down, page_up, tab, up, wheel_down,
}
import ./testing/moves { Assistant, Move, Student }
import ./testing/samples { act, minute, plan_of, plan_with_seats, report_of, roster_of }

// Kim's board, 20 minutes into a lab.
type Rig {
  roster: Roster,
  zone: Zone? = none,
  plan: Plan? = none,
  desk: Desk = Desk.new(),
  state: ScreenState = ScreenState {},
  session: ui.Session = ui.Session.new((80, 24)),
}

fn Rig.new() -> Rig {
  Rig { roster: roster_of([("ann", "Ab aB Ab aB a a"), ("bo", "Ab"), ("cy", "AB"), ("di", "")]) }
}

fn Rig.snapshot(self) -> Snapshot {
  Snapshot { roster: @roster, plan: @plan, desk: @desk, now: minute(20) }
}

fn Rig.press(edit self, keys: Str) -> tui.Frame {
  scene = Scene {
    assistant: "kim",
    zone: @zone,
    snapshot: Snapshot { roster: @roster, plan: @plan, desk: @desk, now: minute(20) },
    warnings: [],
  }

  @session.send_keys(keys)
  @session.render((edit provider) => with ui.View = edit provider { show(edit @state, scene) })
}

// The screen's lines, with single spaces between their words.
fn Rig.lines(edit self) -> List<Text> {
  @press("").text().lines().map(line => line.words().list().join(" "))
}

fn Rig.selected(edit self) -> Text { ui.highlighted_text(@press("")).words().first() else "" }

test "the screen says whom to visit and why, and lists everyone" {
  var rig = Rig.new()
  lines = rig.lines()
  expect lines[0] == "kim's board 4 students · 3 stuck · 0 hands · 0 being helped"
  expect lines[2..4]
    == ["│ ann │", "│ Going in circles, 4 tries in 18 min. Obstacle: a keeps breaking. │"]
  expect lines[6..10] == [
    "ann circling 1/2 ++xx.. a keeps breaking",
    "di silent 0/2",
    "bo silent 1/2 + b fails",
    "cy finished 2/2 +",
  ]
}

test "a hand shows how often it has been passed over" {
  var rig = Rig.new()
  act(edit rig.desk, "lee", :raise_hand("cy"), at_minute: 17)
  act(edit rig.desk, "lee", :start(["ann"]))
  act(edit rig.desk, "max", :start(["bo"]))
  expect rig.lines().has("│ Hand up for 3 min, passed over 2 of 2 times. Passes every test. │")
  expect rig.lines().has("cy DUE finished 2/2 +") and rig.lines().has("bo with max 1/2 + b fails")
}

test "the selection stays on its student when the rows move" {
  var rig = Rig.new()
  _ = rig.press(home + down)
  expect rig.selected() == "di"
  rig.roster.add([report_of("di", 20, "Ab")], minute(20))
  expect rig.selected() == "di" and rig.lines()[8].starts_with("di")
}

test "a screen of any size can be drawn" (columns: u8, rows: u8, is_empty: Bool) {
  var rig = if is_empty { Rig { roster: Roster.new() } } else { Rig.new() }
  rig.session.resize((Int(columns), Int(rows)))
  _ = rig.press(down)
}

test "a search selects its student, and its letters aren't taken as keys" {
  var rig = Rig.new()
  _ = rig.press("/di{enter}")
  expect rig.selected() == "di" and rig.state.query is none and rig.state.request is none
}

test "Tab gives a hand to a new name, but makes no twin of a known one" {
  var rig = Rig.new()
  _ = rig.press("/ANN{tab}")
  expect rig.state.request is none
  _ = rig.press("e {tab}")
  expect rig.state.request == :act(:raise_hand("ANNe"))
}

test "another assistant's visit can only be called off, and only after y" {
  var rig = Rig.new()
  act(edit rig.desk, "lee", :start(["ann"]))
  _ = rig.press("/ann{enter}{enter}ghxr")
  expect rig.state.request is none and rig.press("").text().contains("End lee's visit?")
  _ = rig.press("y")
  expect rig.state.request == :act(:call_off(rig.desk.visits["ann"]))
}

test "no key asks for a student who's being helped" (choices: List<u8>) {
  var rig = Rig.new()
  for student in ["ed", "flo"] { rig.roster.add([report_of(student, 1, "Ab")], minute(1)) }
  act(edit rig.desk, "lee", :start(["bo"]))
  _ = rig.press("")
  for choice in choices.first_items(40) {
    events = rig.session.active_events()
    rig.session.send_event(events[choice % events.size])
    _ = rig.press("")
    if rig.state.request is some(:act(:start(students))) { expect not students.has("bo") }
  }
}

test "i shows a student's history until Esc" {
  var rig = Rig.new()
  text = rig.press(home + "i").text()
  for part in ["a broke 2 times lately.", "b broke 1 time lately.", "Failing: a", "+ first pass"] {
    expect text.contains(part)
  }

  expect not rig.press(escape).text().contains("Failing")
}

test "a group's visit shows what they have in common" {
  var rig = Rig.new()
  rig.roster.add([report_of("ed", 1, "Ab")], minute(1))
  act(edit rig.desk, "kim", :start(["bo", "ed"]), at_minute: 18)
  expect rig.lines()[1].contains("helping for 2 min")
  expect rig.lines()[2..4] == ["│ bo, ed │", "│ b fails │"]
}

test "on a short screen, the groups give way to the students" {
  var rig = Rig.new()
  rig.roster.add([report_of("ed", 1, "Ab")], minute(1))
  expect rig.press("").text().contains("Help together")
  rig.session.resize((80, 12))
  expect rig.lines().has("ed silent 1/2 + b fails")
}

test "h only raises the selected student's hand, and l lowers it" {
  var rig = Rig.new()
  _ = rig.press("/cy{enter}h")
  expect rig.state.request == :act(:raise_hand("cy"))
  act(edit rig.desk, "kim", :raise_hand("cy"), at_minute: 20)
  expect rig.press("h").text().contains("l hand down")
  expect rig.state.request == :act(:raise_hand("cy"))
  _ = rig.press("l")
  expect rig.state.request == :act(:lower_hand("cy"))
}

test "a hand is shown and offered before the checker has heard of its student" {
  var rig = Rig { roster: roster_of([("ann", "AB")]) }
  act(edit rig.desk, "lee", :raise_hand("zoe"), at_minute: 18)
  expect rig.lines()[2..4] == ["│ zoe │", "│ Hand up for 2 min. │"]
  expect rig.lines().has("zoe up no results 0/2")
}

test "a stall is named on the screen, with its reason" {
  var rig = Rig { roster: roster_of([("ann", "Ab Ab Ab Ab Ab Ab")]) }
  expect rig.lines()[3] == "│ Nothing new from 5 tries in 19 min. Obstacle: b fails. │"
  expect rig.lines().has("ann stalled 1/2 +..... b fails")
}

test "the question after r is dropped at Esc, or once its visit is over" {
  var rig = Rig.new()
  act(edit rig.desk, "lee", :start(["ann"]))
  expect rig.press("/ann{enter}r").text().contains("End lee's visit?")
  if each(true, false) {
    _ = rig.press(escape)
  } else {
    act(edit rig.desk, "lee", :end(rig.desk.visits["ann"]), at_minute: 19)
    act(edit rig.desk, "lee", :start(["ann"]), at_minute: 19)
  }

  expect not rig.press("").text().contains("End lee's visit?")
  _ = rig.press("y")
  expect rig.state.request is none
}

test "x can't mark a student as gone while their hand is up" {
  var rig = Rig.new()
  act(edit rig.desk, "lee", :raise_hand("bo"), at_minute: 20)
  _ = rig.press("/bo{enter}x")
  expect rig.state.request is none
}

test "the banner counts the students who are being helped" {
  var rig = Rig.new()
  for student in ["ed", "flo", "gus"] { rig.roster.add([report_of(student, 1, "Ab")], minute(1)) }
  act(edit rig.desk, "lee", :start(["bo"]))
  expect rig.press("").text().contains("Explain to the room: b fails for 4 students")
}

// Presses the key, and does what it asks for, unless that's refused.
fn Rig.perform(edit self, key: Key) {
  _ = @press(key.typed)
  request = @state.request.take() else return
  action = request.action("kim", @zone, @snapshot()) catch _ { return }
  act(edit @desk, "kim", action, at_minute: 20) catch _ {}
}

test "whatever keys are pressed, a hand comes down just at l or a visit" (keys: List<Key>) {
  var rig = Rig.new()
  for student in ["ann", "cy"] {
    act(edit rig.desk, "lee", :raise_hand(student), at_minute: 19)
  }

  _ = rig.press(home)
  for key in keys.first_items(12) {
    selected = rig.selected()
    before = rig.desk.hands.raised
    rig.perform(key)
    for student, was in before {
      hand = rig.desk.hands.raised.get(student)
      if (key is :lower and student == selected) or rig.desk.visits.has(student) {
        expect hand is none
      } else {
        expect hand?.turn == was.turn and hand?.raised_at == was.raised_at
      }
    }
  }
}

test "whatever came before, r puts its students' rows back as they were, and no other" (
  moves: List<Move>,
) {
  var rig = Rig.new(), before_visit = Map<Name, Row>()
  rig.roster.add([report_of("zoe", 0, "")], minute(0))
  for index, move in moves.first_items(18) {
    for student, row in rig.rows() {
      if not rig.desk.visits.has(student) { before_visit[student] = row }
    }

    move.make(edit rig.desk, at_minute: index)
  }

  var expected = rig.rows()
  visit = rig.desk.visit_by(each(Assistant.all).name) else return
  students = rig.desk.students_in(visit)
  for student in students { expected[student] = before_visit[student] }
  _ = rig.press("/{students[0]}{enter}")
  rig.perform(:call_off)
  expect rig.rows() == expected
}

fn Rig.rows(self) -> Map<Name, Row> {
  board = Board.of(@snapshot())
  Map.of(board.queue + board.others, row => (row.student, row))
}

type Minute = Int where 0 <= it <= 4
data Line { at: Minute, passes: Bool }
type Change = add(Line) | remove(u8) | reverse_file | set_clock(Minute)

fn anns_roster(file: [Line], now: Minute) -> Roster {
  var roster = Roster.new()
  roster.add(
    file.map(line => report_of("ann", line.at, if line.passes { "Ab" } else { "ab" })),
    minute(now),
  )
  roster
}

test "after x, a student is back just while a report counts that didn't then" (
  lines: List<Line>,
  marked_at: Minute,
  changes: List<Change>,
) {
  var file = [Line { at: 0, passes: true }] + lines.first_items(6), now = marked_at
  var rig = Rig { roster: anns_roster(file, now) }
  counted = file.filter(line => line.at <= now)
  _ = rig.press(home)
  rig.perform(:leave)
  expect rig.rows()["ann"].standing == :left
  for change in changes.first_items(12) {
    match change {
      :add(line) => file.push(line)
      :remove(index) => if not file.is_empty() { _ = file.remove(index % file.size) }
      :reverse_file => file.reverse()
      :set_clock(at) => now = at
    }

    var is_back = false, unmatched = copy counted
    for line in file.filter(line => line.at <= now) {
      if unmatched.find(line) is some(index) { _ = unmatched.remove(index) } else { is_back = true }
    }

    rig.roster = anns_roster(file, now)
    if rig.rows().get("ann") is some(row) { expect (row.standing is not :left) == is_back }
  }
}

test "at 80 columns, two seats in one room can be told apart" {
  var rig = Rig.new()
  for (student, seat) in [("ann", "lab2-07"), ("bo", "lab2-31")] {
    rig.roster.add([report_of(student, 10, "", seat)], minute(10))
  }

  expect rig.lines().has("ann lab2-07 circling 1/2 ++xx.. a keeps breaking")
  expect rig.lines().has("bo lab2-31 silent 1/2 + b fails")
}

table Letter | text: Str {
  plain      | "b"
  digit      | "7"
  accented   | "e\u{301}"
  wide       | "室"
}

test "any seat of up to 10 characters is shown whole, however long the other cells are" (
  letters: List<Letter>,
  extra_columns: u8,
) {
  seat = letters.first_items(10).map(letter => letter.text).join("")
  var rig = Rig.new()
  long: Name = "z{"x".repeat(90)}"
  rig.roster.add(
    [
      report_of("cy", 10, "", seat),
      Report { ..report_of(long, 10, "a", seat: long), failed: [long] },
    ],
    minute(10),
  )
  rig.session.resize((80 + each(0, Int(extra_columns)), 24))
  expect rig.lines().any(line => line.starts_with("cy {seat}"))
}

test "a second x, or a report of any date, brings back a student who had no results" {
  var rig = Rig { roster: Roster.new(), plan: plan_of("a", ["ann"]) }
  _ = rig.press(home)
  rig.perform(:leave)
  expect rig.rows()["ann"].standing == :left
  if each(true, false) {
    rig.perform(:leave)
  } else {
    rig.roster.add([report_of("ann", each(-5, 0, 1), each("", "!", "a"))], minute(20))
  }

  expect rig.rows()["ann"].standing == :waiting
}

test "whatever keys are pressed, each student on the class list has one row" (
  keys: List<Key>,
  listed: Set<Student>,
) {
  names = listed.union(Set.of([Student.zoe])).map(student => Name(student.name))
  var rig = Rig { roster: roster_of([("ann", "Ab"), ("bo", "")]), plan: plan_of("ab", names) }
  _ = rig.press(home)
  for key in keys.first_items(12) {
    rig.perform(key)
    lines = rig.lines()
    for student in names {
      expect lines.count(line => line.starts_with("{student} ")) == 1
    }
  }
}

test "a listed seat of 10 characters is shown whole" {
  var rig = Rig.new()
  rig.plan = plan_with_seats("ab", [("zoe", "lab2-row07")])
  expect rig.lines().has("zoe lab2-row07 no results 0/2")
}

fn thirty_exercises() -> Plan {
  exercises =
    List.filled_by(30, number => plan.Exercise { name: "part{number}", tests: ["t{number}"] })
  Plan.of(Draft { exercises })
}

test "30 exercises can all be read on 24 rows, even if the plan then shrinks" {
  var rig = Rig.new(), seen = ""
  rig.plan = thirty_exercises()
  _ = rig.press("o")
  key = each(down, page_down)
  for _ in 0..30 {
    seen.add(rig.lines().join("\n"))
    _ = rig.press(key)
  }

  for number in 1..30 { expect seen.contains("│ part{number} 0 0 0 ") }
  expect seen.contains("│ part0 0 4 4 ")
  rig.plan = plan_of("ab")
  expect rig.lines().any(line => line.contains("│ ab 1 3 3 │"))
}

test "the overview can be drawn at any size, and takes the board's keys" (columns: u8, rows: u8) {
  var rig = Rig.new()
  rig.plan = thirty_exercises()
  rig.session.resize((Int(columns), Int(rows)))
  _ = rig.press("{home}o{down}nhx{enter}")
  expect rig.state.request is none
}

test "at 80 columns, the fullest help still has q on its first line" {
  var rig = Rig.new()
  rig.roster.add([report_of("ed", 1, "Ab")], minute(1))
  _ = rig.press("/bo{enter}")
  expect rig.lines().any(line => line.contains("g group") and line.contains("q quit"))
  expect rig.lines().join(" ").contains("o overview")
}

test "a zone that doesn't fit beside the counts has a line of its own" {
  var rig = Rig.new()
  counts = "4 students · 3 stuck · 0 hands · 0 being helped"
  rig.zone = Zone.read("lab2-0, lab21")
  expect rig.lines()[0] == "kim's board · zone lab2-0,lab21 {counts}"
  expect rig.lines()[1].contains("Visit next")
  rig.zone = Zone.read("lab2-0, lab2-1")
  expect rig.lines()[0..2] == ["kim's board {counts}", "zone lab2-0,lab2-1"]
}

test "no zone or name is so long that it hides the students, or the words outside your zone" {
  var rig = Rig.new()
  rig.zone = Zone.read("A,".repeat(1000) + "B")
  rig.roster.add([report_of("z{"x".repeat(90)}", -60, "", seat: "C1")], minute(20))
  act(edit rig.desk, "lee", :start(["ann", "bo", "di"]))
  expect rig.lines()
    .any(line => line.starts_with("│ zxx") and line.ends_with("outside your zone │"))
  expect rig.lines().has("cy finished 2/2 +")
}

test "a screen with a zone can be drawn at any size" (columns: u8, rows: u8) {
  var rig = Rig.new()
  rig.zone = Zone.read("A,室")
  rig.session.resize((Int(columns), Int(rows)))
  _ = rig.press(down)
}

fn crowded_rig(students: Int) -> Rig {
  Rig {
    roster: roster_of(List.filled_by(students, number => (Name("s{number.zero_pad(2)}"), "A"))),
  }
}

test "until somebody is selected the table is the same, at any size, but for the highlight" (
  columns: u8,
  rows: u8,
  students: u8,
) {
  var rig = crowded_rig(students)
  rig.roster.add([report_of("z{"x".repeat(90)}", 1, "aBc", seat: "室7")], minute(1))
  rig.session.resize((80 + Int(columns), 12 + Int(rows)))
  expect rig.selected() == ""
  before = rig.press("").text()
  expect rig.press(home).text().lines()[..10] == before.lines()[..10] and rig.selected() != ""
}

test "the titles don't move when somebody is selected, however the width is shared out" {
  var rig = Rig.new()
  rig.session.resize((each(80..86), 24))
  before = rig.press("").text()
  expect rig.press(home).text().lines()[5] == before.lines()[5]
}

test "with nobody selected, the arrows, Home and the wheel choose the top row, and others theirs" {
  var rig = crowded_rig(40)
  (keys, student) = each(
    (down, "s00"),
    (up, "s00"),
    (home, "s00"),
    (end, "s39"),
    (page_up, "s00"),
    (page_down, "s16"),  // This is the last row on the screen.
    (wheel_down(1, 8), "s00"),
    (mouse_down(1, 6), "s00"),
    (mouse_down(69, 8), "s02"),
  )
  expect rig.selected() == ""
  _ = rig.press(keys)
  expect rig.selected() == student
}

test "once the selected row has gone, the table keeps to its top, even if that row comes back" {
  var rig = crowded_rig(40)
  _ = rig.press("/s39{enter}")
  expect rig.selected() == "s39" and not rig.lines()[6].starts_with("s00")
  for students in [39, 40] {
    rig.roster = crowded_rig(students).roster
    expect rig.selected() == "" and rig.lines()[6].starts_with("s00")
  }

  _ = rig.press(wheel_down(79, 8))  // This is on the scrollbar.
  expect rig.lines()[6].starts_with("s00")
}

test "a new board draws its top row like any other, under a dialog too" {
  var rig = crowded_rig(3)
  lines = rig.press(each("", "/")).runs()
  expect lines[6].map(run => run.style) == lines[7].map(run => run.style)
}

test "no key, click or turn of the wheel selects a student behind a dialog" {
  var rig = crowded_rig(40)
  rig.plan = thirty_exercises()
  _ = rig.press(each("/", "o"))
  _ = rig.press(each(down, home, end, page_down, mouse_down(1, 7), wheel_down(1, 7)))
  expect rig.state.selection.student is none
}
