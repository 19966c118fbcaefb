import ./desk { Action, Departure, Desk }
import ./plan { Plan }
import ./report { Report }
import ./roster { Roster }
import ./testing/moves { Move }
import ./testing/samples {
  act, board_at, mark_left, minute, plan_of, plan_with_seats, report_of, roster_of,
}
import ./wording
import ./zone { Zone }

pub const circle = "Ab aB Ab aB"
pub const stall = "Ab Ab Ab Ab"

pub fn queue_at(at_minute: Int, roster: Roster, desk: Desk, plan: Plan? = none) -> List<Name> {
  board_at(at_minute, roster, desk, plan).queue.map(row => row.student)
}

test "a circle comes before a stall, and that before a silence, and the rest aren't offered" {
  roster = roster_of([("ann", ""), ("bo", stall), ("cy", circle), ("di", "AB"), ("ed", "a a A")])
  board = board_at(15, roster)
  expect board.queue.map(row => row.student) == ["cy", "bo", "ann"]
  expect board.others.map(row => row.student) == ["ed", "di"]
}

test "a long silence comes before a new circle" {
  var roster = roster_of([("ann", "")])
  for results in circle.words() { roster.add([report_of("bo", 30, results)], minute(30)) }
  expect queue_at(30, roster, Desk.new()) == ["ann", "bo"]
}

test "a student leaves the queue during a visit, and returns five minutes after it" {
  roster = roster_of([("ann", "")])
  var desk = Desk.new()
  act(edit desk, "kim", :start(["ann"]), at_minute: 20)
  expect queue_at(90, roster, desk).is_empty()
  act(edit desk, "kim", :end(desk.visits["ann"]), at_minute: 90)
  expect queue_at(94, roster, desk).is_empty() and queue_at(95, roster, desk) == ["ann"]
}

test "a visit that ended by a clock far in the future doesn't hide a student" {
  var desk = Desk.new()
  act(edit desk, "kim", :start(["ann"]))
  act(edit desk, "kim", :end(desk.visits["ann"]), at_minute: 1_000_000)
  expect queue_at(20, roster_of([("ann", "")]), desk) == ["ann"]
}

test "a hand is offered even if the student has finished, or has never submitted" {
  var desk = Desk.new()
  act(edit desk, "kim", :raise_hand("zoe"), at_minute: 1)
  act(edit desk, "kim", :raise_hand("ann"), at_minute: 2)
  expect queue_at(3, roster_of([("ann", "A")]), desk) == ["zoe", "ann"]
}

test "greater needs go ahead of a hand twice, and no more" {
  roster = roster_of([("bo", ""), ("cy", ""), ("di", "")])
  var desk = Desk.new(), visited = List<Name>()
  act(edit desk, "kim", :raise_hand("ann"), at_minute: 60)
  for assistant in ["kim", "lee", "max", "ned"] {
    next = queue_at(60, roster, desk)[0]
    act(edit desk, assistant, :start([next]), at_minute: 60)
    visited.push(next)
  }

  expect visited == ["bo", "cy", "ann", "di"]
}

// The mark that x wrote before marks counted a student's reports.
fn mark_as_in_an_older_log(edit desk: Desk, student: Name, last_seen: Moment) {
  act(edit desk, "kim", :mark_left(Departure { student, last_seen }), at_minute: 20)
}

test "in a new log or an older one, a student who has left isn't offered until there's a sign of them" {
  var roster = roster_of([("ann", "a")]), desk = Desk.new()
  if each(true, false) {
    mark_left(edit desk, "ann", roster, at_minute: 20)
  } else {
    mark_as_in_an_older_log(edit desk, "ann", last_seen: minute(1))
  }

  expect queue_at(30, roster, desk).is_empty()
  match each("report", "key", "hand") {
    "report" => roster.add([report_of("ann", 30, "a")], minute(30))
    "key" => act(edit desk, "kim", :mark_back("ann"))
    else => for action in [Action.raise_hand("ann"), :lower_hand("ann")] {
      act(edit desk, "kim", action)
    }
  }

  expect queue_at(30, roster, desk) == ["ann"]
}

test "in an older log, a report that's dated before a student left doesn't bring them back" {
  var roster = roster_of([("ann", "a a")]), desk = Desk.new()
  mark_as_in_an_older_log(edit desk, "ann", last_seen: minute(2))
  roster.add([report_of("ann", 1, "a")], minute(30))
  expect board_at(30, roster, desk).others[0].standing == :left
}

test "whatever is done, each student is listed once, and the first can be visited" (
  moves: List<Move>,
) {
  roster = roster_of([("ann", ""), ("bo", stall), ("cy", circle), ("di", "AB")])
  var desk = Desk.new(), now = 10
  for move in moves {
    move.make(edit desk, now)
    if move is :wait { now += 4 }
    board = board_at(now, roster, desk)
    queue = board.queue.map(row => row.student)
    listed = queue + board.others.map(row => row.student)
    expect listed.filter(student => student != "zoe").sorted() == ["ann", "bo", "cy", "di"]
    expect desk.hands.raised.keys().all(student => queue.has(student))
    if queue.first() is some(next) {
      var trial = copy desk
      act(edit trial, "ned", :start([next]), now)
      expect trial.visits.has(next)
    }
  }
}

fn need_at(at_minute: Int, submissions: Str, desk: Desk = Desk.new()) -> Duration {
  board_at(at_minute, roster_of([("ann", submissions)]), desk).queue[0].need
}

test "need is the time since progress, plus ten minutes for a circle and five for a stall" {
  expect need_at(16, "Ab") == 15m
  expect need_at(12, stall) == 11m + 5m and need_at(12, circle) == 10m + 10m
}

test "after a visit, need counts from its end, or from later progress" {
  var desk = Desk.new()
  act(edit desk, "kim", :start(["ann"]))
  act(edit desk, "kim", :end(desk.visits["ann"]), at_minute: 2)
  expect need_at(30, "Ab", desk) == 28m and need_at(30, "ab ab Ab", desk) == 27m
}

test "a hand counts as at least twenty minutes, plus the time that it has been up" {
  var desk = Desk.new()
  act(edit desk, "kim", :raise_hand("ann"), at_minute: 2)
  expect need_at(5, "Ab", desk) == 20m + 3m and need_at(31, "Ab", desk) == 30m + 29m
}

test "equal needs go by name, whoever came first" {
  expect queue_at(20, roster_of([("cy", ""), ("ann", ""), ("bo", "")]), Desk.new())
    == ["ann", "bo", "cy"]
}

test "those who aren't waiting are listed by how soon they may be" {
  roster = roster_of([("ann", ""), ("bo", "AB"), ("cy", "a a a a a a A"), ("di", ""), ("ed", "")])
  var desk = Desk.new()
  mark_left(edit desk, "ann", roster)
  act(edit desk, "kim", :start(["di"]))
  act(edit desk, "kim", :end(desk.visits["di"]), at_minute: 19)
  act(edit desk, "kim", :start(["ed"]), at_minute: 19)
  expect board_at(20, roster, desk).others.map(row => row.student)
    == ["ed", "di", "cy", "bo", "ann"]
}

test "a visit that ended by a clock far in the future doesn't send a student to the back" {
  var roster = roster_of([("ann", "")]), desk = Desk.new()
  roster.add([report_of("bo", 45, "")], minute(45))
  act(edit desk, "kim", :start(["ann"]))
  act(edit desk, "kim", :end(desk.visits["ann"]), at_minute: 1_000_000)
  expect queue_at(60, roster, desk) == ["ann", "bo"]
}

test "a hand that was raised by a clock that's ahead still counts as twenty minutes" {
  var desk = Desk.new()
  act(edit desk, "kim", :raise_hand("zoe"), at_minute: 75)
  expect queue_at(15, roster_of([("ann", "")]), desk) == ["zoe", "ann"]
}

test "15 minutes after the start, those with no results are offered last, by name" {
  roster = roster_of([("zoe", stall)])
  plan = plan_of("ab", ["bo", "zoe", "ann", "Cy"])
  expect queue_at(14, roster, Desk.new(), plan) == ["zoe"]
  expect queue_at(each(15, 1_000_000), roster, Desk.new(), plan) == ["zoe", "Cy", "ann", "bo"]
  expect queue_at(-20, Roster.new(), Desk.new(), plan).is_empty()
}

test "a student with no results rests after a visit, and then has their place by name" {
  plan = plan_of("a", ["ann", "bo"])
  var desk = Desk.new()
  act(edit desk, "kim", :start(["ann"]), at_minute: 20)
  expect queue_at(20, Roster.new(), desk, plan) == ["bo"]
  act(edit desk, "kim", :end(desk.visits["ann"]), at_minute: 21)
  expect board_at(25, Roster.new(), desk, plan).others[0].standing == :just_helped
  expect queue_at(26, Roster.new(), desk, plan) == ["ann", "bo"]
}

test "the hand of a student with no results has its usual place" {
  roster = roster_of([("cy", "")])
  plan = plan_of("a", ["ann", "bo"])
  var desk = Desk.new()
  act(edit desk, "kim", :raise_hand("bo"), at_minute: 16)
  expect queue_at(16, roster, desk, plan) == ["bo", "cy", "ann"]
  act(edit desk, "kim", :lower_hand("bo"))
  act(edit desk, "kim", :raise_hand("bo"), at_minute: 30)
  expect queue_at(30, roster, desk, plan) == ["cy", "bo", "ann"]
}

test "a report that's held back isn't a result" {
  var roster = Roster.new()
  roster.add([report_of("ann", 30, "A")], minute(20))
  row = board_at(20, roster, plan: plan_of("a", ["ann"])).queue[0]
  expect row.condition is none and row.obstacle is none and not row.is_stuck()
}

table Given | seat: Text?  | is_real: Bool {
  nothing   | none         | false
  empty     | ""           | false
  spaces    | "  "         | false
  wide      | "\t\u{3000}" | false
  a1        | "A1"         | true
  padded    | " B2 "       | true
}

type Results = arrival | no_build | failure

test "a student sits in the last real seat that was given, and is in just that seat's zones" (
  listed: Given,
  reports: List<(Given, Results)>,
) {
  given = plan_with_seats("a", [("ann", listed.seat)])
  var roster = Roster.new(), real = if listed.is_real { listed } else { Given.nothing }
  for index in 0..=min(reports.size, 8) {
    if index > 0 {
      (seat, results) = reports[index - 1]
      report = report_of("ann", index, ["", "!", "a"][Int(results)], seat.seat)
      roster.add([report], minute(index))
      if seat.is_real { real = seat }
    }

    row = board_at(60, roster, plan: given).queue[0]
    expect row.seat == real.seat
    expect row.is_outside(Zone.read("A")) == (real is :padded)
    expect row.is_outside(Zone.read("B")) == (real is :a1)
  }
}

type Gap = Int where 0 <= it <= 20
type Start = Int where -5 <= it <= 50

table Sent | results: Str {
  arrival  | ""
  no_build | "!"
  neither  | "abc"
  only_a   | "Abc"
  only_b   | "aBc"
}

// All that the board makes of Ann's reports.
fn verdict(reports: [Report], starts: Moment?, desk: Desk, now: Moment) -> (Row, Text) {
  given = Plan.of(plan.Draft { exercises: plan_of("abc").exercises, starts })
  var roster = Roster.new()
  roster.add(reports, now)
  snapshot = Snapshot { roster, plan: given, desk, now }
  board = Board.of(snapshot)
  row = (board.queue + board.others)[0]
  (row, wording.reasons(row, snapshot))
}

test "signing in early is the same as signing in at the start, or at an earlier submission" (
  sent: List<(Gap, Sent)>,
  start: Start,
  wait: Gap,
  has_hand: Bool,
) {
  var reports = List<Report>(), desk = Desk.new(), at = 0
  if has_hand { act(edit desk, "kim", :raise_hand("ann")) }
  for (gap, each) in sent.first_items(6) {
    at += gap
    reports.push(report_of("ann", at, each.results))
    now = minute(at + wait)
    first_submission = reports.first_where(report => report.kind is not :arrived)?.at
    begins = min(minute(start), first_submission else minute(start))

    // Until she begins, it's as if she had only just signed in.
    on_time = reports.map(report => Report { ..report, at: max(report.at, min(begins, now)) })
    expect verdict(reports, minute(start), desk, now) == verdict(on_time, none, desk, now)
  }
}
