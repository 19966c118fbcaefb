import ./desk { Action, Departure, Desk }
import ./plan { Plan }
import ./roster { Roster }
import ./testing/moves { Move }
import ./testing/samples { act, board_at, mark_left, minute, plan_of, report_of, roster_of }

pub const circle = "Ab aB Ab aB"
pub const stall = "Ab Ab Ab Ab"

pub fn queue_at(at_minute: Int, roster: Roster, desk: Desk, plan: Plan? = none) -> List<Name> {
  board_at(at_minute, roster, desk, plan).queue.map(row => row.student)
}

test "a student leaves the queue during a visit, and returns five minutes after it" {
  roster = roster_of([("ann", "")])
  var desk = Desk.new()
  act(edit desk, "kim", :start(["ann"]), at_minute: 20)
  expect queue_at(90, roster, desk).is_empty()
  act(edit desk, "kim", :end(desk.visits["ann"]), at_minute: 90)
  expect queue_at(94, roster, desk).is_empty() and queue_at(95, roster, desk) == ["ann"]
}

test "a visit that ended by a clock far in the future doesn't hide a student" {
  var desk = Desk.new()
  act(edit desk, "kim", :start(["ann"]))
  act(edit desk, "kim", :end(desk.visits["ann"]), at_minute: 1_000_000)
  expect queue_at(20, roster_of([("ann", "")]), desk) == ["ann"]
}

test "a hand is offered even if the student has finished, or has never submitted" {
  var desk = Desk.new()
  act(edit desk, "kim", :raise_hand("zoe"), at_minute: 1)
  act(edit desk, "kim", :raise_hand("ann"), at_minute: 2)
  expect queue_at(3, roster_of([("ann", "A")]), desk) == ["zoe", "ann"]
}

// The mark that x wrote before marks counted a student's reports.
fn mark_as_in_an_older_log(edit desk: Desk, student: Name, last_seen: Moment) {
  act(edit desk, "kim", :mark_left(Departure { student, last_seen }), at_minute: 20)
}

test "in a new log or an older one, a student who has left isn't offered until there's a sign of them" {
  var roster = roster_of([("ann", "a")]), desk = Desk.new()
  if each(true, false) {
    mark_left(edit desk, "ann", roster, at_minute: 20)
  } else {
    mark_as_in_an_older_log(edit desk, "ann", last_seen: minute(1))
  }

  expect queue_at(30, roster, desk).is_empty()
  match each("report", "key", "hand") {
    "report" => roster.add([report_of("ann", 30, "a")], minute(30))
    "key" => act(edit desk, "kim", :mark_back("ann"))
    else => for action in [Action.raise_hand("ann"), :lower_hand("ann")] {
      act(edit desk, "kim", action)
    }
  }

  expect queue_at(30, roster, desk) == ["ann"]
}

test "in an older log, a report that's dated before a student left doesn't bring them back" {
  var roster = roster_of([("ann", "a a")]), desk = Desk.new()
  mark_as_in_an_older_log(edit desk, "ann", last_seen: minute(2))
  roster.add([report_of("ann", 1, "a")], minute(30))
  expect board_at(30, roster, desk).others[0].standing == :left
}

test "whatever is done, each student is listed once, and the first can be visited" (
  moves: List<Move>,
) {
  roster = roster_of([("ann", ""), ("bo", stall), ("cy", circle), ("di", "AB")])
  var desk = Desk.new(), now = 10
  for move in moves {
    move.make(edit desk, now)
    if move is :wait { now += 4 }
    board = board_at(now, roster, desk)
    queue = board.queue.map(row => row.student)
    listed = queue + board.others.map(row => row.student)
    expect listed.filter(student => student != "zoe").sorted() == ["ann", "bo", "cy", "di"]
    expect desk.hands.raised.keys().all(student => queue.has(student))
    if queue.first() is some(next) {
      var trial = copy desk
      act(edit trial, "ned", :start([next]), now)
      expect trial.visits.has(next)
    }
  }
}

test "those who aren't waiting are listed by how soon they may be" {
  roster = roster_of([("ann", ""), ("bo", "AB"), ("cy", "a a a a a a A"), ("di", ""), ("ed", "")])
  var desk = Desk.new()
  mark_left(edit desk, "ann", roster)
  act(edit desk, "kim", :start(["di"]))
  act(edit desk, "kim", :end(desk.visits["di"]), at_minute: 19)
  act(edit desk, "kim", :start(["ed"]), at_minute: 19)
  expect board_at(20, roster, desk).others.map(row => row.student)
    == ["ed", "di", "cy", "bo", "ann"]
}

test "a student with no results rests after a visit, and then has their place by name" {
  plan = plan_of("a", ["ann", "bo"])
  var desk = Desk.new()
  act(edit desk, "kim", :start(["ann"]), at_minute: 20)
  expect queue_at(20, Roster.new(), desk, plan) == ["bo"]
  act(edit desk, "kim", :end(desk.visits["ann"]), at_minute: 21)
  expect board_at(25, Roster.new(), desk, plan).others[0].standing == :just_helped
  expect queue_at(26, Roster.new(), desk, plan) == ["ann", "bo"]
}
