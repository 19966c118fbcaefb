import ./board { queue_at }
import ./desk { Desk }
import ./plan { Plan }
import ./report { Name }
import ./roster { Roster }
import ./testing/moves { Move, pay_a_visit }
import ./testing/samples { act, board_at, minute, plan_of, plan_with_seats, report_of }

// Each of these arrives a minute after the one before, and never submits.
fn seated(students: [(Name, Text?)]) -> Roster {
  var roster = Roster.new()
  for index, (student, seat) in students {
    roster.add([report_of(student, index, "", seat)], minute(index))
  }

  roster
}

fn next_in(zone: Str, roster: Roster, desk: Desk = Desk.new(), plan: Plan? = none) -> Name? {
  next(board_at(60, roster, desk, plan).queue, Zone.read(zone))?.student
}

test "a zone's first student is next, or else the room's" {
  roster = seated([("ann", "C1"), ("bo", "B2"), ("cy", "A3"), ("di", "B4")])
  expect next_in("A,B", roster) == "bo" and next_in("A", roster) == "cy"
  expect next_in("Z", roster) == "ann" and next_in("Z", Roster.new()) is none
}

test "in a zone, a student with no results is after the whole room, unless their hand is up" {
  roster = seated([("ann", "C1")])
  plan = plan_of("a", ["bo"])
  var desk = Desk.new()
  expect next_in("A", roster, desk, plan) == "ann"
  act(edit desk, "kim", :raise_hand("bo"), at_minute: 60)
  expect next_in("A", roster, desk, plan) == "bo"
}

test "a zone passes over a hand elsewhere twice, and no more" {
  roster = seated([("ann", "C1"), ("bo", "A1"), ("cy", "A2"), ("di", "A3")])
  var desk = Desk.new(), visited = List<Name>()
  act(edit desk, "kim", :raise_hand("ann"), at_minute: 50)
  for assistant in ["kim", "lee", "max", "ned"] {
    student = next_in("A", roster, desk) else panic("somebody is waiting")
    act(edit desk, assistant, :start([student]), at_minute: 60)
    visited.push(student)
  }

  expect visited == ["bo", "cy", "ann", "di"]
}

test "a hand that's due in the zone waits for an earlier one that's due outside it" {
  roster = seated([("ann", "C1"), ("bo", "A1")])
  var desk = Desk.new()
  for student in ["ann", "bo"] { act(edit desk, "kim", :raise_hand(student)) }
  for _ in 0..2 { pay_a_visit(edit desk, "zoe") }
  expect next_in("A", roster, desk) == "ann"
}

test "an earlier hand in the zone goes before one that's due, since that isn't a pass" {
  roster = seated([("ann", "C1"), ("bo", "A1"), ("cy", "A2")])
  var desk = Desk.new()
  for student in ["cy", "ann"] { act(edit desk, "kim", :raise_hand(student), at_minute: 60) }
  act(edit desk, "lee", :start(["cy"]))
  for _ in 0..2 { pay_a_visit(edit desk, "zoe") }
  act(edit desk, "lee", :call_off(desk.visits["cy"]))
  expect queue_at(60, roster, desk) == ["ann", "bo", "cy"] and next_in("A", roster, desk) == "cy"
}

type Area = a | b | c

test "whatever is done, the next is the best of the visits that the desk would allow" (
  moves: List<Move>,
  area: Area,
) {
  seats = Map.of_pairs([("ann", "c"), ("bo", "a"), ("cy", "b"), ("di", "c"), ("zoe", "a")])
  roster = seated([("ann", "c1"), ("bo", "a1"), ("cy", "b1")])
  listed = plan_with_seats("a", [("di", "c2"), ("zoe", "a2")])
  var desk = Desk.new(), now = 20
  for move in moves.first_items(35) {
    move.make(edit desk, now)
    if move is :wait { now += 4 }
    board = board_at(now, roster, desk, listed)
    var allowed = board.queue.map(row => row.student).filter(student => can_visit(desk, student))
    allowed.sort_by(student => {
      has_come = roster.tracks.has(student) or desk.hands.raised.has(student)
      (not has_come, seats[student] != area.name)
    })

    expect next(board.queue, Zone.read(area.name))?.student == allowed.first()
    expect next(board.queue, none)?.student == board.queue.first()?.student
    expect allowed.is_empty() == board.queue.is_empty()
  }
}

fn can_visit(take desk: Desk, student: Name) -> Bool {
  act(edit desk, "ned", :start([student])) catch _ { return false }
  true
}
