import ./board { circle, queue_at, stall }
import ./desk { Desk }
import ./report { Name }
import ./roster { Roster }
import ./testing/samples { act, board_at, minute, plan_of, report_of, roster_of }

test "a circle comes before a stall, and that before a silence, and the rest aren't offered" {
  roster = roster_of([("ann", ""), ("bo", stall), ("cy", circle), ("di", "AB"), ("ed", "a a A")])
  board = board_at(15, roster)
  expect board.queue.map(row => row.student) == ["cy", "bo", "ann"]
  expect board.others.map(row => row.student) == ["ed", "di"]
}

test "a long silence comes before a new circle" {
  var roster = roster_of([("ann", "")])
  for results in circle.words() { roster.add([report_of("bo", 30, results)], minute(30)) }
  expect queue_at(30, roster, Desk.new()) == ["ann", "bo"]
}

test "equal needs go by name, whoever came first" {
  expect queue_at(20, roster_of([("cy", ""), ("ann", ""), ("bo", "")]), Desk.new())
    == ["ann", "bo", "cy"]
}

test "greater needs go ahead of a hand twice, and no more" {
  roster = roster_of([("bo", ""), ("cy", ""), ("di", "")])
  var desk = Desk.new(), visited = List<Name>()
  act(edit desk, "kim", :raise_hand("ann"), at_minute: 60)
  for assistant in ["kim", "lee", "max", "ned"] {
    next = queue_at(60, roster, desk)[0]
    act(edit desk, assistant, :start([next]), at_minute: 60)
    visited.push(next)
  }

  expect visited == ["bo", "cy", "ann", "di"]
}

test "a visit that ended by a clock far in the future doesn't send a student to the back" {
  var roster = roster_of([("ann", "")]), desk = Desk.new()
  roster.add([report_of("bo", 45, "")], minute(45))
  act(edit desk, "kim", :start(["ann"]))
  act(edit desk, "kim", :end(desk.visits["ann"]), at_minute: 1_000_000)
  expect queue_at(60, roster, desk) == ["ann", "bo"]
}

test "a hand that was raised by a clock that's ahead still counts as twenty minutes" {
  var desk = Desk.new()
  act(edit desk, "kim", :raise_hand("zoe"), at_minute: 75)
  expect queue_at(15, roster_of([("ann", "")]), desk) == ["zoe", "ann"]
}

test "15 minutes after the start, those with no results are offered last, by name" {
  roster = roster_of([("zoe", stall)])
  plan = plan_of("ab", ["bo", "zoe", "ann", "Cy"])
  expect queue_at(14, roster, Desk.new(), plan) == ["zoe"]
  expect queue_at(each(15, 1_000_000), roster, Desk.new(), plan) == ["zoe", "Cy", "ann", "bo"]
  expect queue_at(-20, Roster.new(), Desk.new(), plan).is_empty()
}

test "the hand of a student with no results has its usual place" {
  roster = roster_of([("cy", "")])
  plan = plan_of("a", ["ann", "bo"])
  var desk = Desk.new()
  act(edit desk, "kim", :raise_hand("bo"), at_minute: 16)
  expect queue_at(16, roster, desk, plan) == ["bo", "cy", "ann"]
  act(edit desk, "kim", :lower_hand("bo"))
  act(edit desk, "kim", :raise_hand("bo"), at_minute: 30)
  expect queue_at(30, roster, desk, plan) == ["cy", "bo", "ann"]
}
