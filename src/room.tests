import ./desk { Action, Desk }
import ./report { Name }
import ./roster { Roster }
import ./testing/samples { act, board_at, mark_left, minute, plan_of, roster_of }

// Each pair is a number of students, and what each of them submitted as the lab began.
fn roster_with(crowds: [(Int, Str)]) -> Roster {
  var students = List<(Name, Str)>()
  for (count, submissions) in crowds {
    for _ in 0..count { students.push(("s{students.size}", submissions)) }
  }

  roster_of(students)
}

fn topic_at(at_minute: Int, crowds: [(Int, Str)], desk: Desk = Desk.new()) -> Obstacle? {
  board = board_at(at_minute, roster_with(crowds), desk)
  topic(board.queue + board.others, desk.explained, minute(at_minute))?.obstacle
}

test "it takes four stuck students" {
  expect topic_at(30, [(3, "Ab")]) is none and topic_at(30, [(4, "Ab")]) == :cannot_pass("b")
  expect topic_at(2, [(40, "Ab")]) is none
}

test "they have to be a quarter of those who haven't finished" {
  expect topic_at(30, [(4, "Ab"), (12, ""), (50, "AB")]) == :cannot_pass("b")
  expect topic_at(30, [(4, "Ab"), (13, "")]) is none
}

test "the most common obstacle goes first, and gets ten minutes once it's explained" {
  crowds: List<(Int, Str)> = [(4, "!"), (5, "Ab")]
  var desk = Desk.new()
  expect topic_at(30, crowds, desk) == :cannot_pass("b")
  act(edit desk, "kim", :explain(:cannot_pass("b")), at_minute: 30)
  expect topic_at(39, crowds, desk) == :cannot_build
  expect topic_at(40, crowds, desk) == :cannot_pass("b")
}

test "visiting some of them doesn't make the obstacle less common" {
  var desk = Desk.new()
  act(edit desk, "kim", :start(["s0"]))
  expect topic_at(30, [(4, "Ab")], desk) == :cannot_pass("b")
}

fn topic_once_s0_has_left(crowds: [(Int, Str)]) -> Obstacle? {
  var desk = Desk.new()
  mark_left(edit desk, "s0", roster_with(crowds))
  topic_at(30, crowds, desk)
}

test "a student who has left counts neither as stuck nor as working" {
  expect topic_once_s0_has_left([(4, "Ab")]) is none
  expect topic_once_s0_has_left([(13, ""), (4, "Ab")]) == :cannot_pass("b")
}

test "students with no results count only while their hands are up or they're being helped" {
  roster = roster_of([("a", ""), ("b", ""), ("c", ""), ("d", "")])
  absent = List.filled_by(13, number => Name("s{number}"))
  var desk = Desk.new()
  for student in absent[1..] { act(edit desk, "kim", :raise_hand(student)) }
  for has_topic in [true, false] {
    board = board_at(30, roster, desk, plan_of("x", absent))
    expect (topic(board.queue + board.others, Map(), minute(30)) is not none) == has_topic
    if has_topic {
      act(edit desk, "kim", each(Action.raise_hand("s0"), :start(["s0"])))
    }
  }
}
