import ./desk { Desk }
import ./testing/samples { act, board_at, mark_left, plan_of, roster_of }

// For z, ab and c, in that order: who has passed it, who's on it, and who's stuck on it.
fn counts(students: [(Name, Str)], desk: Desk = Desk.new()) -> List<(Int, Int, Int)> {
  roster = roster_of(students)
  plan = plan_of("z? ab c", ["absent"])
  board = board_at(16, roster, desk, plan)
  tallies(board.queue + board.others, roster, plan)
    .map(each => (each.passed, each.on_it, each.stuck))
}

test "a student with no results is on no exercise, and one who has signed in is on the first" {
  expect counts([]) == [(0, 0, 0), (0, 0, 0), (0, 0, 0)]
  expect counts([("ann", "")]) == [(0, 0, 0), (0, 1, 1), (0, 0, 0)]
}

test "an exercise is passed only while all of its tests are passing" {
  expect counts([("ann", "ZAC"), ("bo", "AB aC")]) == [(1, 0, 0), (0, 2, 1), (2, 0, 0)]
}

test "a student is on their next test's exercise, whatever their obstacle is" {
  expect counts([("ann", "AB !"), ("bo", "ABX x X x")]) == [(0, 0, 0), (2, 0, 0), (0, 2, 2)]
}

test "a student who has finished can be on an optional exercise, but isn't stuck there" {
  expect counts([("ann", "ABCz"), ("bo", "ABC")]) == [(0, 1, 0), (2, 0, 0), (2, 0, 0)]
}

test "a student who's being helped is counted, and one who has left isn't" {
  students: List<(Name, Str)> = [("ann", "AB"), ("bo", "AB")]
  var desk = Desk.new()
  act(edit desk, "kim", :start(["ann"]))
  mark_left(edit desk, "bo", roster_of(students))
  expect counts(students, desk) == [(0, 0, 0), (1, 0, 0), (0, 1, 1)]
}
