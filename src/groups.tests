import ./desk { Desk }
import ./testing/samples { act, board_at, roster_of }

fn groups_at(at_minute: Int, students: [(Name, Str)], desk: Desk) -> List<Group> {
  among(board_at(at_minute, roster_of(students), desk).queue)
}

test "students are grouped by obstacle, with the most pressing first" {
  students: List<(Name, Str)> = [
    ("ann", "Ab"),
    ("bo", "!"),
    ("cy", "Ab"),
    ("di", "! !"),
    ("ed", "ab"),
    ("flo", ""),
    ("gus", ""),
  ]
  expect groups_at(30, students, Desk.new()) == [
    Group { obstacle: :cannot_build, students: ["bo", "di"] },
    Group { obstacle: :cannot_pass("b"), students: ["ann", "cy"] },
  ]
}

test "a student who's being helped is in no group" {
  var desk = Desk.new()
  act(edit desk, "kim", :start(["ann"]))
  expect groups_at(30, [("ann", "a"), ("bo", "a"), ("cy", "a")], desk)
    == [Group { obstacle: :cannot_pass("a"), students: ["bo", "cy"] }]
}

test "students who aren't stuck are grouped only once their hands are up" {
  students: List<(Name, Str)> = [("ann", "a"), ("bo", "a")]
  var desk = Desk.new()
  expect groups_at(2, students, desk).is_empty()
  for (student, _) in students { act(edit desk, "kim", :raise_hand(student)) }
  expect groups_at(2, students, desk).size == 1
}
