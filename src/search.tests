import ./desk { Desk }
import ./testing/samples { board_at, mark_left, minute, plan_with_seats, report_of, roster_of }

fn find(query: Str) -> Name? {
  var roster = roster_of([("Joanna", ""), ("anna", ""), ("Ann", ""), ("ann", ""), ("Émile", "")])
  roster.add([report_of("bo", 0, "", seat: "B4")], minute(0))
  best_match(query, board_at(0, roster).others, roster)
}

test "a name is found by any part, in any case, and the closest wins" {
  expect find("ann") == "ann" and find("Ann") == "Ann" and find("ANNA") == "anna"
  expect find("oa") == "Joanna" and find("ém") == "Émile"
}

test "a seat finds its student" { expect find("b4") == "bo" }

test "nothing else finds anyone" { expect find("zoe") is none and find("") is none }

test "a seat finds the student who's in it, and not one who has left it" {
  var roster = Roster.new(), desk = Desk.new()
  roster.add([report_of("ann", 0, "", seat: "B4")], minute(0))
  mark_left(edit desk, "ann", roster)
  roster.add([report_of("zoe", 5, "", seat: "B4")], minute(5))
  expect best_match("b4", board_at(5, roster, desk).others, roster) == "zoe"
}

type Student = ann | cy | zoe
type Seat = b4 | c1
type Move = sit(Student, Seat) | leave(Student)

test "a seat finds whoever last used it and hasn't moved or left" (moves: List<Move>) {
  var roster = Roster.new(), desk = Desk.new(), present = List<(Student, Seat)>()
  for index, move in moves.first_items(12) {
    match move {
      :sit(student, seat) => {
        roster.add([report_of(student.name, index, "", seat: seat.name)], minute(index))
        present.retain(((other, _)) => other != student)
        present.push((student, seat))
      }
      :leave(student) => {
        mark_left(edit desk, student.name, roster)
        present.retain(((other, _)) => other != student)
      }
    }

    rows = board_at(index, roster, desk).others
    for seat in Seat.all {
      (student, _) = present.last_where(((_, taken)) => taken == seat) else continue
      expect best_match(seat.name, rows, roster) == student.name
    }
  }
}

test "a listed seat finds its student, unless somebody has been seen in it" {
  listed = plan_with_seats("a", [("zoe", "B4")])
  var roster = Roster.new(), desk = Desk.new()
  expect best_match("b4", board_at(0, roster, desk, listed).others, roster) == "zoe"
  roster.add([report_of("ann", -1, "", seat: "B4")], minute(0))
  expect best_match("b4", board_at(0, roster, desk, listed).others, roster) == "ann"
  mark_left(edit desk, "ann", roster)
  expect best_match("b4", board_at(0, roster, desk, listed).others, roster) == "zoe"
}
