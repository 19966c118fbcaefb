import ./board { Board }
import ./desk { Departure, Desk }
import ./report { Report }
import ./samples { act, minute, report_of, roster_of }

fn find(query: Str) -> Name? {
  var roster = roster_of([("Joanna", ""), ("anna", ""), ("Ann", ""), ("ann", ""), ("Émile", "")])
  roster.add(Report { ..report_of("bo", 0, ""), seat: "B4" }, minute(0))
  best_match(query, Board.of(roster, Desk.new(), minute(0)).others, roster)
}

test "a name is found by any part, in any case, and the closest wins" {
  expect find("ann") == "ann" and find("Ann") == "Ann" and find("ANNA") == "anna"
  expect find("oa") == "Joanna" and find("ém") == "Émile"
}

test "a seat finds its student" { expect find("b4") == "bo" }

test "nothing else finds anyone" { expect find("zoe") is none and find("") is none }

test "a seat finds the student who's in it, and not one who has left it" {
  var roster = Roster.new(), desk = Desk.new()
  roster.add(Report { ..report_of("ann", 0, ""), seat: "B4" }, minute(0))
  act(edit desk, "kim", :mark_left(Departure { student: "ann", last_seen: minute(0) }))
  roster.add(Report { ..report_of("zoe", 5, ""), seat: "B4" }, minute(5))
  expect best_match("b4", Board.of(roster, desk, minute(5)).others, roster) == "zoe"
}
