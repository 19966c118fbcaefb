import ./board { Board, circle, stall }
import ./desk { Desk }
import ./plan { Plan }
import ./report { Report }
import ./roster { Roster }
import ./testing/samples { act, board_at, minute, plan_of, plan_with_seats, report_of, roster_of }
import ./wording

fn need_at(at_minute: Int, submissions: Str, desk: Desk = Desk.new()) -> Duration {
  board_at(at_minute, roster_of([("ann", submissions)]), desk).queue[0].need
}

test "need is the time since progress, plus ten minutes for a circle and five for a stall" {
  expect need_at(16, "Ab") == 15m
  expect need_at(12, stall) == 11m + 5m and need_at(12, circle) == 10m + 10m
}

test "after a visit, need counts from its end, or from later progress" {
  var desk = Desk.new()
  act(edit desk, "kim", :start(["ann"]))
  act(edit desk, "kim", :end(desk.visits["ann"]), at_minute: 2)
  expect need_at(30, "Ab", desk) == 28m and need_at(30, "ab ab Ab", desk) == 27m
}

test "a hand counts as at least twenty minutes, plus the time that it has been up" {
  var desk = Desk.new()
  act(edit desk, "kim", :raise_hand("ann"), at_minute: 2)
  expect need_at(5, "Ab", desk) == 20m + 3m and need_at(31, "Ab", desk) == 30m + 29m
}

test "a report that's held back isn't a result" {
  var roster = Roster.new()
  roster.add([report_of("ann", 30, "A")], minute(20))
  row = board_at(20, roster, plan: plan_of("a", ["ann"])).queue[0]
  expect row.condition is none and row.obstacle is none and not row.is_stuck()
}

table Given | seat: Text?  | is_real: Bool {
  nothing   | none         | false
  empty     | ""           | false
  spaces    | "  "         | false
  wide      | "\t\u{3000}" | false
  a1        | "A1"         | true
  padded    | " B2 "       | true
}

type Results = arrival | no_build | failure

test "a student sits in the last real seat that was given, and is in just that seat's zones" (
  listed: Given,
  reports: List<(Given, Results)>,
) {
  given = plan_with_seats("a", [("ann", listed.seat)])
  var roster = Roster.new(), real = if listed.is_real { listed } else { Given.nothing }
  for index in 0..=min(reports.size, 8) {
    if index > 0 {
      (seat, results) = reports[index - 1]
      report = report_of("ann", index, ["", "!", "a"][Int(results)], seat.seat)
      roster.add([report], minute(index))
      if seat.is_real { real = seat }
    }

    row = board_at(60, roster, plan: given).queue[0]
    expect row.seat == real.seat
    expect row.is_outside(Zone.read("A")) == (real is :padded)
    expect row.is_outside(Zone.read("B")) == (real is :a1)
  }
}

type Gap = Int where 0 <= it <= 20
type Start = Int where -5 <= it <= 50

table Sent | results: Str {
  arrival  | ""
  no_build | "!"
  neither  | "abc"
  only_a   | "Abc"
  only_b   | "aBc"
}

// All that the board makes of Ann's reports.
fn verdict(reports: [Report], starts: Moment?, desk: Desk, now: Moment) -> (Row, Text) {
  given = Plan.of(plan.Draft { exercises: plan_of("abc").exercises, starts })
  var roster = Roster.new()
  roster.add(reports, now)
  snapshot = Snapshot { roster, plan: given, desk, now }
  board = Board.of(snapshot)
  row = (board.queue + board.others)[0]
  (row, wording.reasons(row, snapshot))
}

test "signing in early is the same as signing in at the start, or at an earlier submission" (
  sent: List<(Gap, Sent)>,
  start: Start,
  wait: Gap,
  has_hand: Bool,
) {
  var reports = List<Report>(), desk = Desk.new(), at = 0
  if has_hand { act(edit desk, "kim", :raise_hand("ann")) }
  for (gap, each) in sent.first_items(6) {
    at += gap
    reports.push(report_of("ann", at, each.results))
    now = minute(at + wait)
    first_submission = reports.first_where(report => report.kind is not :arrived)?.at
    begins = min(minute(start), first_submission else minute(start))

    // Until she begins, it's as if she had only just signed in.
    on_time = reports.map(report => Report { ..report, at: max(report.at, min(begins, now)) })
    expect verdict(reports, minute(start), desk, now) == verdict(on_time, none, desk, now)
  }
}
