import ./board { Board }
import ./desk { Desk }
import ./diagnosis { Condition }
import ./groups
import ./plan { Plan }
import ./room
import ./roster { Roster }
import ./snapshot { Snapshot }

test "the sample opens with something of everything" {
  now = Moment.epoch()
  var roster = Roster.new()
  for line in results(now).lines() { roster.add([report.parse(line)], now) }
  given: Plan? = if each(true, false) { Plan.parse(plan_text(now)) } else { none }
  board = Board.of(Snapshot { roster, plan: given, desk: Desk.new(), now })
  rows = board.queue + board.others
  for condition in Condition.all { expect rows.any(row => row.condition == condition) }
  expect groups.among(board.queue).size >= 2
  expect room.topic(rows, Map(), now)?.obstacle == :cannot_pass("empty_list")
}

test "the sample's plan lists just the tests and the students of its results" {
  reports = results(Moment.epoch()).lines().map(line => report.parse(line))
  given = Plan.parse(plan_text(Moment.epoch()))
  expect given.required == Set.of(reports.flat_map(each => each.passed + each.failed))
  expect Set.of(given.students.keys()) == Set.of(reports.map(each => each.student))
  expect reports.all(each => given.students[each.student].seat == each.seat)
  expect given.starts == reports[0].at
}
