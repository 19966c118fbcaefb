import ./board { Board }
import ./desk { Desk }
import ./diagnosis { Condition }
import ./groups
import ./room
import ./roster { Roster }

test "the sample opens with something of everything" {
  now = Moment.epoch()
  var roster = Roster.new()
  for line in results(now).lines() { roster.add([report.parse(line)], now) }
  board = Board.of(roster, none, Desk.new(), now)
  rows = board.queue + board.others
  for condition in Condition.all { expect rows.any(row => row.condition == condition) }
  expect groups.among(board.queue).size >= 2
  expect room.topic(rows, Map(), now)?.obstacle == :cannot_pass("empty_list")
}
