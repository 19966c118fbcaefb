// Chooses from the queue whom an assistant should visit next, given their zone.
import ./board { Board }
import ./hands { keeps_turns }
import ./row { Row }
import ./snapshot { Snapshot }
import ./zone { Zone }

pub fn next(queue: [Row], zone: Zone?) -> read Row? {
  // **A zone leaves nobody idle** while anyone is waiting, and offers nobody who isn't.
  claim (result is none) == queue.is_empty()
  claim if result is some(chosen) { queue.has(chosen) }
  claim if zone is none { result == queue.first() }

  first = try queue.first()
  queue.first_where(row => can_go_before(row, first) and not row.is_outside(zone)) else first
}

// A zone can't put someone who hasn't turned up before someone who has. Nor can it pass over a
// hand that's due, since the desk would refuse that visit.
fn can_go_before(row: Row, first: Row) -> Bool {
  if first.hand is some(due) and due.is_due() {
    row.hand is some(hand) and hand.turn <= due.turn
  } else {
    first.is_absent() or not row.is_absent()
  }
}

pub proof fn zone_goes_first(snapshot: Snapshot, zone: Zone?) {
  // **No zone passes over a hand once too often.**
  claim if next(Board.of(snapshot).queue, zone) is some(chosen) {
    keeps_turns(snapshot.desk.hands, [chosen.student])
  }

  // Of the visits that wouldn't, none has a better rank, or the same rank and an earlier place.
  claim {
    board = Board.of(snapshot)
    every i, row in board.queue {
      if next(board.queue, zone) is some(chosen)
          and keeps_turns(snapshot.desk.hands, [row.student]) {
        rank(chosen, zone) < rank(row, zone)
          or (rank(chosen, zone) == rank(row, zone) and any j in 0..=i { board.queue[j] == chosen })
      }
    }
  }
}

// Those with no results and no hand come after everyone else. In each part, the zone goes first.
spec fn rank(row: Row, zone: Zone?) -> Int {
  is_last = row.condition is none and row.hand is none
  is_inside = if zone is some(given) { given.has(row.seat) } else { true }
  (if is_last { 2 } else { 0 }) + (if is_inside { 0 } else { 1 })
}
