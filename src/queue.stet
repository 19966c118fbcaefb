// Puts the students who are waiting in the order that they should be visited.
import ./row { Row }
import ./row_spec { has_no_repeats }

pub fn of(rows: [Row]) -> List<Row> {
  // So those who haven't turned up tie on need, and go by name.
  proved require every row in rows {
    row.condition is not none or row.hand is not none or row.need == 0s
  }

  claim every row in result { rows.has(row) and row.standing is :waiting }
  claim every row in rows {
    if row.standing is :waiting { result.has(row) }
  }

  claim every row in result { due_turn(result[0]) <= due_turn(row) }
  claim every i in 0..result.size {
    every j in 0..i { is_in_order(result[j], result[i]) }
  }

  claim if has_no_repeats(rows) { has_no_repeats(result) }

  var queue = rows.filter(row => row.standing is :waiting)
  queue.sort_by(row => (due_turn(row), row.is_absent(), -row.need, row.student[..]))
  queue
}

// Hands that can't be passed over again go first, in the order that they were raised.
fn due_turn(row: Row) -> Int {
  if row.hand is some(hand) and hand.is_due() { hand.turn } else { Int.max_value() }
}

// Hands that are due go first, as they were raised, and then the greatest need. Those with no
// results and no hand go last, by name.
pub spec fn is_in_order(earlier: Row, later: Row) -> Bool {
  if later.hand is some(hand) and hand.passes >= 2 {
    earlier.hand is some(first) and first.passes >= 2 and first.turn <= hand.turn
  } else if earlier.condition is none and earlier.hand is none {
    later.condition is none and later.hand is none and earlier.student <= later.student
  } else if later.condition is none and later.hand is none {
    true
  } else {
    (earlier.hand is some(first) and first.passes >= 2) or earlier.need >= later.need
  }
}
