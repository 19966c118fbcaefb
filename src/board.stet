// Gives everyone a row, and says whom to visit next.
import ./hands { keeps_turns }
import ./report { Name }
import ./row { Row }
import ./row_spec {
  condition_of, counts_the_wait, has_no_repeats, is_faithful, is_missed, is_unattended, needs_visit,
}
import ./snapshot { Snapshot }
import ./zone { Zone }

// `queue` has the students to visit, in order, and `others` has everyone else.
pub data Board { queue: List<Row>, others: List<Row> }

pub fn Board.of(snapshot: Snapshot) -> Board {
  // **A student who's being helped isn't offered.**
  claim every row in result.queue { not snapshot.desk.visits.has(row.student) }

  // Every hand is offered, and so is everyone who's stuck, unless they've just had a visit or
  // have left.
  claim every student, _ in snapshot.desk.hands.raised {
    result.queue.any(row => row.student == student)
  }

  claim every student, track in snapshot.roster.tracks {
    if condition_of(track, snapshot).is_stuck and is_unattended(student, snapshot) {
      result.queue.any(row => row.student == student)
    }
  }

  // So is a student on the class list who hasn't turned up.
  claim every student: Name {
    if is_missed(student, snapshot) { result.queue.any(row => row.student == student) }
  }

  // Nobody else is offered, and nobody twice.
  claim every row in result.queue { needs_visit(row.student, snapshot) }
  claim has_no_repeats(result.queue)

  // Every student has a row, which says what their results and the desk do.
  claim every student, _ in snapshot.roster.tracks {
    result.queue.any(row => row.student == student)
      or result.others.any(row => row.student == student)
  }

  // **Everyone on the class list is on the board, exactly once.**
  claim if snapshot.plan is some(given) {
    every student, _ in given.students {
      result.queue.any(row => row.student == student)
        != result.others.any(row => row.student == student)
    }
  }

  claim has_no_repeats(result.others)

  // Nobody has a row without results, a hand, a visit or a place on the class list.
  claim every row in result.others { is_known(row.student, snapshot) }

  claim every row in result.queue { is_faithful(row, snapshot) }
  claim every row in result.others { is_faithful(row, snapshot) and row.standing is not :waiting }

  // The queue is in order of need, apart from the hands that are due and those who haven't turned
  // up.
  claim every i in 0..result.queue.size {
    every j in 0..i { is_in_order(result.queue[j], result.queue[i]) }
  }

  // **Nobody's wait is made light of,** whatever the other boards' clocks said.
  claim every row in result.queue { counts_the_wait(row, snapshot) }

  // The first offer never passes over a hand once too often.
  claim if result.queue.size > 0 { keeps_turns(snapshot.desk.hands, [result.queue[0].student]) }

  rows = all_rows(snapshot)
  queue = queue_from(rows)
  var others = rows.filter(row => row.standing is not :waiting)
  others.sort_by(row => (place_among_others(row), row.student[..]))
  Board { queue, others }
}

// Whom an assistant with this zone should visit next.
pub fn Board.next(self, zone: Zone?) -> read Row? {
  // **A zone leaves nobody idle** while anyone is waiting, and offers nobody who isn't.
  claim (result is none) == @queue.is_empty()
  claim if result is some(next) { @queue.has(next) }
  claim if zone is none { result == @queue.first() }

  first = try @queue.first()
  @queue.first_where(row => can_go_before(row, first) and not row.is_outside(zone)) else first
}

// A zone can't put someone who hasn't turned up before someone who has. Nor can it pass over a
// hand that's due, since the desk would refuse that visit.
fn can_go_before(row: Row, first: Row) -> Bool {
  if first.hand is some(due) and due.is_due() {
    row.hand is some(hand) and hand.turn <= due.turn
  } else {
    first.is_absent() or not row.is_absent()
  }
}

pub proof fn zone_goes_first(snapshot: Snapshot, zone: Zone?) {
  // **No zone passes over a hand once too often.**
  claim if Board.of(snapshot).next(zone) is some(next) {
    keeps_turns(snapshot.desk.hands, [next.student])
  }

  // Of the visits that wouldn't, none has a better rank, or the same rank and an earlier place.
  claim {
    board = Board.of(snapshot)
    every i, row in board.queue {
      if board.next(zone) is some(next) and keeps_turns(snapshot.desk.hands, [row.student]) {
        rank(next, zone) < rank(row, zone)
          or (rank(next, zone) == rank(row, zone) and any j in 0..=i { board.queue[j] == next })
      }
    }
  }
}

// Those with no results and no hand come after everyone else. In each part, the zone goes first.
spec fn rank(row: Row, zone: Zone?) -> Int {
  is_last = row.condition is none and row.hand is none
  is_inside = if zone is some(given) { given.has(row.seat) } else { true }
  (if is_last { 2 } else { 0 }) + (if is_inside { 0 } else { 1 })
}

spec fn is_known(student: Name, snapshot: Snapshot) -> Bool {
  snapshot.roster.tracks.has(student)
    or snapshot.desk.hands.raised.has(student)
    or snapshot.desk.visits.has(student)
    or (snapshot.plan is some(given) and given.students.has(student))
}

// Hands that are due go first, as they were raised, and then the greatest need. Those with no
// results and no hand go last, by name.
spec fn is_in_order(earlier: Row, later: Row) -> Bool {
  if later.hand is some(hand) and hand.passes >= 2 {
    earlier.hand is some(first) and first.passes >= 2 and first.turn <= hand.turn
  } else if earlier.condition is none and earlier.hand is none {
    later.condition is none and later.hand is none and earlier.student <= later.student
  } else if later.condition is none and later.hand is none {
    true
  } else {
    (earlier.hand is some(first) and first.passes >= 2) or earlier.need >= later.need
  }
}

fn queue_from(rows: [Row]) -> List<Row> {
  // So those who haven't turned up tie on need, and go by name.
  proved require every row in rows {
    row.condition is not none or row.hand is not none or row.need == 0s
  }

  claim every row in result { rows.has(row) and row.standing is :waiting }
  claim every row in rows {
    if row.standing is :waiting { result.has(row) }
  }

  claim every row in result { due_turn(result[0]) <= due_turn(row) }
  claim every i in 0..result.size {
    every j in 0..i { is_in_order(result[j], result[i]) }
  }

  claim if has_no_repeats(rows) { has_no_repeats(result) }

  var queue = rows.filter(row => row.standing is :waiting)
  queue.sort_by(row => (row.is_absent(), -row.need, row.student[..]))
  queue.sort_by(row => due_turn(row))
  queue
}

// Hands that can't be passed over again go first, in the order that they were raised.
fn due_turn(row: Row) -> Int {
  if row.hand is some(hand) and hand.is_due() { hand.turn } else { Int.max_value() }
}

fn place_among_others(row: Row) -> Int {
  match row.standing {
    :waiting | :being_helped(_) => 0
    :just_helped => 1
    :fine => if row.condition == :finished { 3 } else { 2 }
    :left => 4
  }
}

fn all_rows(snapshot: Snapshot) -> List<Row> {
  claim every row in result { is_faithful(row, snapshot) }
  claim every row in result { counts_the_wait(row, snapshot) }
  claim every student, _ in snapshot.roster.tracks { result.any(row => row.student == student) }
  claim every student, _ in snapshot.desk.hands.raised { result.any(row => row.student == student) }
  claim if snapshot.plan is some(given) {
    every student, _ in given.students { result.any(row => row.student == student) }
  }

  claim every row in result { is_known(row.student, snapshot) }
  claim has_no_repeats(result)

  var students = Set.of(snapshot.roster.tracks.keys())
  students.extend(snapshot.desk.hands.raised.keys())
  students.extend(snapshot.desk.visits.keys())
  if snapshot.plan is some(given) { students.extend(given.students.keys()) }
  students.keys().map(student => Row.of(student, snapshot))
}
