// Gives everyone a row, and parts those who are waiting for a visit from the rest.
import ./hands { keeps_turns }
import ./queue { is_in_order }
import ./report { Name }
import ./row { Row }
import ./row_spec {
  condition_of, counts_the_wait, has_no_repeats, is_faithful, is_missed, is_unattended, needs_visit,
}
import ./snapshot { Snapshot }

// `queue` has the students to visit, in order, and `others` has everyone else.
pub data Board { queue: List<Row>, others: List<Row> }

pub fn Board.of(snapshot: Snapshot) -> Board {
  // **A student who's being helped isn't offered.**
  claim every row in result.queue { not snapshot.desk.visits.has(row.student) }

  // Every hand is offered, and so is everyone who's stuck, unless they've just had a visit or
  // have left.
  claim every student, _ in snapshot.desk.hands.raised {
    result.queue.any(row => row.student == student)
  }

  claim every student, track in snapshot.roster.tracks {
    if condition_of(track, snapshot).is_stuck and is_unattended(student, snapshot) {
      result.queue.any(row => row.student == student)
    }
  }

  // So is a student on the class list who hasn't turned up.
  claim every student: Name {
    if is_missed(student, snapshot) { result.queue.any(row => row.student == student) }
  }

  // Nobody else is offered, and nobody twice.
  claim every row in result.queue { needs_visit(row.student, snapshot) }
  claim has_no_repeats(result.queue)

  // Every student has a row, which says what their results and the desk do.
  claim every student, _ in snapshot.roster.tracks {
    result.queue.any(row => row.student == student)
      or result.others.any(row => row.student == student)
  }

  // **Everyone on the class list is on the board, exactly once.**
  claim if snapshot.plan is some(given) {
    every student, _ in given.students {
      result.queue.any(row => row.student == student)
        != result.others.any(row => row.student == student)
    }
  }

  claim has_no_repeats(result.others)

  // Nobody has a row without results, a hand, a visit or a place on the class list.
  claim every row in result.others { is_known(row.student, snapshot) }

  claim every row in result.queue { is_faithful(row, snapshot) }
  claim every row in result.others { is_faithful(row, snapshot) and row.standing is not :waiting }

  // The queue is in order of need, apart from the hands that are due and those who haven't turned
  // up.
  claim every i in 0..result.queue.size {
    every j in 0..i { is_in_order(result.queue[j], result.queue[i]) }
  }

  // **Nobody's wait is made light of,** whatever the other boards' clocks said.
  claim every row in result.queue { counts_the_wait(row, snapshot) }

  // The first offer never passes over a hand once too often.
  claim if result.queue.size > 0 { keeps_turns(snapshot.desk.hands, [result.queue[0].student]) }

  rows = all_rows(snapshot)
  var others = rows.filter(row => row.standing is not :waiting)
  others.sort_by(row => (place_among_others(row), row.student[..]))
  Board { queue: queue.of(rows), others }
}

fn all_rows(snapshot: Snapshot) -> List<Row> {
  claim every row in result { is_faithful(row, snapshot) }
  claim every row in result { counts_the_wait(row, snapshot) }
  claim every student, _ in snapshot.roster.tracks { result.any(row => row.student == student) }
  claim every student, _ in snapshot.desk.hands.raised { result.any(row => row.student == student) }
  claim if snapshot.plan is some(given) {
    every student, _ in given.students { result.any(row => row.student == student) }
  }

  claim every row in result { is_known(row.student, snapshot) }
  claim has_no_repeats(result)

  var students = Set.of(snapshot.roster.tracks.keys())
  students.extend(snapshot.desk.hands.raised.keys())
  students.extend(snapshot.desk.visits.keys())
  if snapshot.plan is some(given) { students.extend(given.students.keys()) }
  students.keys().map(student => Row.of(student, snapshot))
}

fn place_among_others(row: Row) -> Int {
  match row.standing {
    :waiting | :being_helped(_) => 0
    :just_helped => 1
    :fine => if row.condition == :finished { 3 } else { 2 }
    :left => 4
  }
}

spec fn is_known(student: Name, snapshot: Snapshot) -> Bool {
  snapshot.roster.tracks.has(student)
    or snapshot.desk.hands.raised.has(student)
    or snapshot.desk.visits.has(student)
    or (snapshot.plan is some(given) and given.students.has(student))
}
