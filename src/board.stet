// Puts the checker's results and the desk together, to say whom to visit next.
import ./desk { Departure, Desk, Visit }
import ./diagnosis { Condition, Obstacle }
import ./hands { Hand, keeps_turns }
import ./plan { Plan }
import ./report { Name, Seat }
import ./roster { Roster }
import ./snapshot { Snapshot }
import ./track { Track }
import ./zone { Zone }

// After a visit, a student gets this long to try the advice.
const time_to_try = 5m

// A new hand is as pressing as a silence of this length.
const hand_head_start = 20m

// A student on the class list gets this long after the start to turn up.
const time_to_turn_up = 15m

pub type Standing = waiting | being_helped(Visit) | just_helped | fine | left

pub data Row {
  student: Name,
  // The checker's, or else the class list's.
  seat: Seat?,
  standing: Standing,
  // These two are none for a student whom the checker hasn't seen.
  condition: Condition?,
  obstacle: Obstacle?,
  hand: Hand?,
  // How long they've gone without progress or help, plus a head start for the worse signs.
  need: Duration,
}

pub fn Row.is_stuck(self) -> Bool {
  @standing is not :left and @condition is some(condition) and condition.is_stuck
}

// Whether only the class list says that this student should be here.
pub fn Row.is_absent(self) -> Bool {
  @condition is none and @hand is none and @standing is not :being_helped(_)
}

pub fn Row.is_outside(self, zone: Zone?) -> Bool { zone is some(given) and not given.has(@seat) }

// `queue` has the students to visit, in order, and `others` has everyone else.
pub data Board { queue: List<Row>, others: List<Row> }

pub fn Board.of(snapshot: Snapshot) -> Board {
  // **A student who's being helped isn't offered.**
  claim every row in result.queue { not snapshot.desk.visits.has(row.student) }

  // Every hand is offered, and so is everyone who's stuck, unless they've just had a visit or
  // have left.
  claim every student, _ in snapshot.desk.hands.raised {
    result.queue.any(row => row.student == student)
  }

  claim every student, track in snapshot.roster.tracks {
    if condition_of(track, snapshot).is_stuck and is_unattended(student, snapshot) {
      result.queue.any(row => row.student == student)
    }
  }

  // So is a student on the class list who hasn't turned up.
  claim every student: Name {
    if is_missed(student, snapshot) { result.queue.any(row => row.student == student) }
  }

  // Nobody else is offered, and nobody twice.
  claim every row in result.queue { needs_visit(row.student, snapshot) }
  claim has_no_repeats(result.queue)

  // Every student has a row, which says what their results and the desk do.
  claim every student, _ in snapshot.roster.tracks {
    result.queue.any(row => row.student == student)
      or result.others.any(row => row.student == student)
  }

  // **Everyone on the class list is on the board, exactly once.**
  claim if snapshot.plan is some(given) {
    every student, _ in given.students {
      result.queue.any(row => row.student == student)
        != result.others.any(row => row.student == student)
    }
  }

  claim has_no_repeats(result.others)

  // Nobody has a row without results, a hand, a visit or a place on the class list.
  claim every row in result.others { is_known(row.student, snapshot) }

  claim every row in result.queue { is_faithful(row, snapshot) }
  claim every row in result.others { is_faithful(row, snapshot) and row.standing is not :waiting }

  // The queue is in order of need, apart from the hands that are due and those who haven't turned
  // up.
  claim every i in 0..result.queue.size {
    every j in 0..i { is_in_order(result.queue[j], result.queue[i]) }
  }

  // **Nobody's wait is made light of,** whatever the other boards' clocks said.
  claim every row in result.queue { counts_the_wait(row, snapshot) }

  // The first offer never passes over a hand once too often.
  claim if result.queue.size > 0 { keeps_turns(snapshot.desk.hands, [result.queue[0].student]) }

  rows = all_rows(snapshot)
  queue = queue_from(rows)
  var others = rows.filter(row => row.standing is not :waiting)
  others.sort_by(row => (place_among_others(row), row.student[..]))
  Board { queue, others }
}

// Whom an assistant with this zone should visit next.
pub fn Board.next(self, zone: Zone?) -> read Row? {
  // **A zone leaves nobody idle** while anyone is waiting, and offers nobody who isn't.
  claim (result is none) == @queue.is_empty()
  claim if result is some(next) { @queue.has(next) }
  claim if zone is none { result == @queue.first() }

  first = try @queue.first()
  @queue.first_where(row => can_go_before(row, first) and not row.is_outside(zone)) else first
}

// A zone can't put someone who hasn't turned up before someone who has. Nor can it pass over a
// hand that's due, since the desk would refuse that visit.
fn can_go_before(row: Row, first: Row) -> Bool {
  if first.hand is some(due) and due.is_due() {
    row.hand is some(hand) and hand.turn <= due.turn
  } else {
    first.is_absent() or not row.is_absent()
  }
}

pub proof fn zone_goes_first(snapshot: Snapshot, zone: Zone?) {
  // **No zone passes over a hand once too often.**
  claim if Board.of(snapshot).next(zone) is some(next) {
    keeps_turns(snapshot.desk.hands, [next.student])
  }

  // Of the visits that wouldn't, none has a better rank, or the same rank and an earlier place.
  claim {
    board = Board.of(snapshot)
    every i, row in board.queue {
      if board.next(zone) is some(next) and keeps_turns(snapshot.desk.hands, [row.student]) {
        rank(next, zone) < rank(row, zone)
          or (rank(next, zone) == rank(row, zone) and any j in 0..=i { board.queue[j] == next })
      }
    }
  }
}

// Those with no results and no hand come after everyone else. In each part, the zone goes first.
spec fn rank(row: Row, zone: Zone?) -> Int {
  is_last = row.condition is none and row.hand is none
  is_inside = if zone is some(given) { given.has(row.seat) } else { true }
  (if is_last { 2 } else { 0 }) + (if is_inside { 0 } else { 1 })
}

pub spec fn needs_visit(student: Name, snapshot: Snapshot) -> Bool {
  snapshot.desk.hands.raised.has(student)
    or (snapshot.roster.tracks.get(student) is some(track)
      and condition_of(track, snapshot).is_stuck
      and is_unattended(student, snapshot))
    or is_missed(student, snapshot)
}

spec fn condition_of(track: Track, snapshot: Snapshot) -> Condition {
  diagnosis.condition(track, snapshot.tests_to_pass(), snapshot.plan?.starts, snapshot.now)
}

spec fn is_missed(student: Name, snapshot: Snapshot) -> Bool {
  snapshot.plan is some(given)
    and given.students.has(student)
    and not snapshot.roster.tracks.has(student)
    and given.starts is some(starts)
    and snapshot.now - starts >= 15m
    and is_unattended(student, snapshot)
}

spec fn is_known(student: Name, snapshot: Snapshot) -> Bool {
  snapshot.roster.tracks.has(student)
    or snapshot.desk.hands.raised.has(student)
    or snapshot.desk.visits.has(student)
    or (snapshot.plan is some(given) and given.students.has(student))
}

spec fn has_no_repeats(rows: [Row]) -> Bool {
  every i in 0..rows.size {
    every j in 0..i { rows[j].student != rows[i].student }
  }
}

// Hands that are due go first, as they were raised, and then the greatest need. Those with no
// results and no hand go last, by name.
spec fn is_in_order(earlier: Row, later: Row) -> Bool {
  if later.hand is some(hand) and hand.passes >= 2 {
    earlier.hand is some(first) and first.passes >= 2 and first.turn <= hand.turn
  } else if earlier.condition is none and earlier.hand is none {
    later.condition is none and later.hand is none and earlier.student <= later.student
  } else if later.condition is none and later.hand is none {
    true
  } else {
    (earlier.hand is some(first) and first.passes >= 2) or earlier.need >= later.need
  }
}

// A hand's need is at least 20 minutes more than it has been up. A stuck student's is at least the
// time that they've gone without progress, or the time since a visit that's really in the past.
spec fn counts_the_wait(row: Row, snapshot: Snapshot) -> Bool {
  counts_hand = if row.hand is some(hand) {
    row.need >= 20m and row.need >= 20m + (snapshot.now - hand.raised_at)
  } else {
    true
  }

  counts_being_stuck = if row.condition is some(:circling | :stalled | :silent) {
    (snapshot.roster.tracks.get(row.student) is some(track)
        and row.need >= snapshot.now - track.without_progress_since(snapshot.plan?.starts))
      or (snapshot.desk.last_helped.get(row.student) is some(at)
        and at <= snapshot.now
        and row.need >= snapshot.now - at)
  } else {
    true
  }

  counts_hand and counts_being_stuck
}

spec fn is_unattended(student: Name, snapshot: Snapshot) -> Bool {
  not snapshot.desk.visits.has(student)
    and (not snapshot.desk.last_helped.has(student)
      or (snapshot.now - snapshot.desk.last_helped[student]).abs() >= 5m)
    and (not snapshot.desk.departures.has(student)
      or is_back(snapshot.desk.departures[student], snapshot.roster.tracks.get(student)))
}

// Some report counts that didn't at the mark. For an older log's mark, it has to be a later one.
spec fn is_back(departure: Departure, track: Track?) -> Bool {
  seen = track else return false
  before = departure.counted else return seen.last_seen > departure.last_seen
  any print, count in seen.counted { count > (before.get(print) else 0) }
}

fn queue_from(rows: [Row]) -> List<Row> {
  // So those who haven't turned up tie on need, and go by name.
  proved require every row in rows {
    row.condition is not none or row.hand is not none or row.need == 0s
  }

  claim every row in result { rows.has(row) and row.standing is :waiting }
  claim every row in rows {
    if row.standing is :waiting { result.has(row) }
  }

  claim every row in result { due_turn(result[0]) <= due_turn(row) }
  claim every i in 0..result.size {
    every j in 0..i { is_in_order(result[j], result[i]) }
  }

  claim if has_no_repeats(rows) { has_no_repeats(result) }

  var queue = rows.filter(row => row.standing is :waiting)
  queue.sort_by(row => (row.is_absent(), -row.need, row.student[..]))
  queue.sort_by(row => due_turn(row))
  queue
}

// Hands that can't be passed over again go first, in the order that they were raised.
fn due_turn(row: Row) -> Int {
  if row.hand is some(hand) and hand.is_due() { hand.turn } else { Int.max_value() }
}

fn place_among_others(row: Row) -> Int {
  match row.standing {
    :waiting | :being_helped(_) => 0
    :just_helped => 1
    :fine => if row.condition == :finished { 3 } else { 2 }
    :left => 4
  }
}

// Whether the row has its student's seat, status, obstacle and hand, and the standing that they
// give.
spec fn is_faithful(row: Row, snapshot: Snapshot) -> Bool {
  has_findings = if snapshot.roster.tracks.get(row.student) is some(track) {
    row.condition == condition_of(track, snapshot)
      and row.obstacle == diagnosis.obstacle(track, snapshot.plan)
  } else {
    row.condition is none and row.obstacle is none
  }

  has_standing = match row.standing {
    :being_helped(visit) => snapshot.desk.visits.get(row.student) == visit
    :left => snapshot.desk.departures.get(row.student) is some(departure)
      and not is_back(departure, snapshot.roster.tracks.get(row.student))
    :just_helped =>
      snapshot.desk.last_helped.get(row.student) is some(at) and (snapshot.now - at).abs() < 5m
    :fine => row.condition is none or row.condition is some(:steady | :finished)
    :waiting => true
  }

  // It's the checker's, or else the class list's if that isn't blank.
  has_seat = if snapshot.roster.tracks.get(row.student)?.seat is some(reported) {
    row.seat == reported
  } else if snapshot.plan?.students.get(row.student)?.seat is some(listed)
      and not listed.is_blank() {
    row.seat is some(seat) and seat == listed
  } else {
    row.seat is none
  }

  has_findings
    and has_seat
    and has_standing
    and (row.standing is :being_helped(_)) == snapshot.desk.visits.has(row.student)
    and row.hand == snapshot.desk.hands.raised.get(row.student)
    and (row.standing is :waiting) == needs_visit(row.student, snapshot)
}

fn all_rows(snapshot: Snapshot) -> List<Row> {
  claim every row in result { is_faithful(row, snapshot) }
  claim every row in result { counts_the_wait(row, snapshot) }
  claim every student, _ in snapshot.roster.tracks { result.any(row => row.student == student) }
  claim every student, _ in snapshot.desk.hands.raised { result.any(row => row.student == student) }
  claim if snapshot.plan is some(given) {
    every student, _ in given.students { result.any(row => row.student == student) }
  }

  claim every row in result { is_known(row.student, snapshot) }
  claim has_no_repeats(result)

  var students = Set.of(snapshot.roster.tracks.keys())
  students.extend(snapshot.desk.hands.raised.keys())
  students.extend(snapshot.desk.visits.keys())
  if snapshot.plan is some(given) { students.extend(given.students.keys()) }
  students.keys().map(student => row_for(student, snapshot))
}

fn row_for(student: Name, snapshot: Snapshot) -> Row {
  claim result.student == student and is_faithful(result, snapshot)
  claim counts_the_wait(result, snapshot)

  hand = snapshot.desk.hands.raised.get(student)
  last_helped = snapshot.desk.last_helped.get(student)
  seat = snapshot.roster.tracks.get(student)?.seat else snapshot.plan?.seat_of(student)
  var row = Row { student, seat, standing: :fine, condition: none, obstacle: none, hand, need: 0s }
  if snapshot.roster.tracks.get(student) is some(track) {
    condition =
      diagnosis.condition(track, snapshot.tests_to_pass(), snapshot.plan?.starts, snapshot.now)
    row.condition = condition
    row.obstacle = diagnosis.obstacle(track, snapshot.plan)

    // Another board's clock may be ahead, and a time that hasn't come yet shortens no wait.
    var since = track.without_progress_since(snapshot.plan?.starts)
    if last_helped is some(at) and since < at <= snapshot.now { since = at }
    if condition.is_stuck { row.need = snapshot.now - since + head_start(condition) }
  }

  if hand is some(raised) {
    row.need = max(row.need, hand_head_start) + max(snapshot.now - raised.raised_at, 0s)
  }

  if snapshot.desk.visits.get(student) is some(visit) {
    row.standing = :being_helped(visit)
  } else if hand is not none {
    row.standing = :waiting
  } else if has_left(student, snapshot) {
    row.standing = :left
  } else if row.is_stuck() or (row.is_absent() and is_expected(student, snapshot)) {
    is_trying = last_helped is some(at) and (snapshot.now - at).abs() < time_to_try
    row.standing = if is_trying { :just_helped } else { :waiting }
  }

  row
}

fn is_expected(student: Name, snapshot: Snapshot) -> Bool {
  given = snapshot.plan else return false
  given.students.has(student)
    and given.starts is some(starts)
    and snapshot.now - starts >= time_to_turn_up
}

fn has_left(student: Name, snapshot: Snapshot) -> Bool {
  departure = snapshot.desk.departures.get(student) else return false
  track = snapshot.roster.tracks.get(student) else return true
  counted = departure.counted else return track.last_seen <= departure.last_seen
  track.counted.all((print, count) => count <= (counted.get(print) else 0))
}

table head_start(condition: Condition) -> Duration {
  :circling                       => 10m
  :stalled                        => 5m
  :silent or :steady or :finished => 0s
}

// **With a plan, nothing that another student submits changes my row or my count of tests.**
pub proof fn others_change_nothing(
  student: Name,
  first: Roster,
  second: Roster,
  plan: Plan,
  desk: Desk,
  now: Moment,
) {
  require first.now == second.now, first.histories.get(student) == second.histories.get(student)

  spec one = Snapshot { roster: first, plan, desk, now }
  spec other = Snapshot { roster: second, plan, desk, now }
  claim row_for(student, one) == row_for(student, other)
  claim one.count_tests(student) == other.count_tests(student)
}

// **If I've only signed in, I'm stuck just from 15 minutes after the later of that and the start.**
pub proof fn signing_in_early_is_harmless(
  student: Name,
  roster: Roster,
  plan: Plan,
  desk: Desk,
  now: Moment,
) {
  claim if roster.tracks.get(student) is some(track) and track.steps.is_empty() {
    // With no submission, this is still the time of their first report.
    signed_in = track.last_progress
    is_late = now - signed_in >= 15m and now - (plan.starts else signed_in) >= 15m
    row_for(student, Snapshot { roster, plan, desk, now }).condition
      == if is_late { Condition.silent } else { :steady }
  }
}
