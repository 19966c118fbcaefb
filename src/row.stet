// Puts the checker's results and the desk together, to say how one student stands.
import ./desk { Visit }
import ./diagnosis { Condition, Obstacle }
import ./hands { Hand }
import ./report { Name, Seat }
import ./row_spec { counts_the_wait, is_faithful }
import ./snapshot { Snapshot }
import ./zone { Zone }

// After a visit, a student gets this long to try the advice.
const time_to_try = 5m

// A new hand is as pressing as a silence of this length.
const hand_head_start = 20m

// A student on the class list gets this long after the start to turn up.
const time_to_turn_up = 15m

table head_start(condition: Condition) -> Duration {
  :circling                       => 10m
  :stalled                        => 5m
  :silent or :steady or :finished => 0s
}

pub type Standing = waiting | being_helped(Visit) | just_helped | fine | left

pub data Row {
  student: Name,
  // The checker's, or else the class list's.
  seat: Seat?,
  standing: Standing,
  // These two are none for a student whom the checker hasn't seen.
  condition: Condition?,
  obstacle: Obstacle?,
  hand: Hand?,
  // How long they've gone without progress or help, plus a head start for the worse signs.
  need: Duration,
}

pub fn Row.is_stuck(self) -> Bool {
  @standing is not :left and @condition is some(condition) and condition.is_stuck
}

// Whether only the class list says that this student should be here.
pub fn Row.is_absent(self) -> Bool {
  @condition is none and @hand is none and @standing is not :being_helped(_)
}

pub fn Row.is_outside(self, zone: Zone?) -> Bool { zone is some(given) and not given.has(@seat) }

pub fn Row.of(student: Name, snapshot: Snapshot) -> Row {
  claim result.student == student and is_faithful(result, snapshot)
  claim counts_the_wait(result, snapshot)

  Snapshot { roster, plan, desk, now } = snapshot
  var condition: Condition? = none, obstacle: Obstacle? = none
  if roster.tracks.get(student) is some(track) {
    condition = diagnosis.condition(track, snapshot.tests_to_pass(), plan?.starts, now)
    obstacle = diagnosis.obstacle(track, plan)
  }

  Row {
    student,
    seat: roster.tracks.get(student)?.seat else plan?.seat_of(student),
    standing: standing_of(student, condition, snapshot),
    condition,
    obstacle,
    hand: desk.hands.raised.get(student),
    need: need_of(student, condition, snapshot),
  }
}

fn standing_of(student: Name, condition: Condition?, snapshot: Snapshot) -> Standing {
  Snapshot { roster, desk, now, .. } = snapshot
  if desk.visits.get(student) is some(visit) { return :being_helped(visit) }
  if desk.hands.raised.has(student) { return :waiting }
  if desk.departures.get(student) is some(mark) and mark.stands(roster.tracks.get(student)) {
    return :left
  }

  is_a_worry = condition?.is_stuck else is_expected(student, snapshot)
  if not is_a_worry { return :fine }
  is_trying = desk.last_helped.get(student) is some(at) and (now - at).abs() < time_to_try
  if is_trying { :just_helped } else { :waiting }
}

// Whether the class list says that the student should have turned up by now.
fn is_expected(student: Name, snapshot: Snapshot) -> Bool {
  given = snapshot.plan else return false
  given.students.has(student)
    and given.starts is some(starts)
    and snapshot.now - starts >= time_to_turn_up
}

fn need_of(student: Name, condition: Condition?, snapshot: Snapshot) -> Duration {
  Snapshot { roster, plan, desk, now } = snapshot
  var need = 0s
  if condition is some(found) and found.is_stuck and roster.tracks.get(student) is some(track) {
    // Another board's clock may be ahead, and a time that hasn't come yet shortens no wait.
    var since = track.without_progress_since(plan?.starts)
    if desk.last_helped.get(student) is some(at) and since < at <= now { since = at }
    need = now - since + head_start(found)
  }

  hand = desk.hands.raised.get(student) else return need
  max(need, hand_head_start) + max(now - hand.raised_at, 0s)
}
