// What a row has to say, for the claims of row.stet and board.stet. It's written apart from their
// code, with its own numbers, so that one slip can't change both.
import ./desk { Departure, Desk }
import ./diagnosis { Condition }
import ./plan { Plan }
import ./report { Name }
import ./roster { Roster }
import ./row { Row }
import ./snapshot { Snapshot }
import ./track { Track }

// Whether the row has its student's seat, status, obstacle and hand, and the standing that they
// give.
pub spec fn is_faithful(row: Row, snapshot: Snapshot) -> Bool {
  Snapshot { roster, plan, desk, now } = snapshot
  has_findings = if roster.tracks.get(row.student) is some(track) {
    row.condition == condition_of(track, snapshot)
      and row.obstacle == diagnosis.obstacle(track, plan)
  } else {
    row.condition is none and row.obstacle is none
  }

  has_standing = match row.standing {
    :being_helped(visit) => desk.visits.get(row.student) == visit
    :left => desk.departures.get(row.student) is some(departure)
      and not is_back(departure, roster.tracks.get(row.student))
    :just_helped => desk.last_helped.get(row.student) is some(at) and (now - at).abs() < 5m
    :fine => row.condition is none or row.condition is some(:steady | :finished)
    :waiting => true
  }

  // It's the checker's, or else the class list's if that isn't blank.
  has_seat = if roster.tracks.get(row.student)?.seat is some(reported) {
    row.seat == reported
  } else if plan?.students.get(row.student)?.seat is some(listed) and not listed.is_blank() {
    row.seat is some(seat) and seat == listed
  } else {
    row.seat is none
  }

  has_findings
    and has_seat
    and has_standing
    and (row.standing is :being_helped(_)) == desk.visits.has(row.student)
    and row.hand == desk.hands.raised.get(row.student)
    and (row.standing is :waiting) == needs_visit(row.student, snapshot)
}

// Whether the student should be in the queue.
pub spec fn needs_visit(student: Name, snapshot: Snapshot) -> Bool {
  snapshot.desk.hands.raised.has(student)
    or (snapshot.roster.tracks.get(student) is some(track)
      and condition_of(track, snapshot).is_stuck
      and is_unattended(student, snapshot))
    or is_missed(student, snapshot)
}

pub spec fn is_missed(student: Name, snapshot: Snapshot) -> Bool {
  snapshot.plan is some(given)
    and given.students.has(student)
    and not snapshot.roster.tracks.has(student)
    and given.starts is some(starts)
    and snapshot.now - starts >= 15m
    and is_unattended(student, snapshot)
}

pub spec fn is_unattended(student: Name, snapshot: Snapshot) -> Bool {
  Snapshot { roster, desk, now, .. } = snapshot
  not desk.visits.has(student)
    and (not desk.last_helped.has(student) or (now - desk.last_helped[student]).abs() >= 5m)
    and (not desk.departures.has(student)
      or is_back(desk.departures[student], roster.tracks.get(student)))
}

// Some report counts that didn't at the mark. For an older log's mark, it has to be a later one.
spec fn is_back(departure: Departure, track: Track?) -> Bool {
  seen = track else return false
  before = departure.counted else return seen.last_seen > departure.last_seen
  any print, count in seen.counted { count > (before.get(print) else 0) }
}

// A hand's need is at least 20 minutes more than it has been up. A stuck student's is at least the
// time that they've gone without progress, or the time since a visit that's really in the past.
pub spec fn counts_the_wait(row: Row, snapshot: Snapshot) -> Bool {
  Snapshot { roster, plan, desk, now } = snapshot
  counts_hand = if row.hand is some(hand) {
    row.need >= 20m and row.need >= 20m + (now - hand.raised_at)
  } else {
    true
  }

  counts_being_stuck = if row.condition is some(:circling | :stalled | :silent) {
    (roster.tracks.get(row.student) is some(track)
        and row.need >= now - track.without_progress_since(plan?.starts))
      or (desk.last_helped.get(row.student) is some(at) and at <= now and row.need >= now - at)
  } else {
    true
  }

  counts_hand and counts_being_stuck
}

pub spec fn condition_of(track: Track, snapshot: Snapshot) -> Condition {
  diagnosis.condition(track, snapshot.tests_to_pass(), snapshot.plan?.starts, snapshot.now)
}

pub spec fn has_no_repeats(rows: [Row]) -> Bool {
  every i in 0..rows.size {
    every j in 0..i { rows[j].student != rows[i].student }
  }
}

// **With a plan, nothing that another student submits changes my row or my count of tests.**
pub proof fn others_change_nothing(
  student: Name,
  first: Roster,
  second: Roster,
  plan: Plan,
  desk: Desk,
  now: Moment,
) {
  require first.now == second.now, first.histories.get(student) == second.histories.get(student)

  spec one = Snapshot { roster: first, plan, desk, now }
  spec other = Snapshot { roster: second, plan, desk, now }
  claim Row.of(student, one) == Row.of(student, other)
  claim one.count_tests(student) == other.count_tests(student)
}

// **If I've only signed in, I'm stuck just from 15 minutes after the later of that and the start.**
pub proof fn signing_in_early_is_harmless(
  student: Name,
  roster: Roster,
  plan: Plan,
  desk: Desk,
  now: Moment,
) {
  claim if roster.tracks.get(student) is some(track) and track.steps.is_empty() {
    // With no submission, this is still the time of their first report.
    signed_in = track.last_progress
    is_late = now - signed_in >= 15m and now - (plan.starts else signed_in) >= 15m
    Row.of(student, Snapshot { roster, plan, desk, now }).condition
      == if is_late { Condition.silent } else { :steady }
  }

  // Without these steps, the proof takes a long search.
  if roster.tracks.get(student) is some(track) and track.steps.is_empty() {
    begins = max(track.last_progress, plan.starts else track.last_progress)
    prove track.silent_since(plan.starts) == begins
    prove track.without_progress_since(plan.starts) == begins
    prove track.breaks.is_empty()
    prove plan.required.any(name => not track.ever_passed.has(name))
    prove condition_of(track, Snapshot { roster, plan, desk, now })
      == if now - begins >= 15m { Condition.silent } else { :steady }
  }
}
