// The board's findings, in words.
import ./diagnosis { Condition, Obstacle }
import ./hands { max_passes }
import ./plan { Plan }
import ./row { Row }
import ./snapshot { Snapshot }
import ./track { Track }

// A time that another board recorded can be a little ahead of this one's clock.
pub fn minutes(time: Duration) -> Text { "{max(time, 0s) / 1m} min" }

pub fn name_and_seat(row: Row) -> Text {
  if row.seat is some(seat) { "{row.student} ({seat})" } else { row.student }
}

pub fn obstacle(found: Obstacle) -> Text {
  match found {
    :keeps_breaking(name) => "{name} keeps breaking"
    :cannot_pass(name) => "{name} fails"
    :not_tried(name) => "{name} not tried"
    :cannot_build => "code doesn't build"
  }
}

// A group's obstacles can drift apart during its visit.
pub fn obstacles(rows: [Row]) -> Text {
  Set.of(rows.filter_map(row => row.obstacle)).map(found => obstacle(found)).join(", ")
}

pub fn status(row: Row) -> Text {
  match row.standing {
    :being_helped(visit) => "with {visit.assistant}"
    :just_helped => "just helped"
    :left => "left"
    :waiting | :fine => if row.condition is some(condition) { condition.name } else { "no results" }
  }
}

// How many of each exercise's tests the student is passing.
pub fn exercises(plan: Plan, track: Track?) -> Text {
  counts = plan.exercises.map(exercise => {
    passing = track?.passing_count(Set.of(exercise.tests)) else 0
    "{exercise.name} {passing}/{exercise.tests.size}"
  })

  counts.join(", ")
}

// Why this student should have a visit.
pub fn reasons(row: Row, snapshot: Snapshot) -> Text {
  Snapshot { roster, plan, now, .. } = snapshot
  var sentences = List<Text>()
  if row.hand is some(hand) {
    passes = if hand.passes > 0 { ", passed over {hand.passes} of {max_passes} times" } else { "" }
    sentences.push("Hand up for {minutes(now - hand.raised_at)}{passes}.")
  }

  if row.condition is some(condition) {
    sentences.push(finding(condition, roster.tracks[row.student], snapshot))
  } else if plan is some(given) and given.students.has(row.student) {
    sentences.push("On the class list, but has no results.")
  }

  if row.obstacle is some(found) { sentences.push("Obstacle: {obstacle(found)}.") }
  sentences.join(" ")
}

fn finding(condition: Condition, track: Track, snapshot: Snapshot) -> Text {
  Snapshot { plan, now, .. } = snapshot
  without_progress = now - track.without_progress_since(plan?.starts)
  effort = "{track.tries.with_noun("try", "tries")} in {minutes(without_progress)}"
  match condition {
    :steady => "Not stuck so far."
    :finished => if plan is none { "Passes every test." } else { "Passes every required test." }
    :circling => "Going in circles, {effort}."
    :stalled => "Nothing new from {effort}."
    :silent => "Nothing submitted for {minutes(now - track.silent_since(plan?.starts))}."
  }
}
