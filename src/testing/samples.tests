// Short ways to write reports, plans and actions in tests.
import ../board { Board }
import ../desk { Action, Departure, Desk, Entry }
import ../plan { Draft, Exercise, Plan, Student }
import ../report { Name, Report }
import ../roster { Roster }
import ../snapshot { Snapshot }
import ../track { Track }

pub fn minute(number: Int) -> Moment { Moment.epoch() + 1m * number }

// Each letter of `results` is a test, which passed if it's a capital. So "Ab" passes a and fails b.
// "!" is a failed build, and "" is an arrival.
pub fn report_of(student: Name, at_minute: Int, results: Str, seat: Text? = none) -> Report {
  var report = Report { at: minute(at_minute), student, seat }
  if results == "" { return Report { ..report, kind: :arrived } }
  if results == "!" { return Report { ..report, kind: :no_build } }
  for letter in results.chars {
    name: Name = "{letter.lower_ascii()}"
    if letter is 'A'..='Z' { report.passed.push(name) } else { report.failed.push(name) }
  }

  report
}

// The student arrives at minute 0, and submits once a minute.
pub fn track_of(submissions: [Str]) -> Track {
  var track = Track.new(minute(0))
  for index, results in submissions { track.record(report_of("ann", index + 1, results)) }
  track
}

pub fn act(edit desk: Desk, assistant: Name, action: Action, at_minute: Int = 0) {
  desk.apply(Entry { at: minute(at_minute), assistant, action })
}

// Marks the student as having left, as x does.
pub fn mark_left(edit desk: Desk, student: Name, roster: Roster, at_minute: Int = 0) {
  act(edit desk, "kim", :mark_left(Departure.of(student, roster.tracks.get(student))), at_minute)
}

// Each student arrives at minute 0, and submits once a minute.
pub fn roster_of(students: [(Name, Str)]) -> Roster {
  var roster = Roster.new()
  for (student, submissions) in students {
    roster.add([report_of(student, 0, "")], minute(0))
    for index, results in submissions.words().list() {
      roster.add([report_of(student, index + 1, results)], minute(index + 1))
    }
  }

  roster
}

pub fn board_at(
  at_minute: Int,
  roster: Roster,
  desk: Desk = Desk.new(),
  plan: Plan? = none,
) -> Board {
  Board.of(Snapshot { roster, plan, desk, now: minute(at_minute) })
}

// Each word is an exercise, and each of its letters a test. One that ends in ? is optional.
// The lab starts at minute 0.
pub fn plan_of(exercises: Str, students: [Name] = []) -> Plan {
  plan_with_seats(exercises, students.map(name => (name, none)))
}

pub fn plan_with_seats(exercises: Str, students: [(Name, Text?)]) -> Plan {
  Plan.of(Draft {
    exercises: exercises.words().map(word => exercise_of(word)),
    starts: minute(0),
    students: students.map(((name, seat)) => Student { name, seat }),
  })
}

fn exercise_of(word: Str) -> Exercise {
  letters = word.trim_suffix("?")
  tests: List<Name> = letters.char_list().map(letter => Name("{letter}"))
  Exercise { name: letters, tests, optional: word.ends_with("?") }
}
