// A made-up class, for trying the board without a checker.
import json
import random { Rng }
import ./plan { Draft, Exercise, Student }
import ./report { Name, Report }

const time_so_far = 35m
const length = 90m
const seed = 7

const students: List<Name> = [
  "Amara", "Ben", "Chen", "Dalia", "Emil", "Farah", "Gus", "Hana", "Ivan", "Jo", "Kofi", "Lena",
  "Mateo", "Nia", "Omar", "Priya", "Quinn", "Rosa", "Sven", "Tariq", "Uma", "Vik", "Wen", "Yara",
]

const exercises: List<Exercise> = [
  Exercise { name: "basics", tests: ["push", "length", "pop"] },
  Exercise { name: "reversing", tests: ["reverse", "empty_list"] },
  Exercise { name: "merging", tests: ["duplicates", "merge", "large_input"] },
]

const tests: List<Name> = exercises.flat_map(exercise => exercise.tests)

// Each student works through the tests in order, and loses a while to their trouble at one of them.
table Trouble | test: Size {
  nothing     | 0
  typos       | 2
  seesaw      | 3
  gives_up    | 3
  hard_test   | 4
}

const troubles: List<Trouble> = [
  :hard_test,
  :nothing,
  :seesaw,
  :hard_test,
  :nothing,
  :gives_up,
  :nothing,
  :hard_test,
  :nothing,
  :typos,
  :nothing,
]

// The whole lab's results. It began a while before `now`, and the later reports come due as it goes
// on.
pub fn results(now: Moment) -> Text {
  var rng = random.new(seed), reports = List<Report>()
  for index, student in students {
    arrival = Report { at: now - time_so_far, student, seat: seat_at(index), kind: :arrived }
    reports.append(afternoon(arrival, troubles[index % troubles.size], edit rng))
  }

  reports.sort_by(report => report.at)
  reports.map(report => json.encode(report) + "\n").join("")
}

// The plan that goes with those results.
pub fn plan_text(now: Moment) -> Text {
  listed =
    List.filled_by(students.size, index => Student { name: students[index], seat: seat_at(index) })
  json.pretty(json.encode(Draft { exercises, starts: now - time_so_far, students: listed })) + "\n"
}

fn seat_at(index: Int) -> Text { "{"ABCD"[index / 6..index / 6 + 1]}{index % 6 + 1}" }

fn afternoon(arrival: Report, trouble: Trouble, edit rng: Rng) -> List<Report> {
  var reports: List<Report> = [arrival], at = arrival.at, solved = 0, tries_lost = 0
  tries_to_lose = if trouble is :nothing { 0 } else { rng.between(9, 14) }
  while solved < tests.size and at < arrival.at + length {
    at += 1s * rng.between(100, 240)
    submission = Report { ..arrival, at, kind: :tested }
    if solved != trouble.test or tries_lost == tries_to_lose {
      if rng.chance(0.7) { solved += 1 }
      reports.push(passing(submission, test => test < solved))
      continue
    }

    tries_lost += 1
    broken = solved - 1 - tries_lost % 2
    match trouble {
      :nothing | :gives_up => {}
      :typos => reports.push(Report { ..submission, kind: :no_build })
      :seesaw => reports.push(passing(submission, test => test < solved and test != broken))
      :hard_test => reports.push(passing(submission, test => test < solved))
    }
  }

  reports
}

fn passing(take report: Report, passes: fn(Int) -> Bool) -> Report {
  for index, name in tests {
    if passes(index) { report.passed.push(name) } else { report.failed.push(name) }
  }

  report
}
