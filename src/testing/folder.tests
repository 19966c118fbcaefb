// The files of a lab on a simulated machine, as the checker and the instructor write them.
import json
import server/scenarios { read_file, write_file }
import /src/desk { Entry }
import /src/report { Name, Report }

pub const results_path = "lab/results.jsonl"
pub const plan_path = "lab/plan.json"
pub const visits_path = "lab/visits.jsonl"

pub fn sign_in(student: Name, ago: Duration = 0s, seat: Text? = none) {
  add_line(Report { at: Clock.now() - ago, student, seat, kind: :arrived })
}

// Each word of `results` is a test, so "+push -pop" passes push and fails pop.
pub fn submit(student: Name, results: Str, ago: Duration = 0s, seat: Text? = none) {
  var report = Report { at: Clock.now() - ago, student, seat }
  for word in results.words() {
    name = Name(word[1..])
    match word[0] {
      '+' => report.passed.push(name)
      '-' => report.failed.push(name)
      else => panic("each test needs a + or a -")
    }
  }

  add_line(report)
}

pub fn fail_to_build(student: Name, ago: Duration) {
  add_line(Report { at: Clock.now() - ago, student, kind: :no_build })
}

// The first of these has been silent for longest.
pub fn silent_students(students: [Name]) {
  for index, student in students { sign_in(student, ago: 2h - 1m * index) }
}

fn add_line(report: Report) {
  write_file(results_path, ((read_file(results_path) else "").bytes) + json.encode(report) + "\n")
}

pub const stack = `{"name": "stack", "tests": ["push", "pop"]}`
pub const queue = `{"name": "queue", "tests": ["enq", "deq"]}`
pub const bonus = `{"name": "bonus", "tests": ["big"], "optional": true}`
pub const just_push = `{"name": "stack", "tests": ["push"]}`

// Each exercise and each student is given as JSON. `started` is how long ago the lab began.
pub fn write_plan(
  exercises: [Str] = [stack, queue, bonus],
  started: Duration? = none,
  students: [Text] = [],
) {
  var fields: List<Text> = ["\"exercises\": [{exercises.join(", ")}]"]
  if started is some(ago) { fields.push("\"starts\": \"{Clock.now() - ago}\"") }
  if not students.is_empty() { fields.push("\"students\": [{students.join(", ")}]") }
  write_file(plan_path, "\{{fields.join(", ")}}")
}

pub fn saved_entries() -> List<Entry> {
  (read_file(visits_path) else "").lines().map(line => json.decode<Entry>(line))
}
