// Counts how far the room has got with each exercise.
import ./diagnosis
import ./plan { Plan }
import ./report { Name }
import ./roster { Roster }
import ./row { Row }
import ./track { Track }

// `stuck` is how many of those who are on the exercise are stuck.
pub data Tally { exercise: Name, passed: Int, on_it: Int, stuck: Int }

data Worker { track: read Track, next_test: Name?, is_stuck: Bool }

pub fn tallies(rows: [Row], roster: Roster, plan: Plan) -> List<Tally> {
  var workers = List<Worker>()
  for row in rows {
    if row.standing is :left { continue }
    track = roster.tracks.get(row.student) else continue
    workers.push(Worker {
      track,
      next_test: diagnosis.next_test(track, plan),
      is_stuck: row.is_stuck(),
    })
  }

  plan.exercises.map(exercise => {
    on_it = workers.filter(worker => worker.next_test is some(name) and exercise.tests.has(name))
    Tally {
      exercise: exercise.name,
      passed: workers.count(worker => exercise.tests.all(name => worker.track.is_passing(name))),
      on_it: on_it.size,
      stuck: on_it.count(worker => worker.is_stuck),
    }
  })
}
