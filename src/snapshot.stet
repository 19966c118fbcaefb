// All that a board's advice follows from.
import ./desk { Desk }
import ./plan { Plan }
import ./report { Name }
import ./roster { Roster }

// The lab at one moment. It only borrows its parts, so making one copies nothing.
pub data Snapshot { roster: read Roster, plan: read Plan?, desk: read Desk, now: Moment }

// With no plan, the board has to guess the lab's tests from what has been run.
pub fn Snapshot.tests_to_pass(self) -> read Set<Name> {
  // The claims about rows call this, so they rely on it.
  claim if @plan is some(given) { result == given.required }
  claim if @plan is none { result == @roster.tests }

  if @plan is some(given) { given.required } else { @roster.tests }
}

// How many of the tests to pass the student is passing, and how many there are.
pub fn Snapshot.count_tests(self, student: Name) -> (Int, Int) {
  // With a plan, only the required tests count.
  claim if @plan is some(given) {
    track = @roster.tracks.get(student)
    result.1 == given.required.size
      and result.0 == given.required.count(name => {
        track is some(seen) and seen.ever_passed.has(name) and not seen.failing.has(name)
      })
  }

  tests = @tests_to_pass()
  (@roster.tracks.get(student)?.passing_count(tests) else 0, tests.size)
}
