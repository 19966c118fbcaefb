// Tells steady progress from being stuck, and names what's in the way.
import ./plan { Plan }
import ./report { Name }
import ./track { Track, circling_breaks, times_broken }

const stall_tries = 3
const stall_time = 10m
const patience = 15m

pub table Condition | is_stuck: Bool {
  steady            | false
  finished          | false
  circling          | true
  stalled           | true
  silent            | true
}

claim every each: Condition { each.is_stuck == (each is :circling | :stalled | :silent) }

// What's in a student's way. Those with equal obstacles can be helped together.
pub type Obstacle = keeps_breaking(Name) | cannot_pass(Name) | cannot_build | not_tried(Name)

// `starts` is the plan's start.
pub fn condition(
  track: Track,
  tests_to_pass: Set<Name>,
  starts: Moment?,
  now: Moment,
) -> Condition {
  // **Nobody is overlooked** after a quarter of an hour without progress, however they spent it.
  claim if now - track.without_progress_since(starts) >= 15m {
    result.is_stuck or result is :finished
  }

  // Nobody is called stuck while their latest submission is recent progress.
  claim if track.tries == 0 and now - track.last_progress < 15m { not result.is_stuck }

  // The status is the first that fits, as in README.md's table.
  claim (result is :finished) == passes_everything(track, tests_to_pass)
  claim if not passes_everything(track, tests_to_pass) {
    waited = now - track.without_progress_since(starts)
    result
      == if now - track.silent_since(starts) >= 15m {
        Condition.silent
      } else if is_in_a_circle(track) {
        :circling
      } else if waited >= 15m or (waited >= 10m and track.tries >= 3) {
        :stalled
      } else {
        :steady
      }
  }

  without_progress = now - track.without_progress_since(starts)
  if has_finished(track, tests_to_pass) { return :finished }
  if now - track.silent_since(starts) >= patience { return :silent }
  if test_that_keeps_breaking(track) is not none { return :circling }
  if track.tries >= stall_tries and without_progress >= stall_time { return :stalled }
  if without_progress >= patience { return :stalled }
  :steady
}

pub fn obstacle(track: Track, plan: read Plan?) -> Obstacle? {
  // **Whoever has something wrong has an obstacle,** and it's something that is wrong for them.
  claim (result is none)
    == if plan is some(given) {
      builds(track) and not is_in_a_circle(track) and next_test(track, given) is none
    } else {
      track.failing.is_empty() and builds(track)
    }

  claim if plan is some(given) and result is none { passes_everything(track, given.required) }
  claim if result is some(:cannot_pass(name)) { track.failing.has(name) }
  claim if result is some(:not_tried(name)) {
    not track.failing.has(name) and not track.ever_passed.has(name)
  }

  claim (result is some(:keeps_breaking(_))) == is_in_a_circle(track)
  claim if result is some(:keeps_breaking(name)) { times_broken(track, name) >= 2 }

  // It's the first by name, so students with the same such tests are grouped, however they began.
  claim if result is some(:keeps_breaking(name)) {
    every other, count in track.breaks { count < 2 or name <= other }
  }

  claim (result == :cannot_build) == (not builds(track) and not is_in_a_circle(track))
  claim if result is some(:cannot_pass(name) | :not_tried(name)) {
    name == if plan is some(given) { next_test(track, given) } else { track.failing.keys().first() }
  }

  if test_that_keeps_breaking(track) is some(name) { return :keeps_breaking(name) }
  if cannot_build(track) { return :cannot_build }
  if plan is some(given) {
    next = try next_test(track, given)
    return if track.failing.has(next) { :cannot_pass(next) } else { :not_tried(next) }
  }

  if track.failing.is_empty() { none } else { :cannot_pass(track.failing.key_at(0)) }
}

// What the student is working on, or else what they should turn to.
pub fn next_test(track: Track, plan: Plan) -> Name? {
  // It's the first candidate in the plan's order, and there's one whenever there's a candidate.
  claim (result is none) == every name in plan.order { not is_candidate(name, track, plan) }
  claim if result is some(next) {
    is_candidate(next, track, plan)
      and plan.order.find(next) is some(place)
      and every earlier in plan.order[..place] { not is_candidate(earlier, track, plan) }
  }

  if plan.order.first_where(name => track.last_failed.has(name)) is some(name) { return name }
  plan.order.first_where(name => plan.required.has(name) and not track.is_passing(name))
}

spec fn is_candidate(name: Name, track: Track, plan: Plan) -> Bool {
  if any listed in plan.order { track.last_failed.has(listed) } {
    track.last_failed.has(name)
  } else {
    plan.required.has(name) and (track.failing.has(name) or not track.ever_passed.has(name))
  }
}

spec fn builds(track: Track) -> Bool { track.steps.last() is not some(:no_build) }

spec fn passes_everything(track: Track, tests_to_pass: Set<Name>) -> Bool {
  tests_to_pass.size > 0
    and builds(track)
    and every name in tests_to_pass { track.ever_passed.has(name) and not track.failing.has(name) }
}

spec fn is_in_a_circle(track: Track) -> Bool {
  track.failing.size > 0 and any _, count in track.breaks { count >= 2 }
}

fn has_finished(track: Track, tests_to_pass: Set<Name>) -> Bool {
  not tests_to_pass.is_empty()
    and not cannot_build(track)
    and tests_to_pass.all(name => track.is_passing(name))
}

fn cannot_build(track: Track) -> Bool { track.steps.last() == :no_build }

// When tests take turns to break, this keeps to the first by name, so that students at different
// points of the same circle get the same answer.
fn test_that_keeps_breaking(track: Track) -> Name? {
  if track.failing.is_empty() { return none }
  track.breaks.filter((_, count) => count >= circling_breaks).keys().min()
}
