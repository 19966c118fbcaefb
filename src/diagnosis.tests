import ./testing/samples { minute, plan_of, report_of, track_of }

// The lab's tests are a, b and c.
fn condition_at(at_minute: Int, submissions: [Str]) -> Condition {
  condition(track_of(submissions), Set.of<Name>(["a", "b", "c"]), none, minute(at_minute))
}

test "three tries and ten minutes without progress are a stall" {
  expect condition_at(10, ["Abc", "Abc", "Abc", "Abc"]) == :steady
  expect condition_at(11, ["Abc", "Abc", "Abc", "Abc"]) == :stalled
  expect condition_at(11, ["Abc", "Abc", "Abc"]) == :steady
}

test "so is one try in a quarter of an hour" {
  expect condition_at(15, ["Abc", "Abc"]) == :steady
  expect condition_at(16, ["Abc", "Abc"]) == :stalled
}

test "a quarter of an hour with no submission is a silence" {
  expect condition_at(15, ["Abc"]) == :steady and condition_at(16, ["Abc"]) == :silent
  expect condition_at(14, []) == :steady and condition_at(15, []) == :silent
}

test "breaking the same test twice is going in circles" {
  expect condition_at(5, ["Abc", "aBc", "Abc"]) == :steady
  expect condition_at(5, ["Abc", "aBc", "Abc", "aBc"]) == :circling
  expect condition_at(5, ["Abc", "abc", "Abc", "abc", "Abc"]) == :circling
}

test "a first pass ends the circle, and so does getting everything to pass" {
  expect condition_at(6, ["Abc", "aBc", "Abc", "aBc", "abC"]) == :steady
  expect condition_at(6, ["Ab", "aB", "Ab", "aB", "AB"]) == :steady
}

test "a student who passes all of the lab's tests may be silent for as long as they like" {
  expect condition_at(500, ["ABC"]) == :finished
  expect condition_at(500, ["AB"]) == :silent
  expect condition_at(500, ["ABC", "!"]) == :silent
  expect condition(track_of([]), Set(), none, minute(500)) == :silent
}

test "the obstacle is the first test that the latest run failed" {
  expect obstacle(track_of(["abc", "Abc"]), none) == :cannot_pass("b")
  expect obstacle(track_of(["Abc", "!"]), none) == :cannot_build
  expect obstacle(track_of([]), none) is none and obstacle(track_of(["A"]), none) is none
}

test "students at different points of one circle have the same obstacle" {
  circle = ["Ab", "aB", "Ab", "aB", "Ab", "aB"]
  expect obstacle(track_of(circle[..each(4..=6)]), none) == :keeps_breaking("a")
}

test "of two tests that keep breaking, the obstacle is the first by name" {
  expect obstacle(track_of([each("AB", "BA"), "Ab", "aB", "Ab", "aB"]), none)
    == :keeps_breaking("a")
}

type Outcome = passes | fails_it | skips
type Gap = Int where 0 <= it <= 16
type Start = Int where -5 <= it <= 40
data Submission { minutes_later: Gap, a: Outcome, b: Outcome, builds: Bool }

fn Submission.results(self) -> Text {
  var letters = ""
  for (outcome, pass, failure) in [(@a, "A", "a"), (@b, "B", "b")] {
    if outcome is :passes { letters.add(pass) }
    if outcome is :fails_it { letters.add(failure) }
  }

  if @builds and letters != "" { letters } else { "!" }
}

// The tests that were broken twice, from the run at `progress` on, since a circle last ended.
fn keeps_breaking(history: [(Int, Text)], progress: Int) -> List<Name> {
  var is_passing = Map<Name, Bool>(), breaks = Map<Name, Int>(), clean_runs = 0
  for index, (_, run) in history {
    if run == "!" { continue }
    report = report_of("ann", 0, run)
    for name in report.passed { is_passing[name] = true }
    for name in report.failed.filter(name => is_passing.get(name) == true) {
      is_passing[name] = false
      if index >= progress { breaks.increment(name) }
    }

    is_mending = breaks.any((_, count) => count >= 2) and not is_passing.values().has(false)
    clean_runs = if is_mending { clean_runs + 1 } else { 0 }
    if clean_runs == 2 { breaks.clear() }
  }

  breaks.filter((_, count) => count >= 2).keys()
}

// Works the condition out from the whole history, in a lab whose tests are a and b. The student
// signed in at minute 0.
fn model(history: [(Int, Text)], start: Start?, now: Int) -> Condition {
  var begins = 0
  if start is some(at) and at > 0 {
    begins = if history.is_empty() { at } else { min(at, history[0].0) }
  }

  if now < begins { return :steady }

  latest_pass = [("A", "a"), ("B", "b")].map(((pass, failure)) => {
    history.last_where(((_, run)) => run.contains(pass) or run.contains(failure))?.1.contains(pass)
  })

  progress =
    ["A", "B"].filter_map(pass => history.find_where(((_, run)) => run.contains(pass))).max()
  progress_at = if progress is some(index) { history[index].0 } else { begins }
  tries = history.size - 1 - (progress else -1)

  is_circling = latest_pass.has(false) and not keeps_breaking(history, progress else 0).is_empty()
  (last_at, last_run) = history.last() else (begins, "")
  if latest_pass == [true, true] and last_run != "!" { return :finished }
  if now - last_at >= 15 { return :silent }
  if is_circling { return :circling }
  if now - progress_at >= if tries >= 3 { 10 } else { 15 } { :stalled } else { :steady }
}

test "the condition agrees with a model" (submissions: List<Submission>, start: Start?, wait: Gap) {
  var track = Track.new(minute(0)), history = List<(Int, Text)>(), now = 0
  starts = start.map(at => minute(at))
  expect condition(track, Set.of<Name>(["a", "b"]), starts, minute(3 * wait))
    == model(history, start, 3 * wait)
  for submission in submissions {
    now += submission.minutes_later
    track.record(report_of("ann", now, submission.results()))
    history.push((now, submission.results()))
    expect condition(track, Set.of<Name>(["a", "b"]), starts, minute(now + wait))
      == model(history, start, now + wait)
  }
}

table Run  | results: Str {
  only_a   | "Abc"
  only_b   | "aBc"
  both     | "ABc"
  neither  | "abc"
  just_c   | "c"
  no_build | "!"
}

// Each starts with one of a and b broken once, so that most runs get to a circle.
test "circles begin and end as in the model" (runs: List<Run>, is_a_first: Bool) {
  var submissions: List<Str> = if is_a_first { ["Abc", "aBc"] } else { ["aBc", "Abc"] }
  for run in runs.first_items(20) {
    submissions.push(run.results)
    track = track_of(submissions)
    broken = keeps_breaking(submissions.map(results => (0, Text(results))), 1)
    expect (obstacle(track, none) is some(:keeps_breaking(_))) == not broken.is_empty()
    if broken.min() is some(name) { expect obstacle(track, none) == :keeps_breaking(name) }
    expect track.last_progress == minute(2) and track.tries == submissions.size - 2
  }
}

test "with a plan, the latest run's failures come first, and then what's left to pass" {
  plan = plan_of("z? ab cd")
  expect obstacle(track_of(["a", "zdc"]), plan) == :cannot_pass("c")
  expect obstacle(track_of(["a", "z"]), plan) == :cannot_pass("z")
  expect obstacle(track_of(["a", "z", "Bx"]), plan) == :cannot_pass("a")
  expect obstacle(track_of(["d", "A"]), plan) == :not_tried("b")
  expect obstacle(track_of([]), plan) == :not_tried("a")
  expect obstacle(track_of(["z", "ABCDx"]), plan) is none
}

test "a failed build or an arrival leaves the next test as it was" {
  plan = plan_of("ab")
  expect next_test(track_of(["b", each("", "!")]), plan) == "b"
  expect obstacle(track_of(["b", "!"]), plan) == :cannot_build
}

test "an unlisted test can keep breaking, which comes before the build and the next test" {
  track = track_of(["X", "x", "X", "xa", each("!", "")])
  expect obstacle(track, plan_of("ab")) == :keeps_breaking("x")
}

// What a run did with each of the tests z, c, b, a and x, in that order.
fn results_of(outcomes: [Outcome]) -> Text {
  var letters = ""
  for index, outcome in outcomes {
    if outcome is :passes { letters.add("ZCBAX"[index..index + 1]) }
    if outcome is :fails_it { letters.add("zcbax"[index..index + 1]) }
  }

  letters
}

test "with a plan, the next test and finishing agree with a model" (runs: List<[Outcome; 5]>) {
  plan = plan_of("z? ba c")
  var history = List<Text>()
  for outcomes in runs.first_items(8) {
    history.push(results_of(outcomes))
    track = track_of(history.map(run => run[..]))
    latest = history.last_where(run => run != "") else ""
    whole = history.join("")
    not_passing = ["b", "a", "c"].filter(name => {
      (whole.find_last(name.upper_ascii()[0]) else -1) <= (whole.find_last(name[0]) else -1)
    })

    next = (["b", "a", "c", "z"].filter(name => latest.contains(name)) + not_passing).first()
    expect (next_test(track, plan) else "none") == (next else "none")
    expect (condition(track, plan.required, none, minute(99)) is :finished)
      == not_passing.is_empty()
    if obstacle(track, plan) is some(:keeps_breaking(_)) { continue }
    expect (obstacle(track, plan) is some(:not_tried(_)))
      == (next is some(name) and not whole.contains(name))
  }
}
