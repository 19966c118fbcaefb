// One student's results over time.
import ./report { Name, Report, Seat }

// A test that has been broken this often keeps breaking.
pub const circling_breaks = 2

// What one submission did. If several of these fit, it's the first.
pub type Step = progress | broke | regained | no_build | unchanged

pub type Track {
  pub readonly seat: Seat? = none,
  // Each of these times starts at the student's first report, and never goes back.
  pub readonly last_seen: Moment,
  pub readonly last_submission: Moment,
  pub readonly last_progress: Moment,
  pub readonly first_submission: Moment? = none,
  // The submissions since the last progress.
  pub readonly tries: Size = 0,
  pub readonly ever_passed: Set<Name> = Set(),
  // The tests that failed when they last ran, with those of the latest run first.
  pub readonly failing: Set<Name> = Set(),
  // Just those that the latest run failed.
  pub readonly last_failed: Set<Name> = Set(),
  // How often each test has gone from passing to failing, in and since the last progress, or
  // since a circle ended.
  pub readonly breaks: Map<Name, Int> = Map(),
  pub readonly steps: List<Step> = [],
  // How many of the reports had each fingerprint.
  pub readonly counted: Map<Text, Int> = Map(),
}
  claim @last_progress <= @last_submission <= @last_seen
  claim every _, count in @breaks { count <= @tries + 1 }
  claim every name, _ in @breaks { @ever_passed.has(name) }
  claim every name in @last_failed { @failing.has(name) }
  claim @steps.is_empty() == (@first_submission is none)
  claim if @steps.is_empty() {
    @last_submission == @last_progress and @ever_passed.is_empty() and @tries == 0
  }

pub fn Track.new(at: Moment) -> Track {
  claim result.last_progress == at and result.last_seen == at and result.tries == 0
  claim result.ever_passed.is_empty() and result.failing.is_empty() and result.breaks.is_empty()
  claim result.counted.is_empty() and result.steps.is_empty()

  Track { last_seen: at, last_submission: at, last_progress: at }
}

// `starts` is the lab's start, if it has one.
pub fn Track.silent_since(self, starts: Moment?) -> Moment {
  claim counts_from(result, @last_submission, self, starts)

  @once_begun(@last_submission, starts)
}

pub fn Track.without_progress_since(self, starts: Moment?) -> Moment {
  claim counts_from(result, @last_progress, self, starts)

  @once_begun(@last_progress, starts)
}

// A student who signed in early begins at the start, or at their first submission if that's
// earlier.
fn Track.once_begun(self, time: Moment, starts: Moment?) -> Moment {
  start = starts else return time
  max(time, min(start, @first_submission else start))
}

// **Time counts from the first moment, at or after `event`, by which the student had begun.**
spec fn counts_from(since: Moment, event: Moment, track: Track, starts: Moment?) -> Bool {
  since >= event and has_begun(track, starts, since) and every earlier: Moment {
    if event <= earlier < since { not has_begun(track, starts, earlier) }
  }
}

spec fn has_begun(track: Track, starts: Moment?, at: Moment) -> Bool {
  at >= (starts else at) or (track.first_submission is some(first) and at >= first)
}

pub fn Track.is_passing(self, name: Name) -> Bool {
  @ever_passed.has(name) and not @failing.has(name)
}

pub fn Track.passing_count(self, tests: Set<Name>) -> Int { tests.count(name => @is_passing(name)) }

pub spec fn passes_something_new(track: Track, report: Report) -> Bool {
  report.kind is :tested and any name in report.passed { not track.ever_passed.has(name) }
}

pub spec fn times_broken(track: Track, name: Name) -> Int { track.breaks.get(name) else 0 }

// Only a run changes what's failing, so `before` is as the run before this one left it.
spec fn ends_a_circle(before: Track, report: Report, after: Track) -> Bool {
  report.kind is :tested
    and (any _, count in before.breaks { count >= 2 })
    and (every name in before.ever_passed { not before.failing.has(name) })
    and (every name in after.ever_passed { not after.failing.has(name) })
}

pub fn Track.record(edit self, report: Report) {
  require report.at >= @last_seen

  // **A first pass is progress,** whatever else the submission broke.
  claim if passes_something_new(old self, report) { @last_progress == report.at and @tries == 0 }

  // **Nothing else is,** so regaining a test isn't.
  claim if not passes_something_new(old self, report) {
    @last_progress == old @last_progress
      and @tries == old @tries + if report.kind is :arrived { 0 } else { 1 }
  }

  // A pass is never forgotten, so it can't be a first pass twice, and none is made up.
  claim every name: Name {
    @ever_passed.has(name)
      == ((old @ever_passed).has(name) or (report.kind is :tested and report.passed.has(name)))
  }

  // A test keeps its result until it's run again.
  claim every name: Name {
    @failing.has(name)
      == if report.kind is :tested {
        report.failed.has(name) or ((old @failing).has(name) and not report.passed.has(name))
      } else {
        (old @failing).has(name)
      }
  }

  claim if report.kind is :tested and report.failed.first() is some(name) {
    @failing.key_at(0) == name
  }

  // A failed build or an arrival isn't a run.
  claim every name: Name {
    @last_failed.has(name)
      == if report.kind is :tested { report.failed.has(name) } else { (old @last_failed).has(name) }
  }

  // Every break is counted, and only progress or the end of a circle clears the count.
  claim every name: Name {
    is_cleared = passes_something_new(old self, report) or ends_a_circle(old self, report, self)
    kept = if is_cleared { 0 } else { times_broken(old self, name) }
    was_passing = (old @ever_passed).has(name) and not (old @failing).has(name)
    is_broken = was_passing and report.kind is :tested and report.failed.has(name)
    times_broken(self, name) == kept + if is_broken { 1 } else { 0 }
  }

  // Signing in isn't a submission, so it ends no silence. Each submission leaves one mark.
  claim if report.kind is :arrived {
    @last_submission == old @last_submission and @steps == old @steps
  } else {
    @last_submission == @last_seen
      and @steps.last() is some(step)
      and @steps == old @steps + [step]
      and (step is :progress) == passes_something_new(old self, report)
      and (step is :no_build) == (report.kind is :no_build)
  }

  claim @first_submission
    == if (old @steps).is_empty() and report.kind is not :arrived {
      report.at
    } else {
      old @first_submission
    }

  claim @last_seen == report.at

  // **Only a report that gives a real seat moves its student.**
  claim if report.seat is some(given) and not given.is_blank() {
    @seat is some(seat) and seat == given
  } else {
    @seat == old @seat
  }

  // Every report is counted, even an arrival or the twin of another.
  claim every print: Text {
    (@counted.get(print) else 0)
      == ((old @counted).get(print) else 0) + if print == report.fingerprint() { 1 } else { 0 }
  }

  @counted.get_or_insert(report.fingerprint(), 0) += 1
  @last_seen = report.at
  if report.seat is some(given) and Seat.of(given) is some(seat) { @seat = seat }
  match report.kind {
    :arrived => {}
    :no_build => @add_step(:no_build)
    :tested => {
      is_mending = @breaks.any((_, count) => count >= circling_breaks) and @has_regained_all()
      @record_run(report.passed, report.failed)
      is_over = is_mending and @has_regained_all()
      prove is_over == ends_a_circle(old self, report, self)
      if is_over { @breaks.clear() }
    }
  }
}

// Two runs in a row that leave this true end a circle.
fn Track.has_regained_all(self) -> Bool {
  claim result == every name in @ever_passed { not @failing.has(name) }

  @ever_passed.all(name => not @failing.has(name))
}

fn Track.record_run(edit self, passed: [Name], failed: [Name]) {
  failures = Set.of(failed)
  broken = failures.filter(name => @is_passing(name))
  step: Step = if passed.any(name => not @ever_passed.has(name)) {
    :progress
  } else if not broken.is_empty() {
    :broke
  } else if passed.any(name => @failing.has(name)) {
    :regained
  } else {
    :unchanged
  }

  @add_step(step)
  @count_breaks(broken)
  @ever_passed.extend(passed)

  // A test that wasn't run keeps its last result.
  @failing = failures.union(@failing.difference(Set.of(passed)))
  @last_failed = failures
}

fn Track.count_breaks(edit self, broken: Set<Name>) {
  proved require every _, count in @breaks { count <= @tries }
  proved require every name in broken { @ever_passed.has(name) }

  claim every name: Name {
    times_broken(self, name) == times_broken(old self, name) + if broken.has(name) { 1 } else { 0 }
  }

  for name in broken {
    invariant every other: Name {
      is_counted = broken.has(other) and not _rest.has(other)
      times_broken(self, other) == times_broken(old self, other) + if is_counted { 1 } else { 0 }
    }

    invariant every other, count in @breaks {
      count <= @tries + if _rest.has(other) { 0 } else { 1 }
    }

    @breaks.increment(name)
  }
}

fn Track.add_step(edit self, step: Step) {
  claim every _, count in @breaks { count <= @tries }

  @steps.push(step)
  @last_submission = @last_seen
  if @first_submission is none { @first_submission = @last_seen }
  if step is :progress {
    @last_progress = @last_seen
    @tries = 0
    @breaks.clear()
  } else {
    @tries += 1
  }
}
