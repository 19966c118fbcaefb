// Everyone whom the checker has reported on.
import ./report { Name, Report }
import ./track { Track }

// A report is held back until its time has come. If one dated in the future were recorded, its
// student would seem to have just made progress until then. Their later reports can't wait for it,
// since its year may be wrong, so they're recorded at once, and again after it when it comes due.
type Backlog {
  // The student's track before the first of these reports.
  earlier: Track?,
  // One that was held back, and all of the student's since.
  reports: List<Report> = [],
}

pub type Roster {
  pub readonly tracks: Map<Name, Track> = Map(),
  // Every test that anyone has run.
  pub readonly tests: Set<Name> = Set(),
  // The latest time that it has been told of.
  pub readonly now: Moment = Moment.epoch(),
  // Every report that it has been given, in order.
  pub readonly given: ProofOnly<List<Report>> = proof_only([]),
  backlogs: Map<Name, Backlog> = Map(),
}
  // **Each report that's due is recorded once,** in order, for its own student and no other.
  claim every student: Name {
    identical(@tracks.get(student), track_at(@now, student, @given))
  }

  // The lab's tests are just those that the due reports name.
  claim every name: Name { @tests.has(name) == is_named_by(@now, name, @given) }

  // The backlogs have all that's needed to keep those two claims at any later time.
  claim every student: Name, later: Moment {
    if later >= @now {
      identical(track_at(later, student, @given), foreseen(self, student, later))
    }
  }

  claim every report in @given {
    report.at <= @now
      or (@backlogs.get(report.student) is some(backlog) and backlog.reports.has(report))
  }

  claim every _, backlog in @backlogs {
    every report in backlog.reports { @given.has(report) }
  }

// What a student's reports up to this time come to, taken one by one from the start.
pub spec fn track_at(now: Moment, student: Name, reports: [Report]) -> Track? {
  last = reports.last() else return none
  before = track_at(now, student, reports[..reports.size - 1])
  if last.student == student and last.at <= now { recorded(before, last) } else { before }
}

spec fn replayed(now: Moment, earlier: Track?, reports: [Report]) -> Track? {
  last = reports.last() else return earlier
  before = replayed(now, earlier, reports[..reports.size - 1])
  if last.at <= now { recorded(before, last) } else { before }
}

spec fn foreseen(roster: Roster, student: Name, later: Moment) -> Track? {
  backlog = roster.backlogs.get(student) else return roster.tracks.get(student)
  replayed(later, backlog.earlier, backlog.reports)
}

pub spec fn is_named_by(now: Moment, name: Name, reports: [Report]) -> Bool {
  any report in reports {
    report.at <= now and (report.passed.has(name) or report.failed.has(name))
  }
}

// The result is optional so that a recursive spec can call this. It's never none.
fn recorded(take track: Track?, report: Report) -> Track? {
  // A student's time without progress starts at their first report.
  claim result is some(after) and (old track is not none or after.last_progress == report.at)

  var next = track else Track.new(report.at)
  next.record(report)
  next
}

pub fn Roster.new() -> Roster { Roster {} }

pub fn Roster.held_back_count(self) -> Int {
  claim (result > 0) == any report in @given { report.at > @now }

  var count = 0
  for _, backlog in @backlogs {
    invariant count >= 0
      and (count > 0) == any student, done in @backlogs {
        not _rest.has(student) and done.reports.any(report => report.at > @now)
      }

    count += backlog.reports.count(report => report.at > @now)
  }

  count
}

pub fn Roster.add(edit self, take report: Report, now: Moment) {
  claim @given == old @given + [old report] and @now == max(old @now, now)

  @catch_up(now)
  @given = proof_only(@given + [report])
  student = report.student
  if report.at <= @now {
    add_tests(edit @tests, report)
    @tracks.get_or_insert(student, Track.new(report.at)).record(report)
  } else if not @backlogs.has(student) {
    @backlogs[student] = Backlog { earlier: @tracks.get(student) }
  }

  if edit @backlogs.get(student) is some(backlog) { backlog.reports.push(report) }
}

// Records the reports whose time has come, each in its place among its student's.
pub fn Roster.catch_up(edit self, now: Moment) {
  claim @given == old @given and @now == max(old @now, now)

  if now <= @now { return }
  for student, backlog in @backlogs {
    invariant every other: Name {
      identical(
        @tracks.get(other),
        if @backlogs.has(other) and not _rest.has(other) {
          track_at(now, other, @given)
        } else {
          (old @tracks).get(other)
        },
      )
    }

    invariant every name: Name {
      @tests.has(name)
        == ((old @tests).has(name) or any other, done in @backlogs {
          not _rest.has(other) and is_named_by(now, name, done.reports)
        })
    }

    if not backlog.reports.any(report => @now < report.at <= now) { continue }
    @tracks[student] = backlog.replay(now, edit @tests) else panic("a report has come due")
  }

  @backlogs.retain((_, backlog) => backlog.reports.any(report => report.at > now))
  @now = now
}

fn Backlog.replay(self, now: Moment, edit tests: Set<Name>) -> Track? {
  claim identical(result, replayed(now, @earlier, @reports))
  claim every name: Name {
    tests.has(name) == ((old tests).has(name) or is_named_by(now, name, @reports))
  }

  var track = copy @earlier
  for index, report in @reports {
    invariant identical(track, replayed(now, @earlier, @reports[..index]))
    invariant every name: Name {
      tests.has(name) == ((old tests).has(name) or is_named_by(now, name, @reports[..index]))
    }

    if report.at > now { continue }
    add_tests(edit tests, report)
    track = recorded(track, report)
  }

  track
}

fn add_tests(edit tests: Set<Name>, report: Report) {
  tests.extend(report.passed)
  tests.extend(report.failed)
}

// **Two boards agree** once they have the same reports and the same time, whenever each was opened.
pub proof fn rosters_agree(first: Roster, second: Roster) {
  require first.given == second.given, first.now == second.now

  claim every student: Name {
    identical(first.tracks.get(student), second.tracks.get(student))
  }

  claim first.tests == second.tests
}

proof fn nothing_comes_due(from: Moment, to: Moment, earlier: Track?, reports: [Report]) {
  about replayed(from, earlier, reports), replayed(to, earlier, reports)
  claim if every report in reports { (report.at <= from) == (report.at <= to) } {
    identical(replayed(from, earlier, reports), replayed(to, earlier, reports))
  }
}
