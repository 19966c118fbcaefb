// Everyone whom the checker has reported on.
import ./report { Name, Report }
import ./track { Track }

// A report is held back until its time has come. If one dated in the future were recorded, its
// student would seem to have just made progress until then. Their later reports can't wait for it,
// since its year may be wrong, so they're recorded at once, and again after it when it comes due.
type Backlog {
  // The student's track before the first of these reports.
  earlier: Track?,
  // One that was held back, and all of the student's since.
  reports: List<Report> = [],
}

pub type Roster {
  pub readonly tracks: Map<Name, Track> = Map(),
  // Every test that anyone has run.
  pub readonly tests: Set<Name> = Set(),
  // The latest time that it has been told of.
  pub readonly now: Moment = Moment.epoch(),
  backlogs: Map<Name, Backlog> = Map(),
}

pub fn Roster.new() -> Roster { Roster {} }

pub fn Roster.held_back_count(self) -> Int {
  var count = 0
  for _, backlog in @backlogs { count += backlog.reports.count(report => report.at > @now) }
  count
}

pub fn Roster.add(edit self, take report: Report, now: Moment) {
  @catch_up(now)
  student = report.student
  if report.at <= @now {
    add_tests(edit @tests, report)
    @tracks.get_or_insert(student, Track.new(report.at)).record(report)
  } else if not @backlogs.has(student) {
    @backlogs[student] = Backlog { earlier: @tracks.get(student) }
  }

  if edit @backlogs.get(student) is some(backlog) { backlog.reports.push(report) }
}

// Records the reports whose time has come, each in its place among its student's.
pub fn Roster.catch_up(edit self, now: Moment) {
  if now <= @now { return }
  for student, backlog in @backlogs {
    if not backlog.reports.any(report => @now < report.at <= now) { continue }
    var track = copy backlog.earlier
    for report in backlog.reports {
      if report.at > now { continue }
      add_tests(edit @tests, report)
      var next = track.take() else Track.new(report.at)
      next.record(report)
      track = next
    }

    if take track is some(latest) { @tracks[student] = latest }
  }

  @backlogs.retain((_, backlog) => backlog.reports.any(report => report.at > now))
  @now = now
}

fn add_tests(edit tests: Set<Name>, report: Report) {
  tests.extend(report.passed)
  tests.extend(report.failed)
}
