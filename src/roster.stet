// Everyone whom the checker has reported on.
import ./report { Name, Report }
import ./track { Track }

pub type Roster {
  pub readonly tracks: Map<Name, Track> = Map(),
  // Every test that anyone has run.
  pub readonly tests: Set<Name> = Set(),
  // A report waits here until its time has come. If one dated in the future were recorded, its
  // student would seem to have just made progress until then.
  pub readonly upcoming: List<Report> = [],
}

pub fn Roster.new() -> Roster { Roster {} }

pub fn Roster.add(edit self, take report: Report, now: Moment) {
  if report.at > now { return @upcoming.push(report) }
  @tests.extend(report.passed)
  @tests.extend(report.failed)
  @tracks.get_or_insert(report.student, Track.new(report.at)).record(report)
}

// Records the reports whose time has come.
pub fn Roster.catch_up(edit self, now: Moment) {
  for report in replace(edit @upcoming, []) { @add(report, now) }
}
