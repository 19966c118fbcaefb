// Everyone whom the checker has reported on.
import ./report { Name, Report }
import ./track { Track }

// A report is held back until its time has come. If one dated in the future were recorded, its
// student would seem to have just made progress until then.
pub type Roster {
  pub readonly tracks: Map<Name, Track> = Map(),
  // Every test that anyone has run.
  pub readonly tests: Set<Name> = Set(),
  // The latest time that it has been told of.
  pub readonly now: Moment = Moment.epoch(),
  // Each student's reports, in the order that they were given. They're all kept, since the next may
  // be dated before any of them.
  pub readonly histories: Map<Name, History> = Map(),
}
  // **Each report that's due is recorded once,** by its date, in its own student's track.
  claim every student: Name {
    identical(@tracks.get(student), track_at(@now, @histories, student))
  }

  // The lab's tests are just those that the due reports name.
  claim every name: Name {
    @tests.has(name) == any _, history in @histories { is_named_by(@now, name, history) }
  }

// Its reports are shared, so that putting them in order copies none.
pub type History = List<Frozen<Report>>

spec fn history_of(histories: Map<Name, History>, student: Name) -> [Frozen<Report>] {
  histories.get(student) else []
}

spec fn reports_on(student: Name, reports: [Report]) -> [Frozen<Report>] {
  reports.filter(report => report.student == student).map(report => Frozen.of(report))
}

spec fn track_at(now: Moment, histories: Map<Name, History>, student: Name) -> Track? {
  replayed(in_date_order(due_at(now, try histories.get(student))))
}

spec fn due_at(now: Moment, reports: [Frozen<Report>]) -> [Frozen<Report>] {
  reports.filter(report => report.at <= now)
}

spec fn replayed(reports: [Frozen<Report>]) -> Track? {
  last = reports.last() else return none
  recorded(replayed(reports[..reports.size - 1]), last)
}

spec fn is_named_by(now: Moment, name: Name, reports: [Frozen<Report>]) -> Bool {
  any report in reports {
    report.at <= now and (report.passed.has(name) or report.failed.has(name))
  }
}

fn in_date_order(reports: [Frozen<Report>]) -> History {
  // It has each of them once, and those of one date stay in their order.
  claim result.sorted((a, b) => a.at < b.at) and keeps_ties(result, reports, (a, b) => a.at < b.at)

  reports.sorted_by(report => report.at)
}

// The result is optional so that a recursive spec can call this. It's never none.
fn recorded(take track: Track?, report: Report) -> Track? {
  // A student's time without progress starts at their first report.
  claim result is some(after) and (old track is not none or after.last_progress == report.at)

  var next = track else Track.new(report.at)
  next.record(report)
  next
}

pub fn Roster.new() -> Roster { Roster {} }

pub fn Roster.held_back_count(self) -> Int {
  claim (result > 0) == any _, history in @histories { history.any(report => report.at > @now) }

  var count = 0
  for _, history in @histories {
    invariant count >= 0
      and (count > 0) == any student, done in @histories {
        not _rest.has(student) and done.any(report => report.at > @now)
      }

    count += history.count(report => report.at > @now)
  }

  count
}

// It takes all of the new reports together, so that each of their students is replayed only once.
pub fn Roster.add(edit self, take reports: List<Report>, now: Moment) {
  claim @now == max(old @now, now)

  // Each goes to its own student and no other.
  claim every student: Name {
    history_of(@histories, student)
      == history_of(old @histories, student) + reports_on(student, old reports)
  }

  @catch_up(now)
  var added = Map<Name, History>()
  for index, report in take reports {
    invariant every student: Name {
      history_of(added, student) == reports_on(student, (old reports)[..index])
    }

    added.get_or_insert(report.student, []).push(Frozen.of(report))
  }

  for student, history in added {
    invariant every other: Name {
      before = history_of(old @histories, other)
      history_of(@histories, other)
        == if _rest.has(other) { before } else { before + history_of(added, other) }
    }

    @extend(student, history)
  }
}

fn Roster.extend(edit self, student: Name, reports: History) {
  claim every other: Name {
    before = history_of(old @histories, other)
    history_of(@histories, other) == if other == student { before + reports } else { before }
  }

  prove if @tracks.has(student) {
    history_of(@histories, student).any(report => report.at <= @now)
  }

  edit history = @histories.get_or_insert(student, [])
  history.extend(reports)
  if replay(history, @now, edit @tests) is some(track) { @tracks[student] = track }
}

// Records the reports whose time has come.
pub fn Roster.catch_up(edit self, now: Moment) {
  claim @histories == old @histories and @now == max(old @now, now)

  if now <= @now { return }
  for student, history in @histories {
    invariant every other: Name {
      is_done = @histories.has(other) and not _rest.has(other)
      identical(@tracks.get(other), track_at(if is_done { now } else { @now }, @histories, other))
    }

    invariant every name: Name {
      @tests.has(name)
        == ((old @tests).has(name) or any other, done in @histories {
          not _rest.has(other) and is_named_by(now, name, done)
        })
    }

    prove if not history.any(report => @now < report.at <= now) {
      identical(due_at(@now, history), due_at(now, history))
    } by {
      filter_same(history, report => report.at <= @now, report => report.at <= now)
    }

    if not history.any(report => @now < report.at <= now) { continue }
    @tracks[student] = replay(history, now, edit @tests) else panic("a report has come due")
  }

  @now = now
}

fn replay(history: History, now: Moment, edit tests: Set<Name>) -> Track? {
  claim identical(result, replayed(in_date_order(due_at(now, history))))
  claim (result is not none) == history.any(report => report.at <= now)
  claim every name: Name {
    tests.has(name) == ((old tests).has(name) or is_named_by(now, name, history))
  }

  due = in_date_order(history.filter(report => report.at <= now))
  var track: Track? = none
  for index, report in due {
    invariant identical(track, replayed(due[..index]))
    invariant every name: Name {
      tests.has(name) == ((old tests).has(name) or is_named_by(now, name, due[..index]))
    }

    tests.extend(report.passed)
    tests.extend(report.failed)
    track = recorded(track, report)
  }

  track
}

// **Two boards agree** once they have the same reports and the same time, whenever each was opened.
pub proof fn rosters_agree(first: Roster, second: Roster) {
  require first.histories == second.histories, first.now == second.now

  claim every student: Name {
    identical(first.tracks.get(student), second.tracks.get(student))
  }

  claim first.tests == second.tests
}

// **Where a line stands changes nothing,** unless its student has another with the same date.
pub proof fn order_is_ignored(first: Roster, second: Roster, student: Name) {
  require first.now == second.now
  require is_permutation(
    history_of(first.histories, student),
    history_of(second.histories, student),
  )
  require has_distinct_dates(history_of(second.histories, student))

  claim identical(first.tracks.get(student), second.tracks.get(student))

  if first.histories.get(student) is some(one) and second.histories.get(student) is some(other) {
    permutation_filter(one, other, report => report.at <= first.now)
    a = in_date_order(due_at(first.now, one))
    b = in_date_order(due_at(first.now, other))
    permutation_sorted(a, b, (x, y) => x.at < y.at)
  }
}

spec fn has_distinct_dates(reports: [Frozen<Report>]) -> Bool {
  every report in reports {
    every other in reports { other.at != report.at or identical(other, report) }
  }
}
