import random
import ./testing/samples { minute, report_of, roster_of }

test "each student has a track, and the lab's tests are all that anyone ran" {
  var roster = Roster.new()
  roster.add([report_of("ann", 1, "Ab")], minute(5))
  roster.add([report_of("bo", 2, "ac")], minute(5))
  expect roster.tracks["ann"].steps == [:progress] and roster.tracks["bo"].steps == [:unchanged]
  expect roster.tests.keys() == ["a", "b", "c"]
}

test "a report from the future waits for its time, and holds up no other" {
  var roster = Roster.new()
  roster.add([report_of("ann", 1_000_000, "A")], minute(5))
  roster.add([report_of("bo", 6, "A")], minute(5))
  expect roster.tracks.is_empty()

  roster.catch_up(minute(6))
  expect roster.tracks.keys() == ["bo"] and roster.held_back_count() == 1
}

test "a report that was held back takes its place by its date" {
  var roster = Roster.new()
  roster.add([report_of("ann", 7, "Ab"), report_of("ann", 4, "aB")], minute(5))
  roster.catch_up(minute(8))
  expect roster.tracks["ann"].failing.keys() == ["b"]
  expect roster.tracks["ann"].steps == [:progress, :progress]
}

test "a first pass that's written late counts at its own time" {
  var roster = roster_of([("ann", "ab ab ab")])
  roster.add([report_of("ann", 1, "Ab")], minute(5))
  expect roster.tracks["ann"].steps == [:unchanged, :progress, :broke, :unchanged]
  expect roster.tracks["ann"].last_progress == minute(1) and roster.tracks["ann"].tries == 2
}

test "a line with the wrong year doesn't hide its student, or their progress" {
  var roster = Roster.new()
  roster.add([report_of("ann", 1_000_000, "ab")], minute(5))
  roster.add([report_of("ann", 4, "Ab")], minute(5))
  expect roster.tracks["ann"].last_progress == minute(4)

  roster.add([report_of("ann", 6, "AB")], minute(5))
  roster.catch_up(minute(6))
  expect roster.tracks["ann"].steps == [:progress, :progress]
  expect roster.tracks["ann"].last_progress == minute(6)
}

type Student = ann | bo
type Minute = Int where 0 <= it <= 6
type Event = submit(Student, Minute, Results) | wait

table Results | letters: Str {
  arrival     | ""
  no_build    | "!"
  first       | "Ab"
  second      | "aB"
  other       | "Cd"
}

test "however long it has been open, it has the due reports by date, and ties as in the file" (
  events: List<Event>,
) {
  var roster = Roster.new(), file = List<Report>(), now = minute(0)
  for event in events {
    match event {
      :submit(student, at_minute, results) => {
        report = report_of(student.name, at_minute, results.letters)
        roster.add([report], now)
        file.push(report)
      }
      :wait => {
        now += 1m
        roster.catch_up(now)
      }
    }

    due = file.filter(report => report.at <= now)
    var tracks = Map<Name, Track>()
    for at in 0..=6 {
      for report in due.filter(report => report.at == minute(at)) {
        tracks.get_or_insert(report.student, Track.new(report.at)).record(report)
      }
    }

    expect roster.tracks == tracks and roster.held_back_count() == file.size - due.size
    expect roster.tests == Set.of(due.flat_map(report => report.passed + report.failed))
  }
}

fn read_at(now: Minute, file: [Report]) -> Roster {
  var roster = Roster.new()
  roster.add(file, minute(now))
  roster
}

test "where a line stands changes nothing, unless its student has another of that date" (
  lines: Map<(Student, Minute), Results>,
  seed: u64,
  now: Minute,
) {
  file = lines.map(((student, at), results) => report_of(student.name, at, results.letters))
  var shuffled = copy file, rng = random.new(seed)
  rng.shuffle(edit shuffled)
  expect read_at(now, shuffled).tracks == read_at(now, file).tracks
}
