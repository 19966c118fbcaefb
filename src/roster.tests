import ./samples { minute, report_of }

test "each student has a track, and the lab's tests are all that anyone ran" {
  var roster = Roster.new()
  roster.add(report_of("ann", 1, "Ab"), minute(5))
  roster.add(report_of("bo", 2, "ac"), minute(5))
  expect roster.tracks["ann"].steps == [:progress] and roster.tracks["bo"].steps == [:unchanged]
  expect roster.tests.keys() == ["a", "b", "c"]
}

test "a report from the future waits for its time, and holds up no other" {
  var roster = Roster.new()
  roster.add(report_of("ann", 1_000_000, "A"), minute(5))
  roster.add(report_of("bo", 6, "A"), minute(5))
  expect roster.tracks.is_empty()

  roster.catch_up(minute(6))
  expect roster.tracks.keys() == ["bo"] and roster.upcoming.size == 1
}
