import ./testing/samples { minute, report_of, track_of }

test "a first pass is progress, even if it breaks everything else" {
  track = track_of(["ABc", "ABc", "abC"])
  expect track.steps == [:progress, :unchanged, :progress]
  expect track.last_progress == minute(3) and track.tries == 0
}

test "regaining a test isn't progress" {
  track = track_of(["Ab", "ab", "Ab"])
  expect track.steps == [:progress, :broke, :regained]
  expect track.last_progress == minute(1) and track.tries == 2
}

test "a failed build is a try, and breaks nothing" {
  track = track_of(["Ab", "!", "Ab"])
  expect track.steps == [:progress, :no_build, :unchanged]
  expect track.tries == 2 and track.breaks.is_empty()
}

test "signing in again isn't a submission" {
  track = track_of(["Ab", ""])
  expect track.last_seen == minute(2) and track.last_submission == minute(1) and track.tries == 0
}

test "a test that wasn't run keeps its last result" {
  track = track_of(["Abc", "Bd"])
  expect track.passing_count(Set.of<Name>(["a", "b", "c", "d"])) == 2
    and track.failing.keys() == ["d", "c"]
}

test "breaks are counted from the last progress" {
  expect track_of(["Ab", "ab", "ab", "Ab", "aab"]).breaks == Map.of_pairs([("a", 2)])
  expect track_of(["Ab", "ab", "Ab", "aB"]).breaks == Map.of_pairs([("a", 1)])
}

test "two runs that leave everything passing clear a circle's breaks, but not a single break" {
  expect track_of(["Ab", "ab", "Ab", "ab", "Ab", "", "!", "Ab"]).breaks.is_empty()
  expect track_of(["Ab", "ab", "Ab", "ab", "Ab", "", "!"]).breaks["a"] == 2
  expect track_of(["Ab", "ab", "Ab", "Ab", "Ab", "ab"]).breaks["a"] == 2
}

test "a seat is kept until another is given" {
  var track = Track.new(minute(0))
  track.record(report_of("ann", 0, "", seat: "B4"))
  track.record(report_of("ann", 1, "a"))
  expect track.seat == "B4"
  track.record(report_of("ann", 2, "a", seat: "C1"))
  expect track.seat == "C1"
}
