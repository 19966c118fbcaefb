import ./testing/samples { act, minute, track_of }

const kims_visit = Visit { assistant: "kim", since: Moment.epoch() }

test "a student who's being helped can't be taken, alone or in a group" {
  var desk = Desk.new()
  act(edit desk, "kim", :start(["ann"]))
  expect act(edit desk, "lee", :start(["ann"])) fails Refusal.being_helped("ann", "kim")
  expect act(edit desk, "lee", :start(["bo", "ann"])) fails Refusal.being_helped("ann", "kim")
  expect desk.visits.keys() == ["ann"]
}

test "an assistant makes one visit at a time" {
  var desk = Desk.new()
  expect act(edit desk, "kim", :start([])) fails Refusal.nobody_to_visit
  act(edit desk, "kim", :start(["ann"]))
  expect act(edit desk, "kim", :start(["bo"])) fails Refusal.already_visiting
}

test "ending a visit frees its whole group, and nobody else" {
  var desk = Desk.new()
  act(edit desk, "kim", :start(["ann", "bo"]))
  act(edit desk, "lee", :start(["cy"]))
  act(edit desk, "kim", :end(kims_visit), at_minute: 4)
  expect desk.visits.keys() == ["cy"] and desk.visit_by("kim") is none
  expect desk.last_helped == Map.of_pairs([("ann", minute(4)), ("bo", minute(4))])
}

test "ending a visit too late doesn't end that assistant's next one" {
  var desk = Desk.new()
  act(edit desk, "kim", :start(["ann"]))
  act(edit desk, "kim", :end(kims_visit), at_minute: 1)
  act(edit desk, "kim", :start(["bo"]), at_minute: 2)
  expect act(edit desk, "lee", :end(kims_visit), at_minute: 3) fails Refusal.visit_is_over
}

test "a visit that's called off keeps the passes that it cost, and is over for d and r alike" {
  var desk = Desk.new()
  for student in ["ann", "bo"] { act(edit desk, "kim", :raise_hand(student)) }
  act(edit desk, "kim", :start(["bo"]))
  act(edit desk, "lee", :call_off(kims_visit))
  expect desk.hands.raised["ann"].passes == 1 and desk.hands.raised["bo"].passes == 0
  expect act(edit desk, "kim", :end(kims_visit)) fails Refusal.visit_is_over
  expect act(edit desk, "max", :call_off(kims_visit)) fails Refusal.visit_is_over
}

test "a hand that was due is still due when it's given back" {
  var desk = Desk.new()
  act(edit desk, "kim", :raise_hand("ann"))
  for (assistant, student) in [("lee", "bo"), ("max", "cy"), ("kim", "ann")] {
    act(edit desk, assistant, :start([student]))
  }

  act(edit desk, "lee", :call_off(kims_visit))
  expect act(edit desk, "kim", :start(["di"])) fails Refusal.hand_is_due("ann")
}

test "a hand that an earlier visit answered isn't given back" {
  var desk = Desk.new()
  for action in [Action.raise_hand("ann"), :start(["ann"]), :end(kims_visit), :start(["ann"])] {
    act(edit desk, "kim", action)
  }

  act(edit desk, "lee", :call_off(kims_visit), at_minute: 9)
  expect desk.hands.raised.is_empty() and desk.last_helped["ann"] == minute(0)
}

test "passes add up across assistants" {
  var desk = Desk.new()
  act(edit desk, "kim", :raise_hand("ann"))
  act(edit desk, "kim", :start(["bo"]))
  act(edit desk, "lee", :start(["cy"]))
  expect act(edit desk, "max", :start(["di"])) fails Refusal.hand_is_due("ann")
  act(edit desk, "max", :lower_hand("ann"))
  act(edit desk, "max", :start(["di"]))
}

test "a visit lowers the hand, which can't go up again until the visit is over" {
  var desk = Desk.new()
  act(edit desk, "kim", :raise_hand("ann"))
  act(edit desk, "kim", :start(["ann"]))
  expect act(edit desk, "lee", :raise_hand("ann")) fails Refusal.being_helped("ann", "kim")
  expect desk.hands.raised.is_empty()
}

test "a student can't be marked as gone with a hand up or in a visit, and a visit brings them back" {
  var desk = Desk.new()
  has_gone = Action.mark_left(Departure.of("ann", track_of([])))
  act(edit desk, "kim", :raise_hand("ann"))
  expect act(edit desk, "lee", has_gone) fails Refusal.hand_is_up("ann")
  act(edit desk, "kim", :start(["ann"]))
  expect act(edit desk, "lee", has_gone) fails Refusal.being_helped("ann", "kim")
  act(edit desk, "kim", :end(kims_visit))
  act(edit desk, "lee", has_gone)
  act(edit desk, "kim", :start(["ann"]))
  expect desk.departures.is_empty()
}
