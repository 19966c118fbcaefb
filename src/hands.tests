fn hands_of(students: [Name]) -> Hands {
  var hands = Hands.new()
  for student in students { hands.raise(student, Moment.epoch()) }
  hands
}

fn Hands.passes(self) -> List<(Name, Int)> {
  @raised.map((student, hand) => (student, hand.passes))
}

test "a hand is passed over twice, and then it's next" {
  var hands = hands_of(["ann"])
  hands.answer(["bo"])
  hands.answer(["cy", "di"])
  expect hands.answer(["ed"]) fails HandIsDue { student: "ann" }
  hands.answer(["ed", "ann"])
  expect hands.raised.is_empty()
}

test "answering a later hand passes over the earlier ones only" {
  var hands = hands_of(["ann", "bo", "cy"])
  hands.answer(["bo"])
  expect hands.passes() == [("ann", 1), ("cy", 0)]
}

test "hands that are due together are answered in order" {
  var hands = hands_of(["ann", "bo"])
  for _ in 0..2 { hands.answer(["cy"]) }
  expect hands.answer(["bo"]) fails HandIsDue { student: "ann" }
  hands.answer(["ann"])
  hands.answer(["bo"])
}

test "raising a hand again doesn't reset its count" {
  var hands = hands_of(["ann"])
  hands.answer(["bo"])
  hands.raise("ann", Moment.epoch())
  expect hands.passes() == [("ann", 1)]
}

type Other = a | b | c | d
type Move = raise(Other) | lower(Other) | visit(Other, Other)

test "a hand waits for at most the hands before it and two more visits" (
  earlier: List<Other>,
  moves: List<Move>,
) {
  var hands = hands_of(earlier.map(other => other.name)), visits = 0
  ahead = hands.raised.size
  hands.raise("ann", Moment.epoch())
  for move in moves {
    match move {
      :raise(other) => hands.raise(other.name, Moment.epoch())
      :lower(other) => hands.lower(other.name)
      :visit(first, second) => {
        hands.answer([first.name, second.name]) catch HandIsDue { .. } { continue }
        visits += 1
      }
    }

    expect hands.raised.has("ann") and visits <= ahead + 2
  }
}
