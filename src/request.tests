import ./testing/samples { act, minute, roster_of }

test "n and d say why there's nothing to do" {
  roster = roster_of([("ann", "Ab")])
  var desk = Desk.new()
  act(edit desk, "lee", :start(["ann"]))
  expect Request.visit_next.action(
    "kim",
    none,
    roster,
    none,
    desk,
    minute(30),
  ) fails Refusal.nobody_to_visit
  expect Request.finish.action(
    "kim",
    none,
    roster,
    none,
    desk,
    minute(30),
  ) fails Refusal.visit_is_over
}

type Student = ann | bo | cy | di | ed

test "pressing n and d reaches everyone who's waiting, once each" (hands: List<Student>) {
  roster = roster_of([("ann", ""), ("bo", "Ab"), ("cy", "!"), ("di", "AB")])
  var desk = Desk.new(), waiting = Set.of<Name>(["ann", "bo", "cy"]), visited = List<Name>()
  for student in hands {
    act(edit desk, "lee", :raise_hand(student.name), at_minute: 60)
    waiting.add(student.name)
  }

  for _ in waiting {
    act(
      edit desk,
      "kim",
      Request.visit_next.action("kim", none, roster, none, desk, minute(60)),
      60,
    )
    visited.extend(desk.visits.keys())
    act(edit desk, "kim", Request.finish.action("kim", none, roster, none, desk, minute(60)), 60)
  }

  expect visited.sorted() == waiting.keys().sorted()
}
