import ./desk { Desk }
import ./roster { Roster }
import ./testing/samples { act, minute, roster_of }

// What Kim's request comes to, with no zone and no plan.
fn Request.action_at(self, at_minute: Int, roster: Roster, desk: Desk) -> Action {
  @action("kim", none, Snapshot { roster, plan: none, desk, now: minute(at_minute) })
}

test "n and d say why there's nothing to do" {
  roster = roster_of([("ann", "Ab")])
  var desk = Desk.new()
  act(edit desk, "lee", :start(["ann"]))
  expect Request.visit_next.action_at(30, roster, desk) fails Refusal.nobody_to_visit
  expect Request.finish.action_at(30, roster, desk) fails Refusal.visit_is_over
}

type Student = ann | bo | cy | di | ed

test "pressing n and d reaches everyone who's waiting, once each" (hands: List<Student>) {
  roster = roster_of([("ann", ""), ("bo", "Ab"), ("cy", "!"), ("di", "AB")])
  var desk = Desk.new(), waiting = Set.of<Name>(["ann", "bo", "cy"]), visited = List<Name>()
  for student in hands {
    act(edit desk, "lee", :raise_hand(student.name), at_minute: 60)
    waiting.add(student.name)
  }

  for _ in waiting {
    act(edit desk, "kim", Request.visit_next.action_at(60, roster, desk), 60)
    visited.extend(desk.visits.keys())
    act(edit desk, "kim", Request.finish.action_at(60, roster, desk), 60)
  }

  expect visited.sorted() == waiting.keys().sorted()
}
