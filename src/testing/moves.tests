// What the assistants can do at a desk, for tests that draw it at random.
import /src/desk { Desk, Visit }
import /src/report { Name }
import ./samples { act }

pub type Student = ann | bo | cy | di | zoe

// Ned isn't one of these, so he's always free for a visit.
pub type Assistant = kim | lee | max

pub type Move =
  | raise(Student)
  | lower(Student)
  | start(Assistant, Student, other: Student?)
  | finish(which: u8)
  | call_off(which: u8)
  | whole_visit(Student)
  | wait  // It does nothing at the desk, and a test that has a clock moves that on.

// A move that the desk refuses changes nothing.
pub fn Move.make(self, edit desk: Desk, at_minute: Int) {
  {
    match self {
      :raise(student) => act(edit desk, "kim", :raise_hand(student.name), at_minute)
      :lower(student) => act(edit desk, "kim", :lower_hand(student.name), at_minute)
      :start(assistant, student, other) => {
        var students: List<Name> = [student.name]
        if other is some(second) { students.push(second.name) }
        act(edit desk, assistant.name, :start(students), at_minute)
      }
      :finish(which) => if choose_visit(desk, which) is some(visit) {
        act(edit desk, visit.assistant, :end(visit), at_minute)
      }
      :call_off(which) => if choose_visit(desk, which) is some(visit) {
        act(edit desk, visit.assistant, :call_off(visit), at_minute)
      }
      :whole_visit(student) => pay_a_visit(edit desk, student.name, at_minute)
      :wait => {}
    }
  } catch _ {}
}

// Any number chooses one of the visits that are under way. A drawn assistant would often have none,
// and too few runs would then get as far as giving a hand back.
fn choose_visit(desk: Desk, which: u8) -> Visit? {
  visits = desk.visits.values()
  if visits.is_empty() { none } else { visits[which % visits.size] }
}

pub fn pay_a_visit(edit desk: Desk, student: Name, at_minute: Int = 0) {
  act(edit desk, "ned", :start([student]), at_minute)
  act(edit desk, "ned", :end(desk.visits[student]), at_minute)
}
