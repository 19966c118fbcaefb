// What an assistant asks for with a key.
import ./board { Board }
import ./choice
import ./desk { Action, Refusal, allows }
import ./report { Name }
import ./row_spec { needs_visit }
import ./snapshot { Snapshot }
import ./zone { Zone }

pub type Request = visit_next | finish | act(Action)

// The screen may be a moment behind the other boards, so who's next is settled here, against the
// desk as it is now.
pub fn Request.action(self, assistant: Name, zone: Zone?, snapshot: Snapshot) -> Action {
  // **`n` finds somebody whenever anyone is waiting,** whatever the zone.
  claim if self is :visit_next {
    succeeds == any student: Name { needs_visit(student, snapshot) }
  }

  // It's the one that Visit next would show.
  claim if self is :visit_next and succeeds {
    choice.next(Board.of(snapshot).queue, zone) is some(next)
      and result is :start(students)
      and students == [next.student]
  }

  // **The desk never refuses that visit** to an assistant who's free.
  claim if self is :visit_next and succeeds and snapshot.desk.visit_by(assistant) is none {
    allows(snapshot.desk, assistant, result)
  }

  // `d` ends the assistant's own visit, whenever they have one.
  claim if self is :finish {
    succeeds == any _, visit in snapshot.desk.visits { visit.assistant == assistant }
  }

  claim if self is :finish and succeeds {
    result is :end(visit)
      and visit.assistant == assistant
      and allows(snapshot.desk, assistant, result)
  }

  claim if self is :act(action) { succeeds and result == action }

  match self {
    :visit_next => {
      board = Board.of(snapshot)
      next = choice.next(board.queue, zone) else fail Refusal.nobody_to_visit
      :start([next.student])
    }
    :finish => :end(snapshot.desk.visit_by(assistant) else fail Refusal.visit_is_over)
    :act(action) => action
  }
}
