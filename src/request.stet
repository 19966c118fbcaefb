// What an assistant asks for with a key.
import ./board { Board }
import ./desk { Action, Desk, Refusal }
import ./report { Name }
import ./roster { Roster }

pub type Request = visit_next | finish | act(Action)

// The screen may be a moment behind the other boards, so who's next is settled here, against the
// desk as it is now.
pub fn Request.action(self, assistant: Name, roster: Roster, desk: Desk, now: Moment) -> Action {
  match self {
    :visit_next => {
      board = Board.of(roster, desk, now)
      next = board.queue.first() else fail Refusal.nobody_to_visit
      :start([next.student])
    }
    :finish => :end(desk.visit_by(assistant) else fail Refusal.visit_is_over)
    :act(action) => action
  }
}
