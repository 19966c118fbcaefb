// Kim's board gets random keys while the lab changes, and is compared with whom she last chose.
// Di is only on the board while her hand is up or she's being helped, until the checker sees her.
import server/scenarios { HostProcess, move_clock, read_file, wait, write_file }
import /src/desk { Action, Desk }
import /src/main { in_lab }
import /src/report { Name }
import /src/testing/boards { has_lost_row, highlighted, open_board, screen }
import /src/testing/folder { results_path, saved_entries, submit }
import /src/testing/keys { Arrow, StudentKey, enter, long_escape, mouse_down, mouse_up, tab }

type Student = ann | bo | cy | di

type Change =
  | time_passes
  | passes(Student)
  | fails_push(Student)
  | is_erased(Student)
  | lee_adds(Student)
  | lee_presses(Student, StudentKey)

// What Kim does, or what happens around her. In a race, or an n with a change, she presses the key
// before her screen can have shown that change.
type Step =
  | arrow(Arrow)
  | click(Student)
  | find(Student)
  | press(StudentKey)
  | next(Change?)
  | done
  | change(Change)
  | race(Change, StudentKey)

fn Change.make(self, lee: HostProcess) {
  match self {
    :time_passes => move_clock(8m)
    :passes(student) => submit(student.name, "+push")
    :fails_push(student) => submit(student.name, "-push", ago: 40m)
    :is_erased(student) => {
      lines = (read_file(results_path) else "").lines().map(line => "{line}\n")
      kept = lines.filter(line => not line.contains("\"{student.name}\""))
      write_file(results_path, kept.join(""))
    }
    :lee_adds(student) => lee.type_text("/{student.name}{tab}{long_escape}")
    :lee_presses(student, key) => lee.type_text("d/{student.name}{enter}{long_escape}{key.typed}")
  }
}

// The students in the table, from the top, each with their line of the screen.
fn table_of(board: HostProcess) -> Map<Name, Int> {
  var table = Map<Name, Int>()
  for number, line in screen(board).lines() {
    student = Student.from_name(line.words().first() else "") else continue
    table[student.name] = number
  }

  table
}

// Takes the step, and returns whom Kim has then last chosen. Only the log can say whom an n took.
fn Step.play(self, kim: HostProcess, lee: HostProcess, chosen: Name?) -> Name? {
  table = table_of(kim)
  students = table.keys()
  match self {
    :arrow(arrow) => {
      kim.type_text(arrow.typed)
      place = students.find_where(student => chosen == student)
      return match (arrow, place) {
        (:up, some(at)) => students[max(at - 1, 0)]
        (:down, some(at)) => students[min(at + 1, students.size - 1)]
        (:end, _) => students.last()
        else => students.first()
      }
    }
    :click(student) => if table.get(student.name) is some(line) {
      kim.type_text(mouse_down(1, line) + mouse_up(1, line))
      return student.name
    }
    :find(student) => {
      kim.type_text("/{student.name}{if table.has(student.name) { enter } else { tab }}")
      return student.name
    }
    :press(key) => kim.type_text(key.typed)
    :next(change) => {
      if change is some(first) { first.make(lee) }
      kim.type_text("n")
    }
    :done => kim.type_text("d")
    :change(change) => change.make(lee)
    :race(change, key) => {
      change.make(lee)
      kim.type_text(key.typed)
    }
  }

  chosen
}

fn is_for(student: Name, action: Action, before: Desk) -> Bool {
  match action {
    :start(students) => students.has(student)
    :call_off(visit) => before.visits.get(student) == visit
    :raise_hand(named) | :lower_hand(named) | :mark_back(named) => named == student
    :mark_left(departure) => departure.student == student
    :end(_) | :explain(_) => false
  }
}

test "whatever happens, Kim's highlight and keys are for whom she last chose or took" (
  steps: List<Step>,
) with scenarios {
  in_lab(() => {
    for (student, ago) in [("ann", 2m), ("bo", 10m), ("cy", 20m)] { submit(student, "-push", ago) }
    kim = open_board("kim")
    lee = open_board("lee")
    var chosen: Name? = none, desk = Desk.new(), checked = 0
    for step in steps.first_items(12) {
      (before, seen) = (chosen, kim.terminal_output().size)
      chosen = step.play(kim, lee, chosen)
      wait(600ms)
      for entry in saved_entries()[checked..] {
        if entry.assistant == "kim" and step is not :done {
          if step is :next(_) and entry.action is :start([taken]) { chosen = taken }
          expect chosen is some(student) and is_for(student, entry.action, desk)
        }

        desk.apply(entry)
        checked += 1
      }

      // A row can go and come back within a step. A new choice only needs its row from then on.
      is_new = chosen != before or step is :next(_)
      since = if is_new { kim.terminal_output().size } else { seen }
      if chosen is some(student) and has_lost_row(kim, student, since) { chosen = none }
      expect highlighted(kim) == chosen
      if step == :press(:raise) and chosen is some(student) {
        expect desk.hands.raised.has(student) or desk.visits.has(student)
      }
    }
  })
}
