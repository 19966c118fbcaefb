// These tests run the real main on a simulated machine, where waiting takes no time.
import server/scenarios {
  HostProcess, move_clock, read_file, remove_file, run_command, set_disk_fault, start_command, wait,
  write_file,
}
import ./desk { Action, Desk }
import ./report { Name }
import ./testing/boards {
  has_lost_row, highlighted, highlights, is_helping, lists, offers, open_board, row_of, screen,
  shows,
}
import ./testing/folder {
  plan_path, results_path, saved_entries, silent_students, submit, write_plan,
}
import ./testing/keys {
  Arrow, StudentKey, ctrl_c, down, enter, home, long_escape, mouse_down, mouse_up, tab,
}

pub fn in_lab(scene: fn()) {
  scenarios.run(main, autostart: false, files: [(results_path, "")], scene)
}

// The queue is Ann, Bob and Cy.
pub fn in_usual_lab(scene: fn()) {
  in_lab(() => {
    submit("Ann", "-push", ago: 30m, seat: "C1")
    submit("Bob", "-push", ago: 25m, seat: "A2")
    submit("Cy", "-push", ago: 20m, seat: "B3")
    scene()
  })
}

test "the board follows the checker and the clock until q is pressed" with scenarios {
  in_lab(() => {
    board = open_board()
    submit("ann", "+a -b", ago: 14m)
    expect shows(board, "steady")
    wait(1m)
    expect shows(board, "Nothing submitted for 15 min")
    board.type_text("q")
    expect board.wait_for_exit(1s) == 0
  })
}

test "Ctrl-C isn't a success" with scenarios {
  in_lab(() => {
    board = open_board()
    board.type_text(ctrl_c)
    expect board.wait_for_exit(1s) == 130
  })
}

test "it says so if there's no terminal" with scenarios {
  in_lab(() => {
    result = run_command("lab --as kim")
    expect result.exit_code == 1 and result.stderr.contains("can't use the terminal")
  })
}

test "it needs a name, and a folder that exists" with scenarios {
  in_lab(() => {
    expect run_command("lab").exit_code == 2
    result = run_command("lba --as kim")
    expect result.exit_code == 1 and result.stderr.contains("no such file or folder")
  })
}

test "--sample makes a lab, but never replaces results" with scenarios {
  in_lab(() => {
    expect shows(start_command("new --as kim --sample", has_terminal: true), "24 students")
    silent_students(["ann"])
    expect shows(start_command("lab --as kim --sample", has_terminal: true), "1 student ")
  })
}

test "--sample writes a plan only along with its results, and never replaces one" with scenarios {
  in_lab(() => {
    expect shows(start_command("lab --as kim --sample", has_terminal: true), "0 students")
    expect read_file(plan_path) is none

    remove_file(results_path)
    write_plan()
    before = read_file(plan_path)
    expect shows(start_command("lab --as kim --sample", has_terminal: true), "24 students")
    expect read_file(plan_path) == before

    board = start_command("new --as kim --sample", has_terminal: true)
    expect shows(board, "24 students") and not screen(board).contains("plan")
    board.type_text("o")
    expect shows(board, "reversing")
  })
}

test "a new board has nobody selected, so the keys for a student do nothing" with scenarios {
  in_usual_lab(() => {
    kim = open_board()
    expect offers(kim, "Ann") and highlighted(kim) is none
    before = screen(kim)
    expect before.contains("down select")
    for key in [enter, "g", "h", "l", "i", "x", "r"] {
      kim.type_text(key)
      wait(100ms)
      expect screen(kim) == before and saved_entries().is_empty()
    }
  })
}

test "h is for the student whose history was open, though she has left the top row" with scenarios {
  in_usual_lab(() => {
    kim = open_board()
    kim.type_text(home)
    expect highlights(kim, "Ann")
    kim.type_text("i")
    expect shows(kim, "Failing: push")
    submit("Ann", "+push")
    expect shows(kim, "Passes every test.")
    kim.type_text("{long_escape}h")
    expect lists(kim, "Ann", "C1 up finished 1/1 .+") and shows(kim, "1 hand ")
  })
}

test "x marks the highlighted student, though another has just turned silent" with scenarios {
  in_lab(() => {
    submit("Ann", "-push", ago: 2m)
    submit("Bob", "-push", ago: 14m + 55s)
    kim = open_board()
    kim.type_text(down)
    wait(100ms)
    expect highlighted(kim) == "Ann"
    move_clock(6s)
    if each(true, false) { wait(1s) } else { expect not screen(kim).contains("silent") }
    kim.type_text("x")
    expect lists(kim, "Ann", "left 0/1 . push fails")
    expect lists(kim, "Bob", "silent 0/1 . push fails") and offers(kim, "Bob")
  })
}

test "once a student's row has gone, l lowers no other hand, on any board" with scenarios {
  in_usual_lab(() => {
    kim = open_board("Kim")
    lee = open_board("Lee")
    kim.type_text("/Ann{enter}h/Bob{enter}{enter}d/Cy{enter}{enter}d/Zed{tab}")
    expect lists(lee, "Zed", "up no results 0/1")
    lee.type_text("/Zed{enter}")
    expect highlights(kim, "Zed") and highlights(lee, "Zed")
    kim.type_text("ll")
    wait(1s)
    lee.type_text("l")
    wait(1s)
    for board in [kim, lee] {
      expect row_of(board, "Ann") == "Ann C1 DUE silent 0/1 . push fails"
      expect row_of(board, "Zed") == "" and highlighted(board) is none
    }
  })
}

test "after n and d, x marks the student who was visited" with scenarios {
  in_usual_lab(() => {
    kim = open_board()
    kim.type_text("/Cy{enter}")
    expect highlights(kim, "Cy")
    kim.type_text("n")
    expect is_helping(kim, "Ann") and highlighted(kim) == "Ann"
    kim.type_text("dx")
    expect lists(kim, "Ann", "C1 left 0/1 . push fails")
    kim.type_text("ndx")
    expect lists(kim, "Bob", "A2 left 0/1 . push fails")
    expect lists(kim, "Ann", "C1 left 0/1 . push fails") and offers(kim, "Cy")
  })
}

test "n selects the student whom it takes, and not the one that the screen showed" with scenarios {
  in_usual_lab(() => {
    kim = open_board("Kim")
    lee = open_board("Lee")
    kim.type_text("n")
    wait(1ms)
    expect screen(lee).contains("Ann (C1)")
    lee.type_text("n")
    expect highlights(kim, "Ann") and highlights(lee, "Bob")
  })
}

test "an n that can't be saved leaves the selection alone" with scenarios {
  in_usual_lab(() => {
    kim = open_board()
    kim.type_text("/Cy{enter}")
    set_disk_fault(:error)
    kim.type_text("n")
    expect shows(kim, "Not saved") and highlighted(kim) == "Cy"
  })
}

test "a row that goes for only a moment still ends its selection" with scenarios {
  in_usual_lab(() => {
    kim = open_board()
    kim.type_text("/Zed{tab}")
    wait(600ms)
    submit("Zed", "+push")
    kim.type_text("l")  // Her board hasn't yet read that result.
    expect lists(kim, "Zed", "finished 1/1 +") and highlighted(kim) is none
  })
}

// Di is only on the board while her hand is up or she's being helped, until the checker sees her.
type Student = ann | bo | cy | di

type Change =
  | time_passes
  | passes(Student)
  | fails_push(Student)
  | is_erased(Student)
  | lee_adds(Student)
  | lee_presses(Student, StudentKey)

// What Kim does, or what happens around her. In a race, or an n with a change, she presses the key
// before her screen can have shown that change.
type Step =
  | arrow(Arrow)
  | click(Student)
  | find(Student)
  | press(StudentKey)
  | next(Change?)
  | done
  | change(Change)
  | race(Change, StudentKey)

fn Change.make(self, lee: HostProcess) {
  match self {
    :time_passes => move_clock(8m)
    :passes(student) => submit(student.name, "+push")
    :fails_push(student) => submit(student.name, "-push", ago: 40m)
    :is_erased(student) => {
      lines = (read_file(results_path) else "").lines().map(line => "{line}\n")
      kept = lines.filter(line => not line.contains("\"{student.name}\""))
      write_file(results_path, kept.join(""))
    }
    :lee_adds(student) => lee.type_text("/{student.name}{tab}{long_escape}")
    :lee_presses(student, key) => lee.type_text("d/{student.name}{enter}{long_escape}{key.typed}")
  }
}

// The students in the table, from the top, each with their line of the screen.
fn table_of(board: HostProcess) -> Map<Name, Int> {
  var table = Map<Name, Int>()
  for number, line in screen(board).lines() {
    student = Student.from_name(line.words().first() else "") else continue
    table[student.name] = number
  }

  table
}

// Takes the step, and returns whom Kim has then last chosen. Only the log can say whom an n took.
fn Step.play(self, kim: HostProcess, lee: HostProcess, chosen: Name?) -> Name? {
  table = table_of(kim)
  students = table.keys()
  match self {
    :arrow(arrow) => {
      kim.type_text(arrow.typed)
      place = students.find_where(student => chosen == student)
      return match (arrow, place) {
        (:up, some(at)) => students[max(at - 1, 0)]
        (:down, some(at)) => students[min(at + 1, students.size - 1)]
        (:end, _) => students.last()
        else => students.first()
      }
    }
    :click(student) => if table.get(student.name) is some(line) {
      kim.type_text(mouse_down(1, line) + mouse_up(1, line))
      return student.name
    }
    :find(student) => {
      kim.type_text("/{student.name}{if table.has(student.name) { enter } else { tab }}")
      return student.name
    }
    :press(key) => kim.type_text(key.typed)
    :next(change) => {
      if change is some(first) { first.make(lee) }
      kim.type_text("n")
    }
    :done => kim.type_text("d")
    :change(change) => change.make(lee)
    :race(change, key) => {
      change.make(lee)
      kim.type_text(key.typed)
    }
  }

  chosen
}

fn is_for(student: Name, action: Action, before: Desk) -> Bool {
  match action {
    :start(students) => students.has(student)
    :call_off(visit) => before.visits.get(student) == visit
    :raise_hand(named) | :lower_hand(named) | :mark_back(named) => named == student
    :mark_left(departure) => departure.student == student
    :end(_) | :explain(_) => false
  }
}

test "whatever happens, Kim's highlight and keys are for whom she last chose or took" (
  steps: List<Step>,
) with scenarios {
  in_lab(() => {
    for (student, ago) in [("ann", 2m), ("bo", 10m), ("cy", 20m)] { submit(student, "-push", ago) }
    kim = open_board("kim")
    lee = open_board("lee")
    var chosen: Name? = none, desk = Desk.new(), checked = 0
    for step in steps.first_items(12) {
      (before, seen) = (chosen, kim.terminal_output().size)
      chosen = step.play(kim, lee, chosen)
      wait(600ms)
      for entry in saved_entries()[checked..] {
        if entry.assistant == "kim" and step is not :done {
          if step is :next(_) and entry.action is :start([taken]) { chosen = taken }
          expect chosen is some(student) and is_for(student, entry.action, desk)
        }

        desk.apply(entry)
        checked += 1
      }

      // A row can go and come back within a step. A new choice only needs its row from then on.
      is_new = chosen != before or step is :next(_)
      since = if is_new { kim.terminal_output().size } else { seen }
      if chosen is some(student) and has_lost_row(kim, student, since) { chosen = none }
      expect highlighted(kim) == chosen
      if step == :press(:raise) and chosen is some(student) {
        expect desk.hands.raised.has(student) or desk.visits.has(student)
      }
    }
  })
}
