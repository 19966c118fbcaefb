// These tests run the real main on a simulated machine, where waiting takes no time.
import server/scenarios {
  HostProcess, move_clock, read_file, remove_file, run_command, set_disk_fault, start_command, wait,
  write_file,
}
import ./desk { Action, Desk }
import ./report { Name }
import ./testing/boards {
  has_line, has_lost_row, highlighted, highlights, is_helping, lists, offers, offers_inside,
  offers_outside, open_board, row_of, screen, shows, visit_next,
}
import ./testing/folder {
  just_push, plan_path, results_path, saved_entries, sign_in, silent_students, submit, write_plan,
}
import ./testing/keys {
  Arrow, StudentKey, ctrl_c, down, enter, home, long_escape, mouse_down, mouse_up, tab,
}

pub fn in_lab(scene: fn()) {
  scenarios.run(main, autostart: false, files: [(results_path, "")], scene)
}

// The queue is Ann, Bob and Cy.
pub fn in_usual_lab(scene: fn()) {
  in_lab(() => {
    submit("Ann", "-push", ago: 30m, seat: "C1")
    submit("Bob", "-push", ago: 25m, seat: "A2")
    submit("Cy", "-push", ago: 20m, seat: "B3")
    scene()
  })
}

test "the board follows the checker and the clock until q is pressed" with scenarios {
  in_lab(() => {
    board = open_board()
    submit("ann", "+a -b", ago: 14m)
    expect shows(board, "steady")
    wait(1m)
    expect shows(board, "Nothing submitted for 15 min")
    board.type_text("q")
    expect board.wait_for_exit(1s) == 0
  })
}

test "Ctrl-C isn't a success" with scenarios {
  in_lab(() => {
    board = open_board()
    board.type_text(ctrl_c)
    expect board.wait_for_exit(1s) == 130
  })
}

test "it says so if there's no terminal" with scenarios {
  in_lab(() => {
    result = run_command("lab --as kim")
    expect result.exit_code == 1 and result.stderr.contains("can't use the terminal")
  })
}

test "it needs a name, and a folder that exists" with scenarios {
  in_lab(() => {
    expect run_command("lab").exit_code == 2
    result = run_command("lba --as kim")
    expect result.exit_code == 1 and result.stderr.contains("no such file or folder")
  })
}

test "--sample makes a lab, but never replaces results" with scenarios {
  in_lab(() => {
    expect shows(start_command("new --as kim --sample", has_terminal: true), "24 students")
    silent_students(["ann"])
    expect shows(start_command("lab --as kim --sample", has_terminal: true), "1 student ")
  })
}

test "--sample writes a plan only along with its results, and never replaces one" with scenarios {
  in_lab(() => {
    expect shows(start_command("lab --as kim --sample", has_terminal: true), "0 students")
    expect read_file(plan_path) is none

    remove_file(results_path)
    write_plan()
    before = read_file(plan_path)
    expect shows(start_command("lab --as kim --sample", has_terminal: true), "24 students")
    expect read_file(plan_path) == before

    board = start_command("new --as kim --sample", has_terminal: true)
    expect shows(board, "24 students") and not screen(board).contains("plan")
    board.type_text("o")
    expect shows(board, "reversing")
  })
}

// Di sits in zone A, but isn't waiting, so no zone should be offered her.
fn add_steady_di() { submit("Di", "-push", ago: 2m, seat: "A4") }

test "n takes the students in the zone, and then those outside it" with scenarios {
  in_usual_lab(() => {
    add_steady_di()
    kim = open_board("Kim", zone: "A,B")
    lee = open_board("Lee")
    expect screen(kim).lines()[0].starts_with("Kim's board · zone A,B ")
    expect offers_inside(kim, "Bob") and offers_inside(lee, "Ann")

    // Below Visit next, the two screens are the same.
    expect screen(kim).lines()[5..] == screen(lee).lines()[5..]
    expect screen(kim).lines()[6..10].map(line => line.words().first() else "")
      == ["Ann", "Bob", "Cy", "Di"]

    for student in ["Bob", "Cy"] { visit_next(kim, student) }
    expect offers_outside(kim, "Ann")
    visit_next(kim, "Ann")
  })
}

test "a zone may have spaces, be in any case, or have nobody in it" with scenarios {
  in_usual_lab(() => {
    add_steady_di()
    expect offers_inside(open_board("Kim", zone: " b , Z"), "Cy")
      and offers_outside(open_board("Kim", zone: "Z"), "Ann")
  })
}

test "a zone with an empty item is a wrong command line" with scenarios {
  in_lab(() => {
    result = run_command("new --as Kim --sample --zone '{each("A,,B", "", " ", "A,")}'")
    expect result.exit_code == 2 and result.stderr.contains("--zone")
    expect result.stderr.contains("no empty item") and read_file("new/results.jsonl") is none
  })
}

test "of two with one zone who are shown one student, the second's n goes outside it"
    with scenarios {
  in_usual_lab(() => {
    add_steady_di()
    kim = open_board("Kim", zone: "A")
    lee = open_board("Lee", zone: "A")
    expect offers(kim, "Bob") and offers(lee, "Bob")
    kim.type_text("n")
    wait(1ms)  // Typing takes no time here, so without this neither would be first.
    expect screen(lee).contains("Bob (A2)")
    lee.type_text("n")
    expect is_helping(kim, "Bob") and is_helping(lee, "Ann")
  })
}

test "assistants with one zone who press n at the same instant get different students"
    with scenarios {
  in_usual_lab(() => {
    add_steady_di()
    boards = ["Kim", "Lee"].map(assistant => open_board(assistant, zone: "A"))
    for board in boards { board.type_text("n") }
    for student in ["Bob", "Ann"] {
      expect boards.count(board => is_helping(board, student)) == 1
    }
  })
}

test "a student with no seat is in every zone" with scenarios {
  in_usual_lab(() => {
    add_steady_di()
    submit("Ed", "-push", ago: 28m)
    expect offers_inside(open_board("Kim", zone: "A,B"), "Ed")
  })
}

test "within a second, a student who moves has left the zone" with scenarios {
  in_usual_lab(() => {
    add_steady_di()
    kim = open_board("Kim", zone: "B")
    expect offers_inside(kim, "Cy")
    sign_in("Cy", seat: "D1")
    wait(1s)
    expect screen(kim).contains("outside your zone") and offers(kim, "Ann")
  })
}

test "those with no results come last wherever they sit, with the zone's first" with scenarios {
  in_usual_lab(() => {
    add_steady_di()
    write_plan([just_push], started: 40m, students: [
      `{"name": "Abe", "seat": "C9"}`,
      `{"name": "Flo", "seat": "A9"}`,
    ])
    kim = open_board("Kim", zone: "A")
    for student in ["Bob", "Ann", "Cy", "Flo", "Abe"] { visit_next(kim, student) }
    expect shows(kim, "Nobody is waiting")
  })
}

test "g and Enter reach outside the zone, which ends with its board" with scenarios {
  in_usual_lab(() => {
    add_steady_di()
    kim = open_board("Kim", zone: "A")
    kim.type_text("/Bob{enter}g")
    expect is_helping(kim, "Ann (C1), Bob (A2), Cy (B3)")
    kim.type_text("ry/Cy{enter}{enter}")
    expect is_helping(kim, "Cy")
    kim.type_text("q")
    expect kim.wait_for_exit(1s) == 0

    again = open_board("Kim")
    expect is_helping(again, "Cy")
    again.type_text("d")
    expect offers_inside(again, "Ann") and not screen(again).contains("zone")
  })
}

test "a hand that falls due calls an assistant out of their zone" with scenarios {
  in_usual_lab(() => {
    add_steady_di()
    submit("Ed", "-push", ago: 16m, seat: "B5")
    kim = open_board("Kim", zone: "A,B")
    kim.type_text("/Ann{enter}h")
    for student in ["Bob", "Cy"] { visit_next(kim, student) }
    expect offers_outside(kim, "Ann") and shows(kim, "passed over 2 of 2 times")
    for student in ["Ann", "Ed"] { visit_next(kim, student) }
  })
}

test "a blank seat is as if it were left out" with scenarios {
  in_lab(() => {
    write_plan([just_push], started: 40m, students: [
      `{"name": "Ann", "seat": "C1"}`,
      `{"name": "Bob", "seat": "A2"}`,
      `{"name": "Di", "seat": ""}`,
    ])
    submit("Ann", "-push", ago: 30m, seat: "")
    submit("Bob", "-push", ago: 25m)
    submit("Di", "-push", ago: 18m)
    sign_in("Cy", ago: 21m, seat: "B3")
    submit("Cy", "-push", ago: 20m, seat: " ")
    kim = open_board("Kim", zone: "A")
    expect offers_inside(kim, "Bob") and lists(kim, "Di", "silent 0/1 . push fails")
    for (student, seat) in [("Ann", "C1"), ("Bob", "A2"), ("Cy", "B3")] {
      expect lists(kim, student, "{seat} silent 0/1 . push fails")
      kim.type_text("/{seat}{enter}")
      expect highlights(kim, Name(student))
    }

    lee = open_board("Lee", zone: "Z")
    expect offers_inside(lee, "Di") and has_line(lee, "Di")
  })
}

test "a new board has nobody selected, so the keys for a student do nothing" with scenarios {
  in_usual_lab(() => {
    kim = open_board()
    expect offers(kim, "Ann") and highlighted(kim) is none
    before = screen(kim)
    expect before.contains("down select")
    for key in [enter, "g", "h", "l", "i", "x", "r"] {
      kim.type_text(key)
      wait(100ms)
      expect screen(kim) == before and saved_entries().is_empty()
    }
  })
}

test "h is for the student whose history was open, though she has left the top row" with scenarios {
  in_usual_lab(() => {
    kim = open_board()
    kim.type_text(home)
    expect highlights(kim, "Ann")
    kim.type_text("i")
    expect shows(kim, "Failing: push")
    submit("Ann", "+push")
    expect shows(kim, "Passes every test.")
    kim.type_text("{long_escape}h")
    expect lists(kim, "Ann", "C1 up finished 1/1 .+") and shows(kim, "1 hand ")
  })
}

test "x marks the highlighted student, though another has just turned silent" with scenarios {
  in_lab(() => {
    submit("Ann", "-push", ago: 2m)
    submit("Bob", "-push", ago: 14m + 55s)
    kim = open_board()
    kim.type_text(down)
    wait(100ms)
    expect highlighted(kim) == "Ann"
    move_clock(6s)
    if each(true, false) { wait(1s) } else { expect not screen(kim).contains("silent") }
    kim.type_text("x")
    expect lists(kim, "Ann", "left 0/1 . push fails")
    expect lists(kim, "Bob", "silent 0/1 . push fails") and offers(kim, "Bob")
  })
}

test "once a student's row has gone, l lowers no other hand, on any board" with scenarios {
  in_usual_lab(() => {
    kim = open_board("Kim")
    lee = open_board("Lee")
    kim.type_text("/Ann{enter}h/Bob{enter}{enter}d/Cy{enter}{enter}d/Zed{tab}")
    expect lists(lee, "Zed", "up no results 0/1")
    lee.type_text("/Zed{enter}")
    expect highlights(kim, "Zed") and highlights(lee, "Zed")
    kim.type_text("ll")
    wait(1s)
    lee.type_text("l")
    wait(1s)
    for board in [kim, lee] {
      expect row_of(board, "Ann") == "Ann C1 DUE silent 0/1 . push fails"
      expect row_of(board, "Zed") == "" and highlighted(board) is none
    }
  })
}

test "after n and d, x marks the student who was visited" with scenarios {
  in_usual_lab(() => {
    kim = open_board()
    kim.type_text("/Cy{enter}")
    expect highlights(kim, "Cy")
    kim.type_text("n")
    expect is_helping(kim, "Ann") and highlighted(kim) == "Ann"
    kim.type_text("dx")
    expect lists(kim, "Ann", "C1 left 0/1 . push fails")
    kim.type_text("ndx")
    expect lists(kim, "Bob", "A2 left 0/1 . push fails")
    expect lists(kim, "Ann", "C1 left 0/1 . push fails") and offers(kim, "Cy")
  })
}

test "n selects the student whom it takes, and not the one that the screen showed" with scenarios {
  in_usual_lab(() => {
    kim = open_board("Kim")
    lee = open_board("Lee")
    kim.type_text("n")
    wait(1ms)
    expect screen(lee).contains("Ann (C1)")
    lee.type_text("n")
    expect highlights(kim, "Ann") and highlights(lee, "Bob")
  })
}

test "an n that can't be saved leaves the selection alone" with scenarios {
  in_usual_lab(() => {
    kim = open_board()
    kim.type_text("/Cy{enter}")
    set_disk_fault(:error)
    kim.type_text("n")
    expect shows(kim, "Not saved") and highlighted(kim) == "Cy"
  })
}

test "a row that goes for only a moment still ends its selection" with scenarios {
  in_usual_lab(() => {
    kim = open_board()
    kim.type_text("/Zed{tab}")
    wait(600ms)
    submit("Zed", "+push")
    kim.type_text("l")  // Her board hasn't yet read that result.
    expect lists(kim, "Zed", "finished 1/1 +") and highlighted(kim) is none
  })
}

// Di is only on the board while her hand is up or she's being helped, until the checker sees her.
type Student = ann | bo | cy | di

type Change =
  | time_passes
  | passes(Student)
  | fails_push(Student)
  | is_erased(Student)
  | lee_adds(Student)
  | lee_presses(Student, StudentKey)

// What Kim does, or what happens around her. In a race, or an n with a change, she presses the key
// before her screen can have shown that change.
type Step =
  | arrow(Arrow)
  | click(Student)
  | find(Student)
  | press(StudentKey)
  | next(Change?)
  | done
  | change(Change)
  | race(Change, StudentKey)

fn Change.make(self, lee: HostProcess) {
  match self {
    :time_passes => move_clock(8m)
    :passes(student) => submit(student.name, "+push")
    :fails_push(student) => submit(student.name, "-push", ago: 40m)
    :is_erased(student) => {
      lines = (read_file(results_path) else "").lines().map(line => "{line}\n")
      kept = lines.filter(line => not line.contains("\"{student.name}\""))
      write_file(results_path, kept.join(""))
    }
    :lee_adds(student) => lee.type_text("/{student.name}{tab}{long_escape}")
    :lee_presses(student, key) => lee.type_text("d/{student.name}{enter}{long_escape}{key.typed}")
  }
}

// The students in the table, from the top, each with their line of the screen.
fn table_of(board: HostProcess) -> Map<Name, Int> {
  var table = Map<Name, Int>()
  for number, line in screen(board).lines() {
    student = Student.from_name(line.words().first() else "") else continue
    table[student.name] = number
  }

  table
}

// Takes the step, and returns whom Kim has then last chosen. Only the log can say whom an n took.
fn Step.play(self, kim: HostProcess, lee: HostProcess, chosen: Name?) -> Name? {
  table = table_of(kim)
  students = table.keys()
  match self {
    :arrow(arrow) => {
      kim.type_text(arrow.typed)
      place = students.find_where(student => chosen == student)
      return match (arrow, place) {
        (:up, some(at)) => students[max(at - 1, 0)]
        (:down, some(at)) => students[min(at + 1, students.size - 1)]
        (:end, _) => students.last()
        else => students.first()
      }
    }
    :click(student) => if table.get(student.name) is some(line) {
      kim.type_text(mouse_down(1, line) + mouse_up(1, line))
      return student.name
    }
    :find(student) => {
      kim.type_text("/{student.name}{if table.has(student.name) { enter } else { tab }}")
      return student.name
    }
    :press(key) => kim.type_text(key.typed)
    :next(change) => {
      if change is some(first) { first.make(lee) }
      kim.type_text("n")
    }
    :done => kim.type_text("d")
    :change(change) => change.make(lee)
    :race(change, key) => {
      change.make(lee)
      kim.type_text(key.typed)
    }
  }

  chosen
}

fn is_for(student: Name, action: Action, before: Desk) -> Bool {
  match action {
    :start(students) => students.has(student)
    :call_off(visit) => before.visits.get(student) == visit
    :raise_hand(named) | :lower_hand(named) | :mark_back(named) => named == student
    :mark_left(departure) => departure.student == student
    :end(_) | :explain(_) => false
  }
}

test "whatever happens, Kim's highlight and keys are for whom she last chose or took" (
  steps: List<Step>,
) with scenarios {
  in_lab(() => {
    for (student, ago) in [("ann", 2m), ("bo", 10m), ("cy", 20m)] { submit(student, "-push", ago) }
    kim = open_board("kim")
    lee = open_board("lee")
    var chosen: Name? = none, desk = Desk.new(), checked = 0
    for step in steps.first_items(12) {
      (before, seen) = (chosen, kim.terminal_output().size)
      chosen = step.play(kim, lee, chosen)
      wait(600ms)
      for entry in saved_entries()[checked..] {
        if entry.assistant == "kim" and step is not :done {
          if step is :next(_) and entry.action is :start([taken]) { chosen = taken }
          expect chosen is some(student) and is_for(student, entry.action, desk)
        }

        desk.apply(entry)
        checked += 1
      }

      // A row can go and come back within a step. A new choice only needs its row from then on.
      is_new = chosen != before or step is :next(_)
      since = if is_new { kim.terminal_output().size } else { seen }
      if chosen is some(student) and has_lost_row(kim, student, since) { chosen = none }
      expect highlighted(kim) == chosen
      if step == :press(:raise) and chosen is some(student) {
        expect desk.hands.raised.has(student) or desk.visits.has(student)
      }
    }
  })
}
