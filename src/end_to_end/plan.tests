// The plan's exercises, and its warnings.
import server/scenarios { becomes_true, remove_file, wait, write_file }
import /src/main { in_lab }
import /src/testing/boards { has_line, lists, open_board, row_of, screen, shows }
import /src/testing/folder { bonus, plan_path, queue, results_path, stack, submit, write_plan }
import /src/testing/keys { enter, escape, home }

fn half_way_through_the_lab() {
  write_plan()
  submit("Ann", "+push +pop +enq +deq", ago: 5m)
  for student in ["Bob", "Di"] { submit(student, "+push +pop -enq -deq", ago: 20m) }

  submit("Cy", "+push -pop", ago: 2m)
}

test "within a second, the board warns of unlisted tests, or of a plan that it can't use"
    with scenarios {
  in_lab(() => {
    submit("Ann", "+push +scratch")
    submit("Ann", "+held_back", ago: -1h)
    kim = open_board()
    expect not screen(kim).contains("plan")
    write_plan()
    wait(1s)
    expect screen(kim).contains("1 test isn't in the plan: scratch")
    write_plan([stack, bonus.replace("optional", "extra")])
    wait(1s)
    expect screen(kim).contains("Ignoring plan.json: exercises[1].extra isn't allowed here")
    remove_file(plan_path)
    wait(1s)
    expect not screen(kim).contains("plan")
  })
}

test "while the plan has a mistake, every board is as with none, and a hand stays up"
    with scenarios {
  in_lab(() => {
    write_plan()
    for student in ["Cy", "Di"] { submit(student, "+push +pop", ago: 20m) }
    kim = open_board("Kim")
    kim.type_text("{home}h")
    expect lists(kim, "Cy", "up silent 2/4 + enq not tried")

    write_plan([stack, queue.replace(`"deq"`, `"deq", "pop"`), bonus])
    wait(1s)
    boards = [kim, open_board("Lee")]
    for board in boards {
      expect screen(board).contains("Ignoring plan.json: the test pop is listed twice")
      expect row_of(board, "Cy") == "Cy up finished 2/2 +"
      expect row_of(board, "Di") == "Di finished 2/2 +"
    }

    write_plan()
    wait(1s)
    for board in boards {
      expect not screen(board).contains("plan")
      expect row_of(board, "Cy") == "Cy up silent 2/4 + enq not tried"
      expect row_of(board, "Di") == "Di silent 2/4 + enq not tried"
    }
  })
}

test "with a plan, a stray test keeps nobody from finishing, and is still progress" with scenarios {
  in_lab(() => {
    write_plan()
    submit("Ann", "+push +pop +enq +deq", ago: 30m)
    submit("Bob", "+push -pop", ago: 20m)
    submit("Bob", "+scratch -pop", ago: 2m)
    kim = open_board()
    expect lists(kim, "Ann", "finished 4/4 +") and lists(kim, "Bob", "steady 1/4 ++ pop fails")
    expect shows(kim, "Nobody is waiting") and shows(kim, "1 test isn't in the plan: scratch")
    kim.type_text("n")
    expect shows(kim, "There's nobody to visit")
    kim.type_text("/Ann{enter}i")
    expect shows(kim, "Passes every required test.")
  })
}

test "an optional test comes last, and keeps nobody from finishing" with scenarios {
  in_lab(() => {
    write_plan([bonus, stack, queue])
    submit("Gus", "+push +pop +enq +deq -big", ago: 20m)
    submit("Hal", "+push -big -pop", ago: 2m)
    kim = open_board()
    expect lists(kim, "Gus", "finished 4/4 + big fails") and shows(kim, "Nobody is waiting")
    expect lists(kim, "Hal", "steady 1/4 + pop fails")
  })
}

test "the overview counts those who haven't left, and stays current until Esc" with scenarios {
  in_lab(() => {
    half_way_through_the_lab()
    kim = open_board()
    kim.type_text("/Di{enter}xo")
    for line in ["stack 2 1 0", "queue 1 1 1", "bonus 0 0 0"] { expect has_line(kim, line) }
    submit("Cy", "+pop")
    expect has_line(kim, "stack 3 0 0") and has_line(kim, "queue 1 2 1")
    remove_file(plan_path)
    expect has_line(kim, "There's no plan for this lab.")
    write_plan([queue])
    expect has_line(kim, "queue 1 2 1")
    kim.type_text(escape)
    expect becomes_true(1s, () => not screen(kim).contains("How far"))
  })
}

test "i shows how many of each exercise's tests a student is passing" with scenarios {
  in_lab(() => {
    half_way_through_the_lab()
    kim = open_board()
    kim.type_text("/Bob{enter}i")
    expect has_line(kim, "stack 2/2, queue 0/2, bonus 0/1")
    write_plan(started: 0s, students: [`{"name": "Bob"}`])
    write_file(results_path, "")
    expect has_line(kim, "stack 0/2, queue 0/2, bonus 0/1")
  })
}
