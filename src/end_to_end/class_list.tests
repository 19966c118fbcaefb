// Students who are on the class list, but have no results.
import server/scenarios { remove_file, wait }
import /src/main { in_lab }
import /src/testing/boards {
  is_helping, lists, offers, open_board, row_of, screen, shows, visit_next,
}
import /src/testing/folder { just_push, plan_path, sign_in, submit, write_plan }
import /src/testing/keys { enter }

const three_students: List<Text> = [
  `{"name": "Cy"}`,
  `{"name": "Bob"}`,
  `{"name": "Ann", "seat": "B4"}`,
]

test "students who never signed in are offered last, from 15 minutes after the start"
    with scenarios {
  in_lab(() => {
    started = each(40m, 14m)
    write_plan(started: started, students: three_students)
    submit("Bob", "+push -pop", ago: 20m)
    kim = open_board()
    expect shows(kim, "3 students · 1 stuck") and lists(kim, "Bob", "silent 1/4 + pop fails")
    expect lists(kim, "Ann", "B4 no results 0/4") and lists(kim, "Cy", "no results 0/4")
    kim.type_text("n")
    expect is_helping(kim, "Bob")
    kim.type_text("d")
    if started == 14m {
      expect shows(kim, "Nobody is waiting")
      wait(1m)
    }

    for student in ["Ann", "Cy"] {
      expect offers(kim, student) and shows(kim, "On the class list, but has no results.")
      kim.type_text("n")
      expect is_helping(kim, student)
      kim.type_text("d")
    }
  })
}

test "a visit and a hand outlast their students' places on the class list" with scenarios {
  in_lab(() => {
    write_plan(started: 40m, students: three_students)
    kim = open_board()
    kim.type_text("n/Bob{enter}h")
    expect lists(kim, "Bob", "up no results 0/4")
    remove_file(plan_path)
    expect lists(kim, "Bob", "up no results 0/0") and is_helping(kim, "Ann")
    expect row_of(kim, "Cy") == ""
  })
}

test "x marks a student who never signed in, on every board, until they do" with scenarios {
  in_lab(() => {
    write_plan(started: 40m, students: three_students)
    kim = open_board("Kim")
    lee = open_board("Lee")
    kim.type_text("/Cy{enter}x")
    for board in [kim, lee] { expect lists(board, "Cy", "left 0/4") }
    lee.type_text("ndnd")
    for board in [kim, lee] { expect shows(board, "Nobody is waiting") }
    sign_in("Cy")
    for board in [kim, lee, open_board("Max")] {
      expect lists(board, "Cy", "steady 0/4 push not tried")
    }
  })
}

test "a listed seat is shown and found until the checker gives one" with scenarios {
  in_lab(() => {
    write_plan(started: 40m, students: three_students)
    submit("Bob", "+push -pop", ago: 20m)
    kim = open_board()
    kim.type_text("/B4{enter}{enter}")
    expect is_helping(kim, "Ann (B4)")
    sign_in("Ann")
    expect lists(kim, "Ann", "B4 with kim 0/4 push not tried")
    sign_in("Ann", seat: "C1")
    expect lists(kim, "Ann", "C1 with kim 0/4 push not tried")
    kim.type_text("/B4")
    expect shows(kim, "Find a name") and screen(kim).count("Ann (") == 1
  })
}

test "a name that the checker spells another way is a second student" with scenarios {
  in_lab(() => {
    write_plan([just_push], started: 40m, students: [`{"name": "Ann", "seat": "C1"}`])
    submit("ann", "-push", ago: 30m, seat: "C1")
    kim = open_board()
    expect shows(kim, "2 students · 1 stuck")
    expect offers(kim, "ann") and lists(kim, "ann", "C1 silent 0/1 . push fails")
    visit_next(kim, "ann")
    expect offers(kim, "Ann") and shows(kim, "On the class list, but has no results.")
  })
}
