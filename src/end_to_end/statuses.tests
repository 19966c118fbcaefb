// How a student's status follows their results and the clock.
import server/scenarios { remove_file, wait }
import /src/main { in_lab }
import /src/report { Name }
import /src/testing/boards { lists, offers, open_board, row_of, screen, shows, visit_next }
import /src/testing/folder { fail_to_build, just_push, plan_path, sign_in, submit, write_plan }

test "on the screen, a first pass ends a stall, and a regained test doesn't" with scenarios {
  in_lab(() => {
    submit("ann", "+a -b -c", ago: 20m)
    submit("ann", "-a -b -c", ago: 10m)
    kim = open_board()
    submit("ann", "+a -b -c")
    expect shows(kim, "+xo") and shows(kim, "stalled") and offers(kim, "ann")
    submit("ann", "-a +b -c")
    expect shows(kim, "+xo+") and shows(kim, "steady") and shows(kim, "Nobody is waiting")
  })
}

test "two runs that regain everything end a circle, which isn't progress" with scenarios {
  in_lab(() => {
    for index, results in ["+a -b -c", "-a +b -c", "+a -b -c", "-a +b -c", "+a +b -c"] {
      submit("Ann", results, ago: 9m - 1m * index)
    }

    kim = open_board()
    expect lists(kim, "Ann", "circling 2/3 ++xxo a keeps breaking")
    fail_to_build("Ann", ago: 4m)
    submit("Ann", "+a +b -c", ago: 3m)
    expect lists(kim, "Ann", "steady 2/3 ++xxo!. c fails")
    submit("Ann", "-a +b -c", ago: 2m)
    expect lists(kim, "Ann", "steady 1/3 ++xxo!.x a fails")
    wait(2m)
    expect shows(kim, "Nothing new from 6 tries in 10 min")
  })
}

test "a circle that falls silent keeps its obstacle, and loses its head start" with scenarios {
  in_lab(() => {
    for ago in [17m, 15m] { submit("Ann", "+a -b", ago) }
    for ago in [16m, 14m] { submit("Ann", "-a +b", ago) }
    submit("Bob", "-a -b", ago: 20m)
    kim = open_board()
    expect lists(kim, "Ann", "circling 1/2 ++xx a keeps breaking") and offers(kim, "Ann")
    wait(1m)
    expect lists(kim, "Ann", "silent 1/2 ++xx a keeps breaking") and offers(kim, "Bob")
  })
}

test "passing a test whose name changes on each run is always progress" with scenarios {
  in_lab(() => {
    write_plan([just_push])
    for index, ago in [30m, 20m, 10m, 1m] { submit("Ann", "+fuzz{index + 1} -push", ago) }
    kim = open_board()
    expect lists(kim, "Ann", "steady 0/1 ++++ push fails") and shows(kim, "Nobody is waiting")
    expect shows(kim, "4 tests aren't in the plan; the first is fuzz1")
  })
}

test "students who signed in early aren't silent until 15 minutes after the start" with scenarios {
  in_lab(() => {
    students: List<Name> = ["Ann", "Bob", "Cy", "Di"]
    for student in students { sign_in(student, ago: 30m) }
    write_plan([just_push], started: -5m)
    kim = open_board()
    for started in [-5m, 14m] {
      write_plan([just_push], started)
      wait(1s)
      for student in students { expect lists(kim, student, "steady 0/1 push not tried") }
      expect shows(kim, "Nobody is waiting") and not screen(kim).contains("Explain")
    }

    write_plan([just_push], started: 16m)
    for student in students { expect lists(kim, student, "silent 0/1 push not tried") }
    expect offers(kim, "Ann") and shows(kim, "Nothing submitted for 16 min")
    expect shows(kim, "Explain to the room: push not tried for 4 students")
    remove_file(plan_path)
    expect shows(kim, "Nothing submitted for 30 min") and offers(kim, "Ann")
  })
}

test "a student who signed in early begins at the start, or at an earlier submission"
    with scenarios {
  in_lab(() => {
    write_plan([just_push], started: 12m)
    for student in ["Ann", "Bob", "Cy", "Di"] { sign_in(student, ago: 40m) }
    submit("Ann", "-push", ago: 1m)
    for ago in [20m, 3m] { submit("Bob", "-push", ago) }
    for ago in [6m, 4m, 2m] { submit("Cy", "-push", ago) }
    submit("Di", "-push", ago: 22m)
    kim = open_board()
    expect lists(kim, "Ann", "steady 0/1 . push fails")
    for (student, status, reason) in [
      ("Bob", "stalled", "Nothing new from 2 tries in 20 min"),
      ("Di", "silent", "Nothing submitted for 22 min"),
      ("Cy", "stalled", "Nothing new from 3 tries in 12 min"),
    ] {
      expect offers(kim, student) and shows(kim, reason) and row_of(kim, student).contains(status)
      visit_next(kim, student)
    }

    expect shows(kim, "Nobody is waiting")
  })
}
