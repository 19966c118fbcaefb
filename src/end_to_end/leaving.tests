// Marking a student as having left, and what brings them back.
import server/scenarios { wait }
import /src/main { in_lab }
import /src/testing/boards { lists, offers, open_board, shows }
import /src/testing/folder { silent_students, submit }
import /src/testing/keys { home }

test "x marks a student as having left, and again as back" with scenarios {
  in_lab(() => {
    silent_students(["ann", "bo"])
    kim = open_board()
    kim.type_text("{home}x")
    expect offers(kim, "bo") and shows(kim, "1 student · 1 stuck")
    kim.type_text("x")
    expect offers(kim, "ann")
  })
}

test "a student who was marked as having left is back at their next report" with scenarios {
  in_lab(() => {
    submit("ann", "+a -b", ago: 1h)
    submit("ann", "+a -b", ago: 20m)
    kim = open_board()
    kim.type_text("{home}x")
    expect shows(kim, "Nobody is waiting")
    submit("ann", "+a -b", ago: 19m)
    expect offers(kim, "ann")
  })
}

test "a report that's dated before a student's last brings them back" with scenarios {
  in_lab(() => {
    submit("Ann", "+a -b -c", ago: 20m, seat: "lab2-07")
    kim = open_board("Kim")
    kim.type_text("{home}x")
    expect lists(kim, "Ann", "lab2-07 left 1/3 + b fails")
    submit("Ann", "+a -b -c", ago: 21m)
    for board in [kim, open_board("Lee")] {
      expect lists(board, "Ann", "lab2-07 silent 1/3 +. b fails") and offers(board, "Ann")
    }
  })
}

test "x on a board that hasn't seen a hand go up doesn't hide its student" with scenarios {
  in_lab(() => {
    silent_students(["ann"])
    kim = open_board("kim")
    lee = open_board("lee")
    lee.type_text("{home}h")
    kim.type_text("{home}x")
    expect shows(kim, "1 hand")
    lee.type_text("nd")
    expect shows(kim, "just helped")
    wait(5m)
    expect offers(kim, "ann")
  })
}
