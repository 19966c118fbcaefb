// Raising and lowering a hand, and passing it over.
import server/scenarios { wait }
import /src/main { in_lab }
import /src/testing/boards { is_helping, lists, offers, open_board, screen, shows }
import /src/testing/folder { silent_students, submit }
import /src/testing/keys { down, end, enter, home, tab }

test "a hand that two assistants raise is up since the first, until l lowers it" with scenarios {
  in_lab(() => {
    submit("Ann", "+a -b -c", ago: 2m)
    kim = open_board("Kim")
    lee = open_board("Lee")
    kim.type_text("{home}h")
    wait(1s)
    lee.type_text("{home}h")
    wait(59.7s)  // That's over a minute since Kim's press, but not since Lee's.
    for board in [kim, lee] {
      expect lists(board, "Ann", "up steady 1/3 + b fails")
      expect screen(board).contains("Hand up for 1 min.")
    }

    lee.type_text("l")
    for board in [kim, lee] { expect lists(board, "Ann", "steady 1/3 + b fails") }
  })
}

test "after two passes, nobody can be visited before the hand" with scenarios {
  in_lab(() => {
    silent_students(["ann", "bo", "cy"])
    submit("zoe", "+a -b")
    kim = open_board()
    kim.type_text("{end}hndnd")
    expect offers(kim, "zoe")
    kim.type_text("{down}{enter}")
    expect shows(kim, "zoe's hand has been passed over 2 times")
    kim.type_text("n")
    expect is_helping(kim, "zoe")
  })
}

test "a hand's passes add up across boards, and outlast them" with scenarios {
  in_lab(() => {
    silent_students(["ann", "bo", "cy"])
    first = open_board("kim")
    first.type_text("/zoe{tab}n")
    expect is_helping(first, "ann")
    first.signal(:kill)

    boards = ["lee", "max"].map(assistant => open_board(assistant))
    for board in boards { board.type_text("n") }
    for student in ["bo", "zoe"] {
      expect boards.count(board => is_helping(board, student)) == 1
    }
  })
}

test "r gives a hand back, in its place and with its passes" with scenarios {
  in_lab(() => {
    for student in ["Ann", "Bob", "Cy"] { submit(student, "+a -b -c", ago: 2m) }
    kim = open_board("Kim")
    kim.type_text("/Ann{enter}h/Bob{enter}h/Cy{enter}{enter}d/Ann{enter}{enter}")
    expect is_helping(kim, "Ann")
    kim.type_text("ry")
    expect offers(kim, "Ann") and shows(kim, "passed over 1 of 2 times")
    expect lists(kim, "Bob", "up steady 1/3 + b fails")
    kim.type_text("/Cy{enter}{enter}d")
    for student in ["Ann", "Bob"] { expect lists(kim, student, "DUE steady 1/3 + b fails") }
    expect offers(kim, "Ann")
  })
}
