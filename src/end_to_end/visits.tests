// Starting, finishing and calling off visits, with one board or several.
import server/scenarios { wait }
import /src/main { in_lab }
import /src/report { Name }
import /src/testing/boards { is_helping, lists, offers, open_board, screen, shows }
import /src/testing/folder { silent_students, submit }
import /src/testing/keys { enter, home }

test "a student whom one assistant takes is no longer offered to the other" with scenarios {
  in_lab(() => {
    silent_students(["ann", "bo"])
    kim = open_board("kim")
    lee = open_board("lee")
    expect offers(kim, "ann") and offers(lee, "ann")
    kim.type_text("n")
    expect is_helping(kim, "ann") and offers(lee, "bo") and shows(lee, "with kim")
    kim.type_text("d")
    expect offers(kim, "bo") and shows(lee, "just helped")
  })
}

test "assistants who ask for the next student at once get different ones" with scenarios {
  in_lab(() => {
    students: List<Name> = ["ann", "bo", "cy"]
    silent_students(students)
    boards = ["kim", "lee", "max"].map(assistant => open_board(assistant))
    for board in boards { board.type_text("n") }
    for student in students {
      expect boards.count(board => is_helping(board, student)) == 1
    }
  })
}

test "of two who choose one student at once, the second is told who has them" with scenarios {
  in_lab(() => {
    silent_students(["ann"])
    boards = ["kim", "lee"].map(assistant => open_board(assistant))
    for board in boards { board.type_text("{home}{enter}") }
    expect boards.count(board => is_helping(board, "ann")) == 1
    expect boards.count(board => screen(board).contains("is already helping ann")) == 1
  })
}

test "n says for a few seconds that nobody is waiting" with scenarios {
  in_lab(() => {
    kim = open_board()
    kim.type_text("n")
    expect shows(kim, "There's nobody to visit")
    wait(7s)
    expect not screen(kim).contains("There's nobody to visit")
  })
}

test "a visit outlasts its board" with scenarios {
  in_lab(() => {
    silent_students(["ann"])
    first = open_board()
    first.type_text("n")
    expect is_helping(first, "ann")
    first.signal(:kill)
    expect is_helping(open_board(), "ann")
  })
}

test "a visit that's ended by r isn't help, even if it's one's own" with scenarios {
  in_lab(() => {
    submit("Ann", "+a -b -c", ago: 40m)
    submit("Bob", "+a -b -c", ago: 20m)
    kim = open_board("Kim")
    lee = open_board("Lee")
    kim.type_text("n")
    expect is_helping(kim, "Ann") and shows(lee, "with Kim")
    [lee, kim][each(0, 1)].type_text("/Ann{enter}ry")
    for board in [kim, lee, open_board("Max")] {
      expect lists(board, "Ann", "silent 1/3 + b fails") and offers(board, "Ann")
    }
  })
}
