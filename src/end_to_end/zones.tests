// Seats, and keeping to one part of the room.
// Di sits in zone A, but isn't waiting, so no zone should be offered her.
import server/scenarios { read_file, run_command, wait }
import /src/main { in_lab, in_usual_lab }
import /src/report { Name }
import /src/testing/boards {
  has_line, highlighted, highlights, is_helping, lists, offers, offers_inside, offers_outside,
  open_board, screen, shows, visit_next,
}
import /src/testing/folder { just_push, sign_in, submit, write_plan }
import /src/testing/keys { enter }

fn add_steady_di() { submit("Di", "-push", ago: 2m, seat: "A4") }

test "n takes the students in the zone, and then those outside it" with scenarios {
  in_usual_lab(() => {
    add_steady_di()
    kim = open_board("Kim", zone: "A,B")
    lee = open_board("Lee")
    expect screen(kim).lines()[0].starts_with("Kim's board · zone A,B ")
    expect offers_inside(kim, "Bob") and offers_inside(lee, "Ann")

    // Below Visit next, the two screens are the same.
    expect screen(kim).lines()[5..] == screen(lee).lines()[5..]
    expect screen(kim).lines()[6..10].map(line => line.words().first() else "")
      == ["Ann", "Bob", "Cy", "Di"]

    for student in ["Bob", "Cy"] { visit_next(kim, student) }
    expect offers_outside(kim, "Ann")
    visit_next(kim, "Ann")
  })
}

test "a zone may have spaces, be in any case, or have nobody in it" with scenarios {
  in_usual_lab(() => {
    add_steady_di()
    expect offers_inside(open_board("Kim", zone: " b , Z"), "Cy")
      and offers_outside(open_board("Kim", zone: "Z"), "Ann")
  })
}

test "a zone with an empty item is a wrong command line" with scenarios {
  in_lab(() => {
    result = run_command("new --as Kim --sample --zone '{each("A,,B", "", " ", "A,")}'")
    expect result.exit_code == 2 and result.stderr.contains("--zone")
    expect result.stderr.contains("no empty item") and read_file("new/results.jsonl") is none
  })
}

test "of two with one zone who are shown one student, the second's n goes outside it"
    with scenarios {
  in_usual_lab(() => {
    add_steady_di()
    kim = open_board("Kim", zone: "A")
    lee = open_board("Lee", zone: "A")
    expect offers(kim, "Bob") and offers(lee, "Bob")
    kim.type_text("n")
    wait(1ms)  // Typing takes no time here, so without this neither would be first.
    expect screen(lee).contains("Bob (A2)")
    lee.type_text("n")
    expect is_helping(kim, "Bob") and is_helping(lee, "Ann")
  })
}

test "assistants with one zone who press n at the same instant get different students"
    with scenarios {
  in_usual_lab(() => {
    add_steady_di()
    boards = ["Kim", "Lee"].map(assistant => open_board(assistant, zone: "A"))
    for board in boards { board.type_text("n") }
    for student in ["Bob", "Ann"] {
      expect boards.count(board => is_helping(board, student)) == 1
    }
  })
}

test "a student with no seat is in every zone" with scenarios {
  in_usual_lab(() => {
    add_steady_di()
    submit("Ed", "-push", ago: 28m)
    expect offers_inside(open_board("Kim", zone: "A,B"), "Ed")
  })
}

test "within a second, a student who moves has left the zone" with scenarios {
  in_usual_lab(() => {
    add_steady_di()
    kim = open_board("Kim", zone: "B")
    expect offers_inside(kim, "Cy")
    sign_in("Cy", seat: "D1")
    wait(1s)
    expect screen(kim).contains("outside your zone") and offers(kim, "Ann")
  })
}

test "those with no results come last wherever they sit, with the zone's first" with scenarios {
  in_usual_lab(() => {
    add_steady_di()
    write_plan([just_push], started: 40m, students: [
      `{"name": "Abe", "seat": "C9"}`,
      `{"name": "Flo", "seat": "A9"}`,
    ])
    kim = open_board("Kim", zone: "A")
    for student in ["Bob", "Ann", "Cy", "Flo", "Abe"] { visit_next(kim, student) }
    expect shows(kim, "Nobody is waiting")
  })
}

test "g and Enter reach outside the zone, which ends with its board" with scenarios {
  in_usual_lab(() => {
    add_steady_di()
    kim = open_board("Kim", zone: "A")
    kim.type_text("/Bob{enter}g")
    expect is_helping(kim, "Ann (C1), Bob (A2), Cy (B3)")
    kim.type_text("ry/Cy{enter}{enter}")
    expect is_helping(kim, "Cy")
    kim.type_text("q")
    expect kim.wait_for_exit(1s) == 0

    again = open_board("Kim")
    expect is_helping(again, "Cy")
    again.type_text("d")
    expect offers_inside(again, "Ann") and not screen(again).contains("zone")
  })
}

test "a hand that falls due calls an assistant out of their zone" with scenarios {
  in_usual_lab(() => {
    add_steady_di()
    submit("Ed", "-push", ago: 16m, seat: "B5")
    kim = open_board("Kim", zone: "A,B")
    kim.type_text("/Ann{enter}h")
    for student in ["Bob", "Cy"] { visit_next(kim, student) }
    expect offers_outside(kim, "Ann") and shows(kim, "passed over 2 of 2 times")
    for student in ["Ann", "Ed"] { visit_next(kim, student) }
  })
}

test "a blank seat is as if it were left out" with scenarios {
  in_lab(() => {
    write_plan([just_push], started: 40m, students: [
      `{"name": "Ann", "seat": "C1"}`,
      `{"name": "Bob", "seat": "A2"}`,
      `{"name": "Di", "seat": ""}`,
    ])
    submit("Ann", "-push", ago: 30m, seat: "")
    submit("Bob", "-push", ago: 25m)
    submit("Di", "-push", ago: 18m)
    sign_in("Cy", ago: 21m, seat: "B3")
    submit("Cy", "-push", ago: 20m, seat: " ")
    kim = open_board("Kim", zone: "A")
    expect offers_inside(kim, "Bob") and lists(kim, "Di", "silent 0/1 . push fails")
    for (student, seat) in [("Ann", "C1"), ("Bob", "A2"), ("Cy", "B3")] {
      expect lists(kim, student, "{seat} silent 0/1 . push fails")
      kim.type_text("/{seat}{enter}")
      expect highlights(kim, Name(student))
    }

    lee = open_board("Lee", zone: "Z")
    expect offers_inside(lee, "Di") and has_line(lee, "Di")
  })
}

test "two boards with one name share a visit, but not a zone or a selection" with scenarios {
  in_usual_lab(() => {
    first = open_board("Kim", zone: "A")
    second = open_board("Kim", zone: "B")
    expect offers_inside(first, "Bob") and offers_inside(second, "Cy")
    first.type_text("n")
    expect is_helping(first, "Bob") and is_helping(second, "Bob")
    expect highlighted(first) == "Bob" and highlighted(second) is none
    second.type_text("d")
    for board in [first, second] {
      expect lists(board, "Bob", "A2 just helped 0/1 . push fails")
    }

    expect offers_outside(first, "Ann") and offers_inside(second, "Cy")
  })
}
