// Students who share an obstacle: their groups, and the banner.
import server/scenarios { becomes_true }
import /src/main { in_lab }
import /src/testing/boards { is_helping, lists, offers, open_board, screen, shows }
import /src/testing/folder { fail_to_build, sign_in, submit, write_plan }
import /src/testing/keys { home }

test "g visits everyone who's waiting with the selected student's obstacle" with scenarios {
  in_lab(() => {
    for student in ["ann", "bo", "cy"] { submit(student, "+a -b", ago: 1h) }
    submit("di", "-a -b", ago: 20m)
    kim = open_board("kim")
    lee = open_board("lee")
    expect shows(kim, "b fails (3): ann, bo, cy")
    lee.type_text("n")
    expect shows(kim, "b fails (2): bo, cy")
    kim.type_text("{home}g")
    expect is_helping(kim, "bo, cy")
    lee.type_text("d")
    expect offers(lee, "di") and not screen(lee).contains("Help together")
  })
}

test "students who began one circle with different tests are grouped" with scenarios {
  in_lab(() => {
    for index in 0..5 {
      submit("Bob", ["+a -b -c", "-a +b -c"][index % 2], ago: 7m - 1m * index)
      submit("Cy", ["-a +b -c", "+a -b -c"][index % 2], ago: 7m - 1m * index)
    }

    expect shows(open_board(), "a keeps breaking (2): Bob, Cy")
  })
}

test "students who stopped after the first exercise are silent, and one group" with scenarios {
  in_lab(() => {
    write_plan()
    for student in ["Cy", "Di"] { submit(student, "+push +pop", ago: 20m) }
    kim = open_board()
    for student in ["Cy", "Di"] { expect lists(kim, student, "silent 2/4 + enq not tried") }
    expect shows(kim, "enq not tried (2): Cy, Di")
    kim.type_text("{home}g")
    expect is_helping(kim, "Cy, Di")
  })
}

test "with a plan, the order of a result's tests doesn't split a group" with scenarios {
  in_lab(() => {
    write_plan()
    submit("Ed", "-deq -enq", ago: 16m)
    submit("Flo", "-enq -deq", ago: 16m)
    kim = open_board()
    for student in ["Ed", "Flo"] { expect lists(kim, student, "silent 0/4 . enq fails") }
    expect shows(kim, "enq fails (2): Ed, Flo")
    submit("Ed", "+enq +deq")
    expect lists(kim, "Ed", "steady 2/4 .+ push not tried")
  })
}

test "once one assistant has explained an obstacle, no board asks for it" with scenarios {
  in_lab(() => {
    for student in ["ann", "bo", "cy", "di"] { fail_to_build(student, ago: 1h) }
    kim = open_board("kim")
    lee = open_board("lee")
    expect shows(lee, "Explain to the room: code doesn't build for 4 students")
    kim.type_text("e")
    expect becomes_true(1s, () => not screen(lee).contains("Explain"))
    expect offers(lee, "ann")
  })
}

test "a test that fails and one that's not tried are grouped and explained apart" with scenarios {
  in_lab(() => {
    write_plan()
    for number in 0..5 { submit("f{number}", "+push +pop -enq", ago: 20m) }
    for number in 0..4 { submit("n{number}", "+push +pop", ago: 20m) }
    kim = open_board()
    expect shows(kim, "enq fails (5)") and shows(kim, "enq not tried (4)")
    expect shows(kim, "Explain to the room: enq fails for 5 students")
    kim.type_text("e")
    expect shows(kim, "Explain to the room: enq not tried for 4 students")
  })
}

test "those who never signed in don't keep the room from an explanation" with scenarios {
  in_lab(() => {
    write_plan(started: 20m, students: List.filled_by(30, number => "\{\"name\": \"s{number}\"}"))
    for number in 0..4 { sign_in("s{number}", ago: 20m) }
    kim = open_board("Kim")
    expect shows(kim, "Explain to the room: push not tried for 4 students")
    kim.type_text("e")
    expect becomes_true(1s, () => not screen(kim).contains("Explain"))
    lee = screen(open_board("Lee"))
    expect lee.contains("4 stuck") and not lee.contains("Explain") and not lee.contains("Skipped")
  })
}
