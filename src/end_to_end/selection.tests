// Which student is highlighted, and so which one a key acts on.
import server/scenarios { HostProcess, move_clock, set_disk_fault, wait }
import /src/main { in_lab, in_usual_lab }
import /src/testing/boards {
  highlighted, highlights, is_helping, lists, offers, open_board, row_of, screen, shows,
}
import /src/testing/folder { saved_entries, submit }
import /src/testing/keys { down, enter, home, long_escape, tab }

// Those of the students s00 to s99 whose rows are on the screen, from the top.
fn names_shown(board: HostProcess) -> List<Text> {
  names: List<Text> = screen(board).lines().filter_map(line => line.words().first())
  names.filter(name => name.strip_prefix("s")?.to_int() is not none)
}

test "a new board has nobody selected, so the keys for a student do nothing" with scenarios {
  in_usual_lab(() => {
    kim = open_board()
    expect offers(kim, "Ann") and highlighted(kim) is none
    before = screen(kim)
    expect before.contains("down select")
    for key in [enter, "g", "h", "l", "i", "x", "r"] {
      kim.type_text(key)
      wait(100ms)
      expect screen(kim) == before and saved_entries().is_empty()
    }
  })
}

test "h is for the student whose history was open, though she has left the top row" with scenarios {
  in_usual_lab(() => {
    kim = open_board()
    kim.type_text(home)
    expect highlights(kim, "Ann")
    kim.type_text("i")
    expect shows(kim, "Failing: push")
    submit("Ann", "+push")
    expect shows(kim, "Passes every test.")
    kim.type_text("{long_escape}h")
    expect lists(kim, "Ann", "C1 up finished 1/1 .+") and shows(kim, "1 hand ")
  })
}

test "x marks the highlighted student, though another has just turned silent" with scenarios {
  in_lab(() => {
    submit("Ann", "-push", ago: 2m)
    submit("Bob", "-push", ago: 14m + 55s)
    kim = open_board()
    kim.type_text(down)
    wait(100ms)
    expect highlighted(kim) == "Ann"
    move_clock(6s)
    if each(true, false) { wait(1s) } else { expect not screen(kim).contains("silent") }
    kim.type_text("x")
    expect lists(kim, "Ann", "left 0/1 . push fails")
    expect lists(kim, "Bob", "silent 0/1 . push fails") and offers(kim, "Bob")
  })
}

test "once a student's row has gone, l lowers no other hand, on any board" with scenarios {
  in_usual_lab(() => {
    kim = open_board("Kim")
    lee = open_board("Lee")
    kim.type_text("/Ann{enter}h/Bob{enter}{enter}d/Cy{enter}{enter}d/Zed{tab}")
    expect lists(lee, "Zed", "up no results 0/1")
    lee.type_text("/Zed{enter}")
    expect highlights(kim, "Zed") and highlights(lee, "Zed")
    kim.type_text("ll")
    wait(1s)
    lee.type_text("l")
    wait(1s)
    for board in [kim, lee] {
      expect row_of(board, "Ann") == "Ann C1 DUE silent 0/1 . push fails"
      expect row_of(board, "Zed") == "" and highlighted(board) is none
    }
  })
}

test "after n and d, x marks the student who was visited" with scenarios {
  in_usual_lab(() => {
    kim = open_board()
    kim.type_text("/Cy{enter}")
    expect highlights(kim, "Cy")
    kim.type_text("n")
    expect is_helping(kim, "Ann") and highlighted(kim) == "Ann"
    kim.type_text("dx")
    expect lists(kim, "Ann", "C1 left 0/1 . push fails")
    kim.type_text("ndx")
    expect lists(kim, "Bob", "A2 left 0/1 . push fails")
    expect lists(kim, "Ann", "C1 left 0/1 . push fails") and offers(kim, "Cy")
  })
}

test "n selects the student whom it takes, and not the one that the screen showed" with scenarios {
  in_usual_lab(() => {
    kim = open_board("Kim")
    lee = open_board("Lee")
    kim.type_text("n")
    wait(1ms)
    expect screen(lee).contains("Ann (C1)")
    lee.type_text("n")
    expect highlights(kim, "Ann") and highlights(lee, "Bob")
  })
}

test "an n that can't be saved leaves the selection alone" with scenarios {
  in_usual_lab(() => {
    kim = open_board()
    kim.type_text("/Cy{enter}")
    set_disk_fault(:error)
    kim.type_text("n")
    expect shows(kim, "Not saved") and highlighted(kim) == "Cy"
  })
}

test "a row that goes for only a moment still ends its selection" with scenarios {
  in_usual_lab(() => {
    kim = open_board()
    kim.type_text("/Zed{tab}")
    wait(600ms)
    submit("Zed", "+push")
    kim.type_text("l")  // Her board hasn't yet read that result.
    expect lists(kim, "Zed", "finished 1/1 +") and highlighted(kim) is none
  })
}

test "a long table scrolls to the student whom n took, and Home goes back to its top"
    with scenarios {
  in_lab(() => {
    for number in 0..40 {
      submit("s{number.zero_pad(2)}", "-push", ago: 80m - 1m * number)
    }

    kim = open_board("Kim")
    kim.type_text("n")
    expect is_helping(kim, "s00") and highlights(kim, "s00")
    expect names_shown(kim).last() == "s00" and not names_shown(kim).has("s01")
    kim.type_text("d{home}")
    expect highlights(kim, "s01") and names_shown(kim).first() == "s01"
  })
}
