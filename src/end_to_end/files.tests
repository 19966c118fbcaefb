// A results.jsonl or a visits.jsonl that's damaged, missing or can't be used.
import io
import server/scenarios { main_host, read_file, remove_file, set_disk_fault, wait, write_file }
import /src/main { in_lab, in_usual_lab }
import /src/testing/boards { is_helping, lists, offers, open_board, row_of, screen, shows }
import /src/testing/folder { results_path, silent_students, submit, visits_path }
import /src/testing/keys { enter }

test "the board says what's wrong with the results, until it's put right" with scenarios {
  in_lab(() => {
    remove_file(results_path)
    board = open_board()
    expect shows(board, "Can't read lab/results.jsonl: no such file")
    write_file(results_path, "oops\n")
    submit("ann", "+a", ago: -1h)
    expect shows(board, "Skipped 1 line") and shows(board, "Holding back 1 report")
    expect not screen(board).contains("Can't read")
  })
}

test "results that are removed are kept, with a warning, until there's a new file" with scenarios {
  in_usual_lab(() => {
    kim = open_board("Kim")
    remove_file(results_path)
    expect shows(kim, "Can't read lab/results.jsonl")
    for (student, seat) in [("Ann", "C1"), ("Bob", "A2"), ("Cy", "B3")] {
      expect lists(kim, student, "{seat} silent 0/1 . push fails")
    }

    kim.type_text("n")
    expect is_helping(kim, "Ann")
    write_file(results_path, "")
    expect shows(kim, "1 student · 0 stuck · 0 hands · 1 being helped")
    expect not screen(kim).contains("Can't read")
    expect row_of(kim, "Ann") == "Ann with Kim 0/0"
    expect row_of(kim, "Bob") == "" and row_of(kim, "Cy") == ""
  })
}

test "a checker that leaves out its newlines doesn't look like an empty lab" with scenarios {
  in_lab(() => {
    silent_students(["ann", "bo"])
    write_file(results_path, (read_file(results_path) else "").replace("\n", ""))
    expect shows(open_board(), "The last line of results.jsonl has no newline")
  })
}

test "the board says what's wrong with the log of visits" with scenarios {
  in_lab(() => {
    write_file(visits_path, "oops\n")
    kim = open_board()
    expect shows(kim, "Skipped 1 line of visits.jsonl")
    main_host().run_function(() => {
      _lock = io.lock(visits_path)
      expect shows(kim, "Can't read lab/visits.jsonl")
    })
  })
}

test "once the log is removed, every hand and visit is forgotten, with no warning" with scenarios {
  in_usual_lab(() => {
    kim = open_board("Kim")
    lee = open_board("Lee")
    before = screen(lee)
    kim.type_text("n/Cy{enter}h")
    expect is_helping(kim, "Ann") and shows(lee, "1 hand · 1 being helped")
    remove_file(visits_path)
    wait(1s)
    expect screen(lee) == before
    for board in [kim, lee] {
      expect screen(board).contains("0 hands · 0 being helped") and offers(board, "Ann")
      expect not screen(board).contains("visits.jsonl")
    }
  })
}

test "a visit that can't be saved doesn't start, and the board says so" with scenarios {
  in_lab(() => {
    silent_students(["ann"])
    kim = open_board()
    set_disk_fault(:error)
    kim.type_text("n")
    expect shows(kim, "Not saved") and offers(kim, "ann")
    set_disk_fault(:ok)
    kim.type_text("n")
    expect is_helping(kim, "ann")
  })
}

test "while another program keeps the log locked, the board offers nobody, and can quit"
    with scenarios {
  in_lab(() => {
    silent_students(["ann"])
    kim = open_board("kim")
    lee = open_board("lee")
    main_host().run_function(() => {
      _lock = io.lock(visits_path)
      expect shows(kim, "Can't tell who is being helped")
      lee.type_text("q")
      expect lee.wait_for_exit(5s) == 0
    })

    expect offers(kim, "ann")
  })
}

test "while the log can't be read, the board names no groups" with scenarios {
  in_lab(() => {
    for student in ["ann", "bo"] { submit(student, "+a -b", ago: 1h) }
    kim = open_board()
    expect shows(kim, "Help together")
    main_host().run_function(() => {
      _lock = io.lock(visits_path)
      expect shows(kim, "Can't tell who is being helped")
      expect not screen(kim).contains("Help together")
    })

    expect shows(kim, "Help together")
  })
}
