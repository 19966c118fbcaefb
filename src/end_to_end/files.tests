// A results.jsonl or a visits.jsonl that's damaged, missing or can't be used.
import io
import server/scenarios { main_host, read_file, remove_file, set_disk_fault, write_file }
import /src/main { in_lab }
import /src/testing/boards { is_helping, offers, open_board, screen, shows }
import /src/testing/folder { results_path, silent_students, submit, visits_path }

test "the board says what's wrong with the results, until it's put right" with scenarios {
  in_lab(() => {
    remove_file(results_path)
    board = open_board()
    expect shows(board, "Can't read lab/results.jsonl: no such file")
    write_file(results_path, "oops\n")
    submit("ann", "+a", ago: -1h)
    expect shows(board, "Skipped 1 line") and shows(board, "Holding back 1 report")
    expect not screen(board).contains("Can't read")
  })
}

test "a checker that leaves out its newlines doesn't look like an empty lab" with scenarios {
  in_lab(() => {
    silent_students(["ann", "bo"])
    write_file(results_path, (read_file(results_path) else "").replace("\n", ""))
    expect shows(open_board(), "The last line of results.jsonl has no newline")
  })
}

test "the board says what's wrong with the log of visits" with scenarios {
  in_lab(() => {
    write_file(visits_path, "oops\n")
    kim = open_board()
    expect shows(kim, "Skipped 1 line of visits.jsonl")
    main_host().run_function(() => {
      _lock = io.lock(visits_path)
      expect shows(kim, "Can't read lab/visits.jsonl")
    })
  })
}

test "a visit that can't be saved doesn't start, and the board says so" with scenarios {
  in_lab(() => {
    silent_students(["ann"])
    kim = open_board()
    set_disk_fault(:error)
    kim.type_text("n")
    expect shows(kim, "Not saved") and offers(kim, "ann")
    set_disk_fault(:ok)
    kim.type_text("n")
    expect is_helping(kim, "ann")
  })
}

test "while another program keeps the log locked, the board offers nobody, and can quit"
    with scenarios {
  in_lab(() => {
    silent_students(["ann"])
    kim = open_board("kim")
    lee = open_board("lee")
    main_host().run_function(() => {
      _lock = io.lock(visits_path)
      expect shows(kim, "Can't tell who is being helped")
      lee.type_text("q")
      expect lee.wait_for_exit(5s) == 0
    })

    expect offers(kim, "ann")
  })
}

test "while the log can't be read, the board names no groups" with scenarios {
  in_lab(() => {
    for student in ["ann", "bo"] { submit(student, "+a -b", ago: 1h) }
    kim = open_board()
    expect shows(kim, "Help together")
    main_host().run_function(() => {
      _lock = io.lock(visits_path)
      expect shows(kim, "Can't tell who is being helped")
      expect not screen(kim).contains("Help together")
    })

    expect shows(kim, "Help together")
  })
}
