// These tests run the real main on a simulated machine, where waiting takes no time.
import json
import extra/tui
import server/scenarios {
  HostProcess, becomes_true, read_file, remove_file, run_command, start_command, wait, write_file,
}
import ./report { Name, Report }
import ./samples { report_of }

const results_path = "lab/results.jsonl"

fn in_lab(scene: fn()) {
  scenarios.run(main, autostart: false, files: [(results_path, "")], scene)
}

fn screen(board: HostProcess) -> Text {
  var pane = tui.Pane.new(80, 24, 0)
  _ = pane.push(board.terminal_output().bytes)
  pane.frame(0).text()
}

fn shows(board: HostProcess, text: Str) -> Bool {
  becomes_true(3s, () => screen(board).contains(text))
}

fn open_board(assistant: Str = "kim") -> HostProcess {
  board = start_command("lab --as {assistant}", has_terminal: true)
  expect shows(board, "quit")
  board
}

// Acts as the checker does.
fn submit(student: Name, results: Str, ago: Duration = 0s) {
  line = json.encode(Report { ..report_of(student, 0, results), at: Clock.now() - ago })
  write_file(results_path, ((read_file(results_path) else "").bytes) + line + "\n")
}

test "the board follows the checker and the clock until q is pressed" with scenarios {
  in_lab(() => {
    board = open_board()
    submit("ann", "Ab", ago: 14m)
    expect shows(board, "steady")
    wait(1m)
    expect shows(board, "Nothing submitted for 15 min")
    board.type_text("q")
    expect board.wait_for_exit(1s) == 0
  })
}

test "the board says what's wrong with the results, until it's put right" with scenarios {
  in_lab(() => {
    remove_file(results_path)
    board = open_board()
    expect shows(board, "Can't read lab/results.jsonl: no such file")
    write_file(results_path, "oops\n")
    submit("ann", "A", ago: -1h)
    expect shows(board, "Skipped 1 line") and shows(board, "Holding back 1 report")
    expect not screen(board).contains("Can't read")
  })
}

test "Ctrl-C isn't a success" with scenarios {
  in_lab(() => {
    board = open_board()
    board.type_text("\x03")
    expect board.wait_for_exit(1s) == 130
  })
}

test "it says so if there's no terminal" with scenarios {
  in_lab(() => {
    result = run_command("lab --as kim")
    expect result.exit_code == 1 and result.stderr.contains("can't use the terminal")
  })
}

test "it needs a name, and a folder that exists" with scenarios {
  in_lab(() => {
    expect run_command("lab").exit_code == 2
    result = run_command("lba --as kim")
    expect result.exit_code == 1 and result.stderr.contains("no such file or folder")
  })
}
