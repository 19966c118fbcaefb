// These tests run the real main on a simulated machine, where waiting takes no time.
import extra/tui
import server/scenarios { HostProcess, becomes_true, run_command, start_command, write_file }

const results_path = "lab/results.jsonl"

fn in_lab(scene: fn()) {
  scenarios.run(main, autostart: false, files: [(results_path, "")], scene)
}

fn screen(board: HostProcess) -> Text {
  var pane = tui.Pane.new(80, 24, 0)
  _ = pane.push(board.terminal_output().bytes)
  pane.frame(0).text()
}

fn shows(board: HostProcess, text: Str) -> Bool {
  becomes_true(3s, () => screen(board).contains(text))
}

fn open_board() -> HostProcess {
  board = start_command("lab", has_terminal: true)
  expect shows(board, "quit")
  board
}

test "the board shows the checker's results until q is pressed" with scenarios {
  in_lab(() => {
    write_file(results_path, `{"at":"2020-01-01T10:00:00Z","student":"ann","passed":["a"]}` + "\n")
    board = open_board()
    expect shows(board, "ann passed 1")
    board.type_text("q")
    expect board.wait_for_exit(1s) == 0
  })
}

test "Ctrl-C isn't a success" with scenarios {
  in_lab(() => {
    board = open_board()
    board.type_text("\x03")
    expect board.wait_for_exit(1s) == 130
  })
}

test "it says so if there's no terminal" with scenarios {
  in_lab(() => {
    result = run_command("lab")
    expect result.exit_code == 1 and result.stderr.contains("can't use the terminal")
  })
}
