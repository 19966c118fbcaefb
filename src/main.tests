// These tests run the real main on a simulated machine, where waiting takes no time. They are about
// starting and stopping, and end_to_end/ has a file for each other subject.
import server/scenarios { read_file, remove_file, run_command, start_command, wait }
import ./testing/boards { highlighted, is_helping, open_board, screen, shows }
import ./testing/folder { plan_path, results_path, silent_students, submit, write_plan }
import ./testing/keys { ctrl_c }

const show_cursor = "\x1b[?25h"
const leave_full_screen = "\x1b[?1049l"

pub fn in_lab(scene: fn()) {
  scenarios.run(main, autostart: false, files: [(results_path, "")], scene)
}

// The queue is Ann, Bob and Cy.
pub fn in_usual_lab(scene: fn()) {
  in_lab(() => {
    submit("Ann", "-push", ago: 30m, seat: "C1")
    submit("Bob", "-push", ago: 25m, seat: "A2")
    submit("Cy", "-push", ago: 20m, seat: "B3")
    scene()
  })
}

test "the board follows the checker and the clock until q is pressed" with scenarios {
  in_lab(() => {
    board = open_board()
    submit("ann", "+a -b", ago: 14m)
    expect shows(board, "steady")
    wait(1m)
    expect shows(board, "Nothing submitted for 15 min")
    board.type_text("q")
    expect board.wait_for_exit(1s) == 0
  })
}

test "Ctrl-C isn't a success" with scenarios {
  in_lab(() => {
    board = open_board()
    board.type_text(ctrl_c)
    expect board.wait_for_exit(1s) == 130
  })
}

test "SIGTERM puts the terminal back, and the visit goes on" with scenarios {
  in_usual_lab(() => {
    first = open_board("Kim")
    first.type_text("n")
    expect is_helping(first, "Ann")
    seen = first.terminal_output().size
    first.signal(:term)
    expect first.wait_for_exit(5s) == 143
    farewell = first.terminal_output()[seen..]
    expect farewell.contains(show_cursor) and farewell.ends_with(leave_full_screen)

    again = open_board("Kim")
    expect is_helping(again, "Ann") and highlighted(again) is none
  })
}

test "it says so if there's no terminal" with scenarios {
  in_lab(() => {
    result = run_command("lab --as kim")
    expect result.exit_code == 1 and result.stderr.contains("can't use the terminal")
  })
}

test "it needs a name, and a folder that exists" with scenarios {
  in_lab(() => {
    expect run_command("lab").exit_code == 2
    result = run_command("lba --as kim")
    expect result.exit_code == 1 and result.stderr.contains("no such file or folder")
  })
}

test "--sample makes a lab, but never replaces results" with scenarios {
  in_lab(() => {
    expect shows(start_command("new --as kim --sample", has_terminal: true), "24 students")
    silent_students(["ann"])
    expect shows(start_command("lab --as kim --sample", has_terminal: true), "1 student ")
  })
}

test "--sample writes a plan only along with its results, and never replaces one" with scenarios {
  in_lab(() => {
    expect shows(start_command("lab --as kim --sample", has_terminal: true), "0 students")
    expect read_file(plan_path) is none

    remove_file(results_path)
    write_plan()
    before = read_file(plan_path)
    expect shows(start_command("lab --as kim --sample", has_terminal: true), "24 students")
    expect read_file(plan_path) == before

    board = start_command("new --as kim --sample", has_terminal: true)
    expect shows(board, "24 students") and not screen(board).contains("plan")
    board.type_text("o")
    expect shows(board, "reversing")
  })
}
