// stuck LAB
//
// A teaching assistant's board. LAB is the folder where the practice checker writes its results.
import cli
import io
import screen_io { ScreenIo }
import terminal
import extra/term_ui as ui
import ./lab { Lab }
import ./view

// Shows who is stuck in the lab whose results are in the folder LAB.
data Options { folder: cli.File }

Options is cli.Cli { folder as "LAB" }

// How long the program has to finish after a signal such as SIGTERM.
const time_to_stop = 5s
const refresh_interval = 500ms

fn show(edit lab: Lab) {
  if ui.every("refresh", refresh_interval) { lab.refresh() }
  view.show(lab.results.roster, lab.warnings(), Clock.now())
}

// Takes over the terminal, runs the view until it ends, and then puts the terminal back.
fn run_on_screen(edit lab: Lab) -> ui.Ending {
  (ending, received) = terminal.full_screen(time_to_stop, screen => with ScreenIo = screen.io() {
    ui.run_without_undo((edit provider) => with ui.View = edit provider { show(edit lab) })
  })

  // If a signal stopped the program, it exits by that signal once main has returned.
  if received is some(signal) { Signals.exit_with_signal(signal) }
  ending
}

fn main() -> u8 {
  options = cli.read<Options>("stuck") catch e { return cli.report(e) }
  var lab = Lab.new(options.folder.path())
  lab.refresh()
  ending = run_on_screen(edit lab) catch e {
    return io.report(1, "stuck: can't use the terminal: {e}")
  }

  match ending {
    :quit => 0
    :interrupted => 130  // as a shell reports Ctrl-C
  }
}
