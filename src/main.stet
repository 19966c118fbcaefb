// stuck LAB --as NAME [--zone LIST] [--sample]
//
// A teaching assistant's board. LAB is the folder where the practice checker writes its results.
import cli
import io
import screen_io { ScreenIo }
import terminal
import extra/term_ui as ui
import ./desk { Refusal }
import ./lab { Lab }
import ./plan_file
import ./report { Name }
import ./results_file
import ./sample_lab
import ./screen_state { ScreenState }
import ./view { Scene }
import ./zone { Zone }

// Shows who is stuck in the lab whose results are in the folder LAB.
data Options {
  folder: cli.File,
  assistant: Name,  // your name, which no other assistant may use
  zone: Zone?,      // prefer the seats that begin with one of these, as in A,B
  sample: Bool,     // first fill LAB with a made-up class, unless it has results already
}

Options is cli.Cli {
  folder as "LAB", assistant as "--as NAME", zone as "--zone LIST"
}

// How long the program has to finish after a signal such as SIGTERM.
const time_to_stop = 5s
const refresh_interval = 500ms

fn show(edit lab: Lab, edit state: ScreenState, assistant: Name, zone: Zone?) {
  if ui.every("refresh", refresh_interval) { lab.refresh() }
  scene = Scene {
    assistant,
    zone,
    snapshot: lab.snapshot(),
    is_desk_current: lab.is_desk_current(),
    warnings: lab.warnings(),
  }

  view.show(edit state, scene)

  request = state.request.take() else return
  state.notice = none
  lab.perform(assistant, zone, request) catch e {
    state.notice = match e {
      Refusal(refusal) => "{refusal}"
      io.Error(problem) => "Not saved: {problem.unquoted()}"
    }

    return
  }

  if request is :visit_next { state.selection.follow_visit(lab.visits.desk, assistant) }
}

// It stops at a file that's there already, so real results never get the sample's plan.
fn write_sample(folder: Path, now: Moment) {
  io.make_folders(folder)
  {
    io.save_new("{folder}/{results_file.name}", sample_lab.results(now))
    io.save_new("{folder}/{plan_file.name}", sample_lab.plan_text(now))
  } catch io.Error { reason: :exists, .. } {}
}

fn open_lab(folder: Path, wants_sample: Bool) -> Lab {
  if wants_sample { write_sample(folder, Clock.now()) }
  Lab.open(folder)
}

// Takes over the terminal, runs the view until it ends, and then puts the terminal back.
fn run_on_screen(edit lab: Lab, assistant: Name, zone: Zone?) -> ui.Ending {
  var state = ScreenState {}
  (ending, received) = terminal.full_screen(time_to_stop, screen => with ScreenIo = screen.io() {
    ui.run_without_undo((edit provider) => with ui.View = edit provider {
      show(edit lab, edit state, assistant, zone)
    })
  })

  // If a signal stopped the program, it exits by that signal once main has returned.
  if received is some(signal) { Signals.exit_with_signal(signal) }
  ending
}

fn main() -> u8 {
  options = cli.read<Options>("stuck") catch e { return cli.report(e) }
  var lab = open_lab(options.folder.path(), options.sample) catch e {
    return io.report(1, "stuck: {e}")
  }

  ending = run_on_screen(edit lab, options.assistant, options.zone) catch e {
    return io.report(1, "stuck: can't use the terminal: {e}")
  }

  match ending {
    :quit => 0
    :interrupted => 130  // as a shell reports Ctrl-C
  }
}
