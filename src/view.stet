// What the screen shows, and what each key does.
import extra/term_ui as ui
import ./report { Report }

pub fn show(reports: [Report]) {
  ui.panel("Results", height: :fill, () => ui.scroll_list("results", reports.size, index => {
    result = reports[index]
    ui.label("{result.student} passed {result.passed.size} and failed {result.failed.size}")
  }))

  if ui.is_pressed(:char('q'), help: "quit") { ui.quit() }
  ui.key_help()
}
