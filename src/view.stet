// What the screen shows, and what each key does.
import extra/term_ui as ui
import extra/tui { Style }
import ./diagnosis
import ./roster { Roster }

pub fn show(roster: Roster, warnings: [Text], now: Moment) {
  ui.panel(
    "Students",
    height: :fill,
    () => ui.scroll_list("students", roster.tracks.size, index => {
      condition = diagnosis.condition(roster.tracks.value_at(index), roster.tests, now)
      ui.label("{roster.tracks.key_at(index)} is {condition}")
    }),
  )
  for warning in warnings { ui.label(warning, style: Style { color: :yellow }) }
  if ui.is_pressed(:char('q'), help: "quit") { ui.quit() }
  ui.key_help()
}
