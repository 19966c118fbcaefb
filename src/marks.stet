// Draws a student's submissions as a row of marks, one for each.
import extra/tui { Color, Run, Style }
import ./track { Step }

data Mark { symbol: Str, color: Color, meaning: Str }

table mark(step: Step) -> Mark {
  :progress  => Mark { symbol: "+", color: :green, meaning: "first pass" }
  :broke     => Mark { symbol: "x", color: :red, meaning: "broke a test" }
  :regained  => Mark { symbol: "o", color: :yellow, meaning: "regained" }
  :no_build  => Mark { symbol: "!", color: :magenta, meaning: "no build" }
  :unchanged => Mark { symbol: ".", color: :usual, meaning: "no change" }
}

pub fn of(steps: [Step]) -> List<Run> {
  steps.map(step => Run { text: mark(step).symbol, style: Style { color: mark(step).color } })
}

pub fn legend() -> Text {
  Step.all.map(step => "{mark(step).symbol} {mark(step).meaning}").join("  ")
}
