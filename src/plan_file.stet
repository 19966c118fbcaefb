// Follows the file in which the instructor gives the lab's plan.
import io
import ./plan { Mistake, Plan }
import ./report { Name }

pub const name = "plan.json"

// It remembers no earlier plan, since a board that opened later couldn't.
pub type PlanFile { pub readonly plan: Plan? = none, problem: Text? = none }

pub fn PlanFile.new() -> PlanFile { PlanFile {} }

pub fn PlanFile.read(folder: Path) -> PlanFile {
  PlanFile { plan: Plan.parse(io.read("{folder}/{name}")) } catch e {
    match e {
      io.Error { reason: :missing, .. } => PlanFile {}
      // The path is left out, since a long one would push the reason off the screen.
      io.Error(error) => PlanFile { problem: "can't read it: {error.reason.error()}" }
      Mistake(mistake) => PlanFile { problem: "{mistake}" }
    }
  }
}

// `reported` is every test that the counted reports name.
pub fn PlanFile.warning(self, reported: Set<Name>) -> Text? {
  if @problem is some(problem) { return "Ignoring {name}: {problem}" }
  unlisted = reported.difference(Set.of((try @plan).order)).keys()
  first = try unlisted.min()
  if unlisted.size == 1 { return "1 test isn't in the plan: {first}" }
  "{unlisted.size} tests aren't in the plan; the first is {first}"
}
