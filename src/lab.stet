// The lab's folder, and what was last read from it.
import ./desk_file { DeskFile }
import ./plan_file { PlanFile }
import ./report { Name }
import ./request { Request }
import ./results_file { ResultsFile }
import ./snapshot { Snapshot }
import ./zone { Zone }

pub type Lab {
  folder: Path,
  pub readonly results: ResultsFile = ResultsFile.new(),
  pub readonly visits: DeskFile,
  pub readonly plan_file: PlanFile = PlanFile.new(),
  results_error: Text? = none,
  visits_error: Text? = none,
}

// Fails if the desk can't be opened, as when the folder's name is mistyped.
pub fn Lab.open(folder: Path) -> Lab {
  var lab = Lab { folder, visits: DeskFile.open(folder) }
  lab.refresh()
  lab
}

// The lab goes on whatever happens to its files, so a failure only becomes a warning.
pub fn Lab.refresh(edit self) {
  @plan_file = PlanFile.read(@folder)
  @results_error = none
  @results.refresh(@folder, Clock.now()) catch e { @results_error = "Can't read {e.unquoted()}" }
  @visits_error = none
  @visits.refresh(@folder) catch e { @visits_error = "Can't read {e.unquoted()}" }
}

pub fn Lab.snapshot(self) -> Snapshot {
  Snapshot { roster: @results.roster, plan: @plan_file.plan, desk: @visits.desk, now: Clock.now() }
}

pub fn Lab.is_desk_current(self) -> Bool { @visits_error is none }

pub fn Lab.perform(edit self, assistant: Name, zone: Zone?, request: Request) {
  @visits.act(@folder, assistant, desk => {
    snapshot = Snapshot { roster: @results.roster, plan: @plan_file.plan, desk, now: Clock.now() }
    request.action(assistant, zone, snapshot)
  })
}

pub fn Lab.warnings(self) -> List<Text> {
  var warnings = List<Text>()
  for warning in [
    @visits_error,
    @results_error,
    @visits.lines.warning(desk_file.name),
    @visits.lines.loose_end_warning(desk_file.name),
    @results.lines.warning(results_file.name),
    @results.lines.loose_end_warning(results_file.name),
    @plan_file.warning(@results.roster.tests),
  ] {
    if warning is some(text) { warnings.push(text) }
  }

  held_back = @results.roster.held_back_count()
  if held_back > 0 {
    warnings.push("Holding back {held_back.with_noun("report", "reports")} dated in the future")
  }

  warnings
}
