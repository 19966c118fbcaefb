// The lab's folder, and what was last read from it.
import ./results_file { ResultsFile }

pub type Lab {
  folder: Path,
  pub readonly results: ResultsFile = ResultsFile.new(),
  results_error: Text? = none,
}

pub fn Lab.new(folder: Path) -> Lab { Lab { folder } }

// The lab goes on whatever happens to its files, so a failure only becomes a warning.
pub fn Lab.refresh(edit self) {
  @results_error = none
  @results.refresh(@folder, Clock.now()) catch e { @results_error = "Can't read {e.unquoted()}" }
}

pub fn Lab.warnings(self) -> List<Text> {
  var warnings = List<Text>()
  for warning in [@results_error, @results.lines.warning(results_file.name)] {
    if warning is some(text) { warnings.push(text) }
  }

  upcoming = @results.roster.upcoming.size
  if upcoming > 0 {
    warnings.push("Holding back {upcoming.with_noun("report", "reports")} dated in the future")
  }

  warnings
}
