// What the practice checker says about one student at one moment. Each report is a line of JSON.
import json { Json }
import xxh

// A student, an assistant or a test.
pub type Name = Text where not it.is_blank(), "can't be blank"

// In a report or on the class list, a seat that's blank is as if it were left out.
pub type Seat = Text where not it.is_blank()

pub type Kind =
  | arrived   // They signed in, and haven't necessarily submitted anything.
  | tested    // Their code ran against some of the tests.
  | no_build  // Their code couldn't be run at all.

pub data Report {
  at: Moment,
  student: Name,
  // As it was written, even if it's blank, since it's part of the fingerprint.
  seat: Text? = none,
  kind: Kind = :tested,
  passed: List<Name> = [],
  failed: List<Name> = [],
}

pub Report is Json

// Tells this report from others, wherever its line stands. Fingerprints are saved in visits.jsonl,
// so a change to them would bring back every student who's marked as having left.
pub fn Report.fingerprint(self) -> Text { xxh.xxh64(json.encode(self)).hex(16) }

pub type Unreadable = not_json(Text) | no_tests | unexpected_tests | passed_and_failed(Name)

pub Unreadable is Shown {
  fn text(self) -> Text {
    match self {
      :not_json(problem) => problem
      :no_tests => "it names no tests"
      :unexpected_tests => "it names tests, but its kind isn't tested"
      :passed_and_failed(name) => "{name} both passed and failed"
    }
  }
}

pub fn parse(line: [u8]) -> Report {
  report = json.decode<Report>(line) catch e { fail Unreadable.not_json("{e}") }
  names_tests = not report.passed.is_empty() or not report.failed.is_empty()
  if report.kind is :tested and not names_tests { fail Unreadable.no_tests }
  if report.kind is not :tested and names_tests { fail Unreadable.unexpected_tests }

  passed = Set.of(report.passed)
  if report.failed.first_where(name => passed.has(name)) is some(name) {
    fail Unreadable.passed_and_failed(name)
  }

  report
}
