import system { FakeDisk }

with Fs, Disk, FileInfo, FileControl = FakeDisk.new()

const usable =
  `{"exercises": [{"name": "x", "tests": ["a"]}, {"name": "y", "tests": ["b"], "optional": true}]}`

fn warning(reported: [Name] = []) -> Text? { PlanFile.read("lab").warning(Set.of(reported)) }

test "with no plan, no test is unlisted and there's no warning" {
  expect PlanFile.read("lab").plan is none and warning(["scratch"]) is none
}

test "the unlisted tests are counted, and the first by name is given" {
  Fs.files["lab/plan.json"] = copy usable.bytes
  expect warning(["a", "b"]) is none
  expect warning(["a", "t2"]) == "1 test isn't in the plan: t2"
  expect warning(["t2", "b", "t10", "u"]) == "3 tests aren't in the plan; the first is t10"
}

test "a plan that can't be read is ignored, with the reason" {
  Fs.files["lab/plan.json"] = copy usable.bytes
  Fs.denied = ["lab/plan.json"]
  expect PlanFile.read("lab").plan is none
  expect warning(["scratch"]) == "Ignoring plan.json: can't read it: access is denied"
}

test "a damaged plan is either used or has a warning, and never both" (position: u8, byte: u8) {
  var damaged = copy usable.bytes
  damaged[position % damaged.size] = byte
  Fs.files["lab/plan.json"] = damaged
  expect (PlanFile.read("lab").plan is none) == (warning() is not none)
}
