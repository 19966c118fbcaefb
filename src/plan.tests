const example = `
  {"exercises": [{"name": "stack", "tests": ["push", "pop"]},
                 {"name": "bonus", "tests": ["big"], "optional": true},
                 {"name": "queue", "tests": ["enq", "deq"]}],
   "starts": "2027-01-08T10:00:00Z",
   "students": [{"name": "Ann", "seat": "B4"}, {"name": "Bob"}]}
  `

// What's wrong with the example once `part` of it is replaced.
fn mistake(part: Str, replacement: Str) -> Text {
  expect example.contains(part)
  _ = Plan.parse(example.replace(part, replacement)) catch e { return "{e}" }
  "nothing"
}

test "the required tests come first, and the exercises stay as written" {
  plan = Plan.parse(each("", "\u{feff}") + example)
  expect plan.order == ["push", "pop", "enq", "deq", "big"]
  expect plan.required == Set.of<Name>(["push", "pop", "enq", "deq"])
  expect plan.exercises.map(each => each.name) == ["stack", "bonus", "queue"]
  expect plan.students.keys() == ["Ann", "Bob"] and plan.students["Ann"].seat == "B4"
}

test "only the exercises are needed, but a class list needs a start" {
  exercises = `"exercises": [{"name": "a", "tests": ["a"]}]`
  for rest in [
    "",
    `, "starts": "2027-01-08T11:00:00+01:00"`,
    `, "starts": null, "students": null`,
  ] {
    expect Plan.parse("\{{exercises}{rest}}").students.is_empty()
  }

  expect Plan.parse("\{{exercises}, \"students\": []}") fails Mistake.no_start
  expect mistake(`"starts": "2027-01-08T10:00:00Z",`, "") == `"students" needs "starts"`
}

test "a plan needs a required exercise, and every exercise needs a test" {
  expect Plan.parse(`{"exercises": []}`) fails Mistake.nothing_required
  expect mistake(`"]}`, `"], "optional": true}`) == "it has no required exercise"
  expect mistake(`["big"]`, "[]") == "the exercise bonus has no tests"
}

test "nothing may be listed twice, and names are compared exactly" {
  expect mistake("bonus", "stack") == "the exercise stack is listed twice"
  expect mistake(each("push", "enq", "big"), "pop") == "the test pop is listed twice"
  expect mistake("Bob", "Ann") == "the student Ann is listed twice"
  expect mistake("Bob", "ann") == "nothing" and mistake("big", "bonus") == "nothing"
}

test "no name may be blank" {
  expect mistake(each("stack", "big", "Bob"), each("", " ")).contains("can't be blank")
}

test "an unknown field is named, wherever it is" {
  expect mistake("students", "extra") == "extra isn't allowed here"
  expect mistake("optional", "extra") == "exercises[1].extra isn't allowed here"
  expect mistake("seat", "extra") == "students[0].extra isn't allowed here"
}

test "anything of another form is refused" {
  for text in ["", "null", "[]", "\{}", example[..40], example + example] {
    expect Plan.parse(text) fails Mistake.wrong_form(_)
  }

  for (part, wrong) in [
    ("true", `"yes"`),
    (`["big"]`, `"big"`),
    (`"B4"`, "4"),
    (`{"name": "Bob"}`, `"Bob"`),
    (`"2027-01-08T10:00:00Z"`, `"10:00"`),
    (`"2027-01-08T10:00:00Z"`, "1800000000"),
    (`"name": "Bob"`, `"name": "Bob", "name": "Cy"`),
  ] {
    expect Plan.parse(example.replace(part, wrong)) fails Mistake.wrong_form(_)
  }
}
