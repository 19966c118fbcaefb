// What the instructor says the lab is: its exercises, and who should be there.
import json { Json }
import ./report { Name, Seat }

pub data Exercise { name: Name, tests: List<Name>, optional: Bool = false }
pub data Student { name: Name, seat: Text? = none }

// A plan as it's written in its file, which may have mistakes.
pub data Draft {
  exercises: List<Exercise>,
  starts: Moment? = none,
  students: List<Student>? = none,
}

pub Draft is Json

pub type Plan {
  pub readonly exercises: List<Exercise>,
  pub readonly required: Set<Name>,
  // Every listed test: the required ones as written, and then the optional ones.
  pub readonly order: List<Name>,
  pub readonly starts: Moment?,
  pub readonly students: Map<Name, Student>,
}
  claim @required.size > 0 and every name in @required { @order.has(name) }

pub fn Plan.seat_of(self, student: Name) -> Seat? { Seat.of(try @students.get(student)?.seat) }

pub type Mistake =
  | wrong_form(Text)
  | no_tests(exercise: Name)
  | nothing_required
  | no_start
  | exercise_twice(Name)
  | test_twice(Name)
  | student_twice(Name)

pub Mistake is Shown {
  fn text(self) -> Text {
    match self {
      :wrong_form(problem) => problem
      :no_tests(exercise) => "the exercise {exercise} has no tests"
      :nothing_required => "it has no required exercise"
      :no_start => `"students" needs "starts"`
      :exercise_twice(name) => "the exercise {name} is listed twice"
      :test_twice(name) => "the test {name} is listed twice"
      :student_twice(name) => "the student {name} is listed twice"
    }
  }
}

pub fn Plan.parse(contents: [u8]) -> Plan {
  // The error's own text is longer, and doesn't name an unknown field.
  draft = json.parse(contents).root().decode_strict<Draft>() catch e {
    fail Mistake.wrong_form("{if e.path.is_empty() { "it" } else { e.path }} {e.reason}")
  }

  Plan.of(draft)
}

pub fn Plan.of(draft: Draft) -> Plan {
  // **A plan is refused just when it has one of these mistakes.**
  claim succeeds
    == (draft.exercises.all(each => each.tests.size > 0)
      and draft.exercises.any(each => not each.optional)
      and (draft.students is none or draft.starts is not none)
      and are_distinct(draft.exercises.map(each => each.name))
      and are_distinct(tests_of(draft, false) + tests_of(draft, true))
      and are_distinct((draft.students else []).map(each => each.name)))

  // The required tests are those of the exercises that aren't optional, and they come first.
  claim if succeeds {
    every name: Name {
      result.required.has(name)
        == any each in draft.exercises { not each.optional and each.tests.has(name) }
    }
  }

  claim if succeeds {
    result.order == tests_of(draft, false) + tests_of(draft, true)
  }

  // Nobody is lost from the class list, or added to it.
  claim if succeeds {
    result.starts == draft.starts and every name: Name {
      result.students.has(name) == (draft.students else []).any(each => each.name == name)
    }
  }

  exercises = draft.exercises
  students = draft.students else []
  required = exercises.filter(each => not each.optional).flat_map(each => each.tests)
  order = required + exercises.filter(each => each.optional).flat_map(each => each.tests)

  if exercises.first_where(each => each.tests.is_empty()) is some(empty) {
    fail Mistake.no_tests(empty.name)
  }

  if required.is_empty() { fail Mistake.nothing_required }
  if draft.students is not none and draft.starts is none { fail Mistake.no_start }
  if repeated(exercises.map(each => each.name)) is some(name) { fail Mistake.exercise_twice(name) }
  if repeated(order) is some(name) { fail Mistake.test_twice(name) }
  if repeated(students.map(each => each.name)) is some(name) { fail Mistake.student_twice(name) }

  Plan {
    exercises,
    required: Set.of(required),
    order,
    starts: draft.starts,
    students: Map.of(students, student => (student.name, student)),
  }
}

spec fn tests_of(draft: Draft, optional: Bool) -> [Name] {
  draft.exercises.filter(each => each.optional == optional).flat_map(each => each.tests)
}

spec fn are_distinct(names: [Name]) -> Bool {
  every i in 0..names.size {
    every j in 0..i { names[j] != names[i] }
  }
}

fn repeated(names: [Name]) -> Name? {
  claim (result is none) == are_distinct(names)

  var seen = Set<Name>()
  for index, name in names {
    invariant every other: Name { seen.has(other) == names[..index].has(other) }

    if not seen.add(name) { return name }
  }

  none
}
