// What the assistants have done, which all of their boards share.
import json { Json }
import ./diagnosis { Obstacle }
import ./hands { Hands, keeps_turns, max_passes, has_taken_down, has_waited_through, is_new_hand }
import ./report { Name }
import ./track { Track }

// An assistant's visit to one student or to a group.
pub data Visit { assistant: Name, since: Moment }

// A mark that a student has left. `counted` is the fingerprints of their reports at the time, which
// an older log doesn't have.
pub data Departure { student: Name, last_seen: Moment, counted: Map<Text, Int>? = none }

// A student who has no track has never been seen, so any report will bring them back.
pub fn Departure.of(student: Name, track: Track?) -> Departure {
  claim result.student == student
  claim result.counted is some(counted)
    and if track is some(seen) { counted == seen.counted } else { counted.is_empty() }

  seen = track else return Departure { student, last_seen: Moment.epoch(), counted: Map() }
  Departure { student, last_seen: seen.last_seen, counted: seen.counted }
}

// A mark stands until a report on the student counts that it hadn't counted. One from an older log
// stands until a report that's later than `last_seen`.
pub fn Departure.stands(self, track: read Track?) -> Bool {
  seen = track else return true
  counted = @counted else return seen.last_seen <= @last_seen
  seen.counted.all((print, count) => count <= (counted.get(print) else 0))
}

pub type Action =
  | start(List<Name>)
  | end(Visit)
  | call_off(Visit)  // It ends the visit too, but isn't help.
  | raise_hand(Name)
  | lower_hand(Name)
  | explain(Obstacle)
  | mark_left(Departure)
  | mark_back(Name)

pub data Entry { at: Moment, assistant: Name, action: Action }
pub Entry is Json { is_saved = true }

pub type Refusal =
  | nobody_to_visit
  | already_visiting
  | being_helped(student: Name, assistant: Name)
  | visit_is_over
  | hand_is_due(Name)
  | hand_is_up(Name)

pub Refusal is Shown {
  fn text(self) -> Text {
    match self {
      :nobody_to_visit => "There's nobody to visit"
      :already_visiting => "Finish the visit that you're on first"
      :being_helped(student, assistant) => "{assistant} is already helping {student}"
      :visit_is_over => "That visit is already over"
      :hand_is_due(student) => "{student}'s hand has been passed over {max_passes} times already"
      :hand_is_up(student) => "{student}'s hand is up"
    }
  }
}

pub type Desk {
  // By student, so that nobody can be in two visits.
  pub readonly visits: Map<Name, Visit> = Map(),
  // When each student's latest visit ended, of those that weren't called off.
  pub readonly last_helped: Map<Name, Moment> = Map(),
  pub readonly hands: Hands = Hands.new(),
  // When each obstacle was last explained to the whole room.
  pub readonly explained: Map<Obstacle, Moment> = Map(),
  // The latest mark of each student who was marked as having left.
  pub readonly departures: Map<Name, Departure> = Map(),
}
  // Otherwise that hand could fall due, and nobody could answer it.
  claim every student, _ in @visits { not @hands.raised.has(student) }

  // Nobody who's asking for help or getting it is marked as gone, which would hide them afterward.
  claim every student, _ in @departures {
    not @hands.raised.has(student) and not @visits.has(student)
  }

  // An assistant makes one visit at a time.
  claim every _, visit in @visits {
    every _, other in @visits { other.assistant != visit.assistant or other == visit }
  }

pub fn Desk.new() -> Desk {
  claim result.visits.is_empty() and result.last_helped.is_empty() and result.departures.is_empty()
  claim result.hands.raised.is_empty() and result.explained.is_empty()

  Desk {}
}

pub fn Desk.visit_by(self, assistant: Name) -> Visit? {
  claim (result is none) == every _, visit in @visits { visit.assistant != assistant }
  claim if result is some(found) {
    found.assistant == assistant and any _, visit in @visits { visit == found }
  }

  for _, visit in @visits {
    if visit.assistant == assistant { return visit }
  }

  none
}

pub fn Desk.students_in(self, visit: Visit) -> List<Name> {
  claim every student: Name { result.has(student) == (@visits.get(student) == visit) }

  @visits.filter((_, each) => each == visit).keys()
}

// This is the only way to change a Desk.
pub fn Desk.apply(edit self, entry: Entry) {
  claim succeeds == allows(old self, entry.assistant, entry.action)
  claim if fails { identical(self, old self) }

  // **One assistant.** A student stays with their assistant until that very visit is ended.
  claim every student, visit in old @visits {
    @visits.get(student) == visit or (closes(entry.action, visit) and not @visits.has(student))
  }

  // **A hand stays up,** in its place, until it's answered or lowered, and each pass is counted.
  claim every student, hand in old @hands.raised {
    if succeeds and entry.action is :start(students) {
      students.has(student) or has_waited_through(old @hands, @hands, student, students)
    } else {
      entry.action == :lower_hand(student) or @hands.raised.get(student) == hand
    }
  }

  // **Raising a hand puts it up,** with no passes, behind those that are up. Otherwise a hand
  // goes up only as **a visit that's called off gives back the one that it took down.**
  claim every student: Name {
    if (old @hands.raised).has(student) {
      entry.action != :lower_hand(student) or not @hands.raised.has(student)
    } else if succeeds and entry.action == :raise_hand(student) {
      is_new_hand(old @hands, @hands, student, entry.at)
    } else if entry.action is :call_off(visit) and (old @visits).get(student) == visit {
      @hands.raised.get(student) == (old @hands.taken_down).get(student)
    } else {
      not @hands.raised.has(student)
    }
  }

  claim if succeeds and entry.action is :start(students) {
    has_taken_down(old @hands, @hands, students)
  } else {
    @hands.taken_down == old @hands.taken_down
  }

  // Each of the next three keeps a stuck student out of the queue, so only one action may set it.
  claim every student: Name {
    was = (old @visits).get(student)
    @visits.get(student) == match entry.action {
      :start(students) if succeeds and students.has(student) => Visit {
        assistant: entry.assistant,
        since: entry.at,
      }
      :end(visit) | :call_off(visit) if was == visit => none
      else => was
    }
  }

  claim every student: Name {
    is_ended = entry.action is :end(visit) and (old @visits).get(student) == visit
    @last_helped.get(student) == if is_ended { entry.at } else { (old @last_helped).get(student) }
  }

  claim every student: Name {
    @departures.get(student) == match entry.action {
      :mark_left(departure) if succeeds and departure.student == student => departure
      :mark_back(named) | :raise_hand(named) if succeeds and named == student => none
      :start(students) if succeeds and students.has(student) => none
      else => (old @departures).get(student)
    }
  }

  claim every obstacle: Obstacle {
    @explained.get(obstacle)
      == if entry.action == :explain(obstacle) { entry.at } else { (old @explained).get(obstacle) }
  }

  match entry.action {
    :start(students) => @start(Visit { assistant: entry.assistant, since: entry.at }, students)
    :end(visit) => @end(visit, entry.at)
    :call_off(visit) => @hands.restore(@close(visit))
    :raise_hand(student) => {
      @refuse_if_helped(student)
      @hands.raise(student, entry.at)
      @departures.swap_remove(student)
    }
    :lower_hand(student) => @hands.lower(student)
    :explain(obstacle) => @explained[obstacle] = entry.at
    :mark_left(departure) => {
      student = departure.student
      @refuse_if_helped(student)
      if @hands.raised.has(student) { fail Refusal.hand_is_up(student) }
      @departures[student] = departure
    }
    :mark_back(student) => @departures.swap_remove(student)
  }
}

pub spec fn allows(desk: Desk, assistant: Name, action: Action) -> Bool {
  match action {
    :start(students) =>
      students.size > 0 and is_free(desk, assistant, students) and keeps_turns(desk.hands, students)
    :end(visit) | :call_off(visit) => any _, each in desk.visits { each == visit }
    :raise_hand(student) => not desk.visits.has(student)
    :mark_left(departure) =>
      not desk.visits.has(departure.student) and not desk.hands.raised.has(departure.student)
    :lower_hand(_) | :explain(_) | :mark_back(_) => true
  }
}

spec fn closes(action: Action, visit: Visit) -> Bool {
  action == :end(visit) or action == :call_off(visit)
}

spec fn is_free(desk: Desk, assistant: Name, students: [Name]) -> Bool {
  (every _, visit in desk.visits { visit.assistant != assistant })
    and (every student in students { not desk.visits.has(student) })
}

fn Desk.start(edit self, visit: Visit, students: [Name]) {
  claim succeeds
    == (students.size > 0
      and is_free(old self, visit.assistant, students)
      and keeps_turns(old @hands, students))
  claim if fails { identical(self, old self) }
  claim if succeeds {
    every student: Name {
      @visits.get(student) == if students.has(student) { visit } else { (old @visits).get(student) }
    }
  }

  claim if succeeds {
    every student, _ in old @hands.raised {
      students.has(student) or has_waited_through(old @hands, @hands, student, students)
    }
  }

  claim every student, _ in @hands.raised { (old @hands.raised).has(student) }
  claim if succeeds { has_taken_down(old @hands, @hands, students) }
  claim if succeeds {
    every student: Name {
      @departures.get(student)
        == if students.has(student) { none } else { (old @departures).get(student) }
    }
  }

  if @visit_by(visit.assistant) is not none { fail Refusal.already_visiting }
  if students.is_empty() { fail Refusal.nobody_to_visit }
  for student in students { @refuse_if_helped(student) }
  @hands.answer(students) catch due { fail Refusal.hand_is_due(due.student) }
  for student in students { @visits[student] = visit }
  @departures.retain((student, _) => not students.has(student))
}

fn Desk.end(edit self, visit: Visit, now: Moment) {
  claim if fails { identical(self, old self) }
  claim every student, each in old @visits {
    @visits.get(student) == if each == visit { none } else { each }
  }

  claim every student: Name {
    @last_helped.get(student)
      == if (old @visits).get(student) == visit { now } else { (old @last_helped).get(student) }
  }

  students = @close(visit)
  for index, student in students {
    invariant every other: Name {
      @last_helped.get(other)
        == if students[..index].has(other) { now } else { (old @last_helped).get(other) }
    }

    @last_helped[student] = now
  }
}

// Frees the visit's assistant and its students, and returns those.
fn Desk.close(edit self, visit: Visit) -> List<Name> {
  if not @visits.any((_, each) => each == visit) { fail Refusal.visit_is_over }
  students = @students_in(visit)
  @visits.retain((_, each) => each != visit)
  students
}

fn Desk.refuse_if_helped(self, student: Name) {
  if @visits.get(student) is some(visit) { fail Refusal.being_helped(student, visit.assistant) }
}
