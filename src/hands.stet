// The raised hands, and how often each has been passed over.
import ./report { Name }

pub const max_passes = 2

// `turn` is lower for a hand that was raised earlier. The boards' clocks needn't agree on that.
pub data Hand { turn: Size, raised_at: Moment, passes: Size = 0 }

pub fn Hand.is_due(self) -> Bool { @passes >= max_passes }

pub type Hands {
  pub readonly raised: Map<Name, Hand> = Map(),
  // The hand that each student's latest visit took down, if it took one, in case it's called off.
  pub readonly taken_down: Map<Name, Hand> = Map(),
  next_turn: Size = 0,
}
  // **No hand is passed over more than twice.**
  claim every _, hand in @raised { hand.passes <= 2 }
  claim every _, hand in @raised { hand.turn < @next_turn }
  claim every _, hand in @taken_down { hand.passes <= 2 and hand.turn < @next_turn }

pub data HandIsDue { student: Name }

pub fn Hands.new() -> Hands { Hands {} }

pub spec fn is_new_hand(before: Hands, after: Hands, student: Name, now: Moment) -> Bool {
  after.raised.get(student) is some(hand)
    and hand.passes == 0
    and hand.raised_at == now
    and every _, earlier in before.raised { earlier.turn < hand.turn }
}

pub fn Hands.raise(edit self, student: Name, now: Moment) {
  claim every other: Name {
    @raised.has(other) == (other == student or (old @raised).has(other))
  }

  // Raising a hand again changes nothing, and a new hand goes behind all the others.
  claim every other, hand in old @raised {
    @raised.get(other) == hand and ((old @raised).has(student) or hand.turn < @raised[student].turn)
  }

  claim (old @raised).has(student) or is_new_hand(old self, self, student, now)

  if @raised.has(student) { return }
  @raised[student] = Hand { turn: @next_turn, raised_at: now }
  @next_turn += 1
}

pub fn Hands.lower(edit self, student: Name) {
  claim every other: Name {
    @raised.get(other) == if other == student { none } else { (old @raised).get(other) }
  }

  @raised.swap_remove(student)
}

// Puts back the hands that a visit to these students took down.
pub fn Hands.restore(edit self, students: [Name]) {
  claim every student: Name {
    @raised.get(student)
      == if students.has(student) and @taken_down.has(student) {
        @taken_down.get(student)
      } else {
        (old @raised).get(student)
      }
  }

  for student in students {
    if @taken_down.get(student) is some(hand) { @raised[student] = hand }
  }
}

// A visit passes over a hand unless it answers that hand or an earlier one.
spec fn passes_over(hands: Hands, students: [Name], hand: Hand) -> Bool {
  every student in students {
    not hands.raised.has(student) or hands.raised[student].turn > hand.turn
  }
}

pub spec fn keeps_turns(hands: Hands, students: [Name]) -> Bool {
  every _, hand in hands.raised { hand.passes < 2 or not passes_over(hands, students, hand) }
}

// The student's hand is still up in its place after a visit to others, and any pass was counted.
pub spec fn has_waited_through(before: Hands, after: Hands, student: Name, others: [Name]) -> Bool {
  before.raised.get(student) is some(was)
    and after.raised.get(student) is some(hand)
    and hand.turn == was.turn
    and hand.raised_at == was.raised_at
    and hand.passes == was.passes + if passes_over(before, others, was) { 1 } else { 0 }
}

// These students' hands are kept just as they were, and nothing is left from their earlier visits.
pub spec fn has_taken_down(before: Hands, after: Hands, students: [Name]) -> Bool {
  every student: Name {
    after.taken_down.get(student)
      == if students.has(student) {
        before.raised.get(student)
      } else {
        before.taken_down.get(student)
      }
  }
}

// Accounts for a visit to these students, unless it would pass over a hand once too often.
pub fn Hands.answer(edit self, students: [Name]) {
  claim succeeds == keeps_turns(old self, students)
  claim if fails { identical(self, old self) }
  claim every student, _ in @raised { (old @raised).has(student) }

  claim if succeeds {
    every student, _ in old @raised {
      if students.has(student) {
        not @raised.has(student)
      } else {
        has_waited_through(old self, self, student, students)
      }
    }
  }

  claim if succeeds { has_taken_down(old self, self, students) }

  first_answered = @first_turn_among(students)
  var waiting = Map<Name, Hand>()
  for student, hand in @raised {
    invariant every other: Name {
      if @raised.get(other) is some(was) and not _rest.has(other) and not students.has(other) {
        waiting.get(other) is some(kept)
          and kept.turn == was.turn
          and kept.raised_at == was.raised_at
          and kept.passes == was.passes + if was.turn < first_answered { 1 } else { 0 }
          and (was.passes < 2 or was.turn >= first_answered)
      } else {
        not waiting.has(other)
      }
    }

    if students.has(student) { continue }
    is_passed_over = hand.turn < first_answered
    if is_passed_over and hand.is_due() { fail HandIsDue { student } }
    waiting[student] = if is_passed_over { Hand { ..hand, passes: hand.passes + 1 } } else { hand }
  }

  @remember(students)
  @raised = waiting
}

fn Hands.remember(edit self, students: [Name]) {
  claim has_taken_down(old self, self, students)

  for index, student in students {
    invariant has_taken_down(old self, self, students[..index])

    if @raised.get(student) is some(hand) {
      @taken_down[student] = hand
    } else {
      @taken_down.swap_remove(student)
    }
  }
}

// If none of them has a hand up, it's a turn that comes after everyone's.
fn Hands.first_turn_among(self, students: [Name]) -> Size {
  claim every _, hand in @raised { (hand.turn < result) == passes_over(self, students, hand) }

  var first = @next_turn
  for student in students {
    if @raised.get(student) is some(hand) { first = min(first, hand.turn) }
  }

  first
}
