import sim
import system { FakeDisk }
import tasks

const path = "lab/visits.jsonl"

fn disk_with_lab() -> FakeDisk {
  var disk = FakeDisk.new()
  disk.files["lab/results.jsonl"] = []
  disk
}

with Fs, Disk, FileInfo, FileControl = disk_with_lab()

fn DeskFile.visit(edit self, assistant: Name, student: Name) {
  @act("lab", assistant, _ => :start([student]))
}

fn read_afresh() -> DeskFile { DeskFile.open("lab") }

test "a board that hasn't refreshed still can't take another's student" {
  var kims = read_afresh(), lees = read_afresh()
  kims.visit("kim", "ann")
  expect lees.visit("lee", "ann") fails Refusal.being_helped("ann", "kim")
  lees.visit("lee", "bo")
  kims.refresh("lab")
  expect kims.desk.visits.keys() == ["ann", "bo"] and kims.desk == lees.desk
  expect read_afresh().desk == kims.desk
}

test "half a line that a crash left is dropped" {
  var file = read_afresh()
  file.visit("kim", "ann")
  Fs.files[path].extend(`{"at":"20`)
  file.visit("lee", "bo")
  expect read_afresh().desk.visits.keys() == ["ann", "bo"]
  expect read_afresh().lines.warning(name) is none and file.lines.loose_end_warning(name) is none
}

test "a line that's damaged or breaks a rule is skipped, with a warning" {
  var file = read_afresh()
  file.visit("kim", "ann")
  Fs.files[path] = concat([Fs.files[path], "oops\n", Fs.files[path].replace("kim", "lee")])
  file.refresh("lab")
  expect file.desk.visits["ann"].assistant == "kim"
  expect file.lines.warning(name)
    == "Skipped 2 lines of visits.jsonl; line 3: kim is already helping ann"
}

test "an action that can't be saved doesn't happen" {
  var file = read_afresh()
  Fs.free_bytes = 0
  expect file.visit("kim", "ann") fails io.Error { reason: :full, .. }
  expect file.desk.visits.is_empty() and read_afresh().desk.visits.is_empty()
}

test "when three boards reach for one student, at most one gets them, whatever fails" {
  assistants: List<Name> = ["kim", "lee", "max"]
  winners = simulate(() => tasks.map(assistants, assistant => {
    var file = DeskFile {}
    file.visit(assistant, "ann") catch _ { return false }
    true
  }))

  Disk.restart(Sim.below(9))

  expect winners.count(has_won => has_won) <= 1
  if winners.find(true) is some(index) {
    expect read_afresh().desk.visits["ann"].assistant == assistants[index]
  }
}

test "with a sound disk, exactly one of them gets the student, and the others are told who" {
  assistants: List<Name> = ["kim", "lee", "max"]
  helpers = simulate(only: [], () => tasks.map(assistants, assistant => {
    var file = DeskFile {}
    file.visit(assistant, "ann") catch Refusal.being_helped(_, helper) { return helper }
    assistant
  }))

  expect helpers.all(helper => helper == read_afresh().desk.visits["ann"].assistant)
}

test "whichever call of the disk fails, every board sees the action just if it succeeded" {
  var kims = read_afresh(), lees = read_afresh()
  lees.visit("lee", "bo")
  calls_that_work = each(0..=20)
  Fs.failing_calls = [calls_that_work]
  var has_succeeded = true
  kims.visit("kim", "ann") catch io.Error { .. } { has_succeeded = false }
  expect kims.desk.visits.has("ann") == has_succeeded
  expect has_succeeded or calls_that_work < 20  // Otherwise some later call is never tried.

  Fs.failing_calls = []
  kims.refresh("lab")
  lees.refresh("lab")
  expect kims.desk.visits.has("ann") == has_succeeded and lees.desk == kims.desk
  Disk.restart(each(0..3))
  expect read_afresh().desk == kims.desk
}

type Assistant = kim | lee | max
type Student = ann | bo

type Event =
  | act(Assistant, Action)
  | visit(Assistant, Student)
  | finish(Assistant)
  | refresh(Assistant)
  | tear_a_line

test "boards that take turns keep the same desk as one with no file" (events: List<Event>) {
  sim.set_max_delay(0ms)  // The model has to get the same time as the board.
  var boards = Assistant.all.map(_ => read_afresh()), model = Desk.new()
  for event in events.first_items(12) {
    _ = tasks.sleep(1001us)
    (assistant, action) = match event {
      :act(assistant, action) => (assistant, action)
      :visit(assistant, student) => (assistant, Action.start([student.name]))
      :finish(assistant) => (assistant, Action.end(model.visit_by(assistant.name) else continue))
      :refresh(assistant) => {
        boards[Int(assistant)].refresh("lab")
        expect boards[Int(assistant)].desk == model
        continue
      }
      :tear_a_line => {
        Fs.files[path].extend(`{"at":"20`)
        continue
      }
    }

    var refusal: Refusal? = none, expected: Refusal? = none
    boards[Int(assistant)].act("lab", assistant.name, _ => action) catch Refusal(e) { refusal = e }
    model.apply(Entry { at: Clock.now(), assistant: assistant.name, action }) catch e {
      expected = e
    }

    expect refusal == expected and boards[Int(assistant)].desk == model
  }

  expect read_afresh().desk == model and read_afresh().lines.warning(name) is none
}

// These lines are as the built program writes them.
const real_log: List<Text> = [
  `{"at":"2027-01-09T10:00:01.319467Z","assistant":"kim","action":{"raise_hand":"ann"}}`,
  `{"at":"2027-01-09T10:00:02.334904Z","assistant":"kim","action":{"raise_hand":"bo"}}`,
  `{"at":"2027-01-09T10:00:03.344724Z","assistant":"lee","action":{"lower_hand":"bo"}}`,
  `{"at":"2027-01-09T10:00:04.495731Z","assistant":"lee","action":{"start":["bo","cy"]}}`,
  `{"at":"2027-01-09T10:00:05.589418Z","assistant":"lee","action":{"end":{"assistant":"lee","since":"2027-01-09T10:00:04.495731Z"}}}`,
  `{"at":"2027-01-09T10:00:06.363414Z","assistant":"kim","action":{"explain":{"cannot_pass":"pop"}}}`,
  `{"at":"2027-01-09T10:00:07.405499Z","assistant":"kim","action":{"mark_left":{"student":"di","last_seen":"2027-01-09T09:30:29.303961Z"}}}`,
  `{"at":"2027-01-09T10:00:08.608636Z","assistant":"kim","action":{"mark_left":{"student":"ed","last_seen":"2027-01-09T09:31:29.303961Z"}}}`,
  `{"at":"2027-01-09T10:00:09.067459Z","assistant":"lee","action":{"mark_back":"di"}}`,
  `{"at":"2027-01-09T10:00:10.218305Z","assistant":"kim","action":{"start":["ann"]}}`,
  `{"at":"2027-01-09T10:00:11.730114Z","assistant":"lee","action":{"call_off":{"assistant":"kim","since":"2027-01-09T10:00:10.218305Z"}}}`,
]

test "a real log with every kind of action is read" {
  Fs.files[path] = concat([real_log.join("\n"), "\n"])
  file = read_afresh()
  expect file.lines.warning(name) is none and file.desk.visits.is_empty()
  expect file.desk.hands.raised.map((student, hand) => (student, hand.passes)) == [("ann", 1)]
  expect file.desk.last_helped.keys() == ["bo", "cy"] and file.desk.departures.keys() == ["ed"]
  expect file.desk.explained.keys() == [:cannot_pass("pop")]
}

test "a visit that another assistant ended in an older log still counts as help" {
  Fs.files[path] =
    concat([real_log[0] + "\n", real_log[9] + "\n", real_log[10].replace("call_off", "end") + "\n"])
  desk = read_afresh().desk
  expect desk.last_helped.keys() == ["ann"] and desk.hands.raised.is_empty()
}
