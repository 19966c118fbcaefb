import sim
import system { FakeDisk }
import tasks

const path = "lab/visits.jsonl"

fn disk_with_lab() -> FakeDisk {
  var disk = FakeDisk.new()
  disk.files["lab/results.jsonl"] = []
  disk
}

with Fs, Disk, FileInfo, FileControl = disk_with_lab()

fn DeskFile.visit(edit self, assistant: Name, student: Name) {
  @act("lab", assistant, _ => :start([student]))
}

fn read_afresh() -> DeskFile { DeskFile.open("lab") }

test "a board that hasn't refreshed still can't take another's student" {
  var kims = read_afresh(), lees = read_afresh()
  kims.visit("kim", "ann")
  expect lees.visit("lee", "ann") fails Refusal.being_helped("ann", "kim")
  lees.visit("lee", "bo")
  kims.refresh("lab")
  expect kims.desk.visits.keys() == ["ann", "bo"] and kims.desk == lees.desk
  expect read_afresh().desk == kims.desk
}

test "half a line that a crash left is dropped" {
  var file = read_afresh()
  file.visit("kim", "ann")
  Fs.files[path].extend(`{"at":"20`)
  file.visit("lee", "bo")
  expect read_afresh().desk.visits.keys() == ["ann", "bo"]
  expect read_afresh().lines.warning(name) is none
}

test "a line that's damaged or breaks a rule is skipped, with a warning" {
  var file = read_afresh()
  file.visit("kim", "ann")
  Fs.files[path] = concat([Fs.files[path], "oops\n", Fs.files[path].replace("kim", "lee")])
  file.refresh("lab")
  expect file.desk.visits["ann"].assistant == "kim"
  expect file.lines.warning(name)
    == "Skipped 2 lines of visits.jsonl; line 3: kim is already helping ann"
}

test "an action that can't be saved doesn't happen" {
  var file = read_afresh()
  Fs.free_bytes = 0
  expect file.visit("kim", "ann") fails io.Error { reason: :full, .. }
  expect file.desk.visits.is_empty() and read_afresh().desk.visits.is_empty()
}

test "when three boards reach for one student, at most one gets them, whatever fails" {
  assistants: List<Name> = ["kim", "lee", "max"]
  winners = simulate(() => tasks.map(assistants, assistant => {
    var file = DeskFile {}
    file.visit(assistant, "ann") catch _ { return false }
    true
  }))

  Disk.restart(Sim.below(9))

  expect winners.count(has_won => has_won) <= 1
  if winners.find(true) is some(index) {
    expect read_afresh().desk.visits["ann"].assistant == assistants[index]
  }
}
