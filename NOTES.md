# Notes

## Open questions
None.

## Rules that must always hold
1. When I pass a test for the first time, that counts as progress, whatever else I broke. Getting back
   a test that I've passed before doesn't.
2. While an assistant is helping me, no other assistant is offered me, or can take me.
3. My hand comes down only when a visit to me starts or somebody lowers it on purpose. If that visit
   is called off, I get it back, and I'm still passed over at most twice in all.
4. If I'm stuck, the board says so, even if I never ask and never submit again. If I've only signed in,
   I'm stuck from 15 minutes after the later of my first sign-in and the plan's start, and not before.
5. Boards that have read the same files at the same time agree, whenever each was opened. A zone changes
   only its own board's Visit next, and so changes nobody's status and no other board's choice.
6. Where a line stands in the file doesn't change my status, unless it has the same date as another of
   mine.
7. With a plan, nothing that another student submits changes my status, my count of tests or my obstacle.
8. If I'm on the class list, I'm on the board, exactly once.
9. While a plan can't be used, the rows, the queue, the groups and the banner are as with no plan.
10. If anyone in the room is waiting and I'm free, `n` starts a visit, whatever my zone.
11. A key for the selected student acts only on the one whom I last chose, or took by `n`, whatever the
    clock, the checker or another board has done since.
12. A report that gives no seat, or a blank one, never changes where I sit or which zones I'm in.

## Other rules

### Results
- Names of students, assistants and tests are compared exactly, and only the search and zones ignore case.
  Names are ordered by code point, so Z is before a, and t10 before t2.
- A student's reports count in the order of their dates, each at its own time, and equal dates go in the
  order of the file. One that's dated in the future is held back until then, with a warning, while their
  others count. If the board's clock is set back, those that are then in the future are held back again.
- An arrival isn't a submission, so it ends no silence.
- A test that a submission doesn't name keeps its last result. A failed build breaks no test.
- A test that's broken by the submission that made progress counts toward the next circle.
- Once a test has been broken twice, two runs in a row that leave passing every test that the student has
  ever passed end the circle, and their breaks count from none again. That isn't progress. A failed build
  isn't a run, and doesn't interrupt the two.
- With a plan, the Tests column counts only the tests of the exercises that aren't optional, but progress,
  breaks and circles go by every test. A warning counts the tests that the plan doesn't list.
- A student who signed in before the plan's start begins at the start, or at their first submission if that's
  earlier. Their silence and their time without progress count from no earlier than that.
- A seat is the checker's latest, or else the class list's. One that's empty or only spaces, of any kind,
  is as if it were left out.

### Obstacles and the room
- A student's obstacle is a test that keeps breaking, or else a failed build, or else their next
  test. Of several that keep breaking, it's the first by name.
- With no plan, the next test is the first that's still failing, taking the latest run first.
- With a plan, the next test is the first listed test that the latest run failed, or else the first
  required one that isn't passing. "First" is in the plan's order: the required tests as written, and then
  the optional ones. A failed build or an arrival isn't a run. The obstacle is "enq not tried" if they've
  never run that test, which is a different one from "enq fails". A student who has finished can still have one.
- The room is owed an explanation when at least 4 students, and a quarter of those who haven't
  finished or left, are stuck or have a hand up with one obstacle, and the most common such obstacle goes
  first. Once it's explained, it isn't brought up for 10 minutes. An explanation isn't a visit, so it changes
  no hand and no queue. A student with no results counts toward the quarter only while their hand is up or
  they're being helped.
- In the overview, a student is on the exercise that has their next test, even if they've finished. It leaves
  out anyone who has left, and counts a student as stuck just when the heading does, so during a visit too.

### The queue
- A student's need is their time without progress or a visit, plus 10 minutes for circling and 5 for a
  stall, which they lose if they then fall silent. A hand counts as at least 20 minutes, plus the time that
  it has been up. Ties go by name. A visit or a hand that's dated in the future, by another board's clock,
  takes nothing off a need.
- Hands that are DUE come first, in the order that they were raised.
- After a visit, a student isn't offered for 5 minutes, unless their hand goes up.
- A listed student with no counted report shows "no results". They aren't stuck, and have no next test or
  obstacle. Such students are offered by name, and stay last even once they've had a visit. A hand gives them
  its usual place.

### Zones
- A student with no seat is in every zone. Zones may overlap, and needn't cover the room.
- Those with no results and no hand come after everyone else, wherever they sit. Among them too, the zone
  goes first.
- A zone that gives way to a DUE hand chooses only among the visits to that hand or to an earlier one. If
  none of those is in the zone, Visit next is the first in the queue.
- A visit in a zone counts as a pass, like any other. Enter and `g` ignore the zone.
- A zone ignores spaces around its items and around a seat, as the search does. Accents count. An empty item
  is a wrong command line.
- The heading shows the zone, which lasts until its board quits and isn't saved.

### Visits, hands and leaving
- An assistant makes one visit at a time. Two boards that share a name are one assistant, though each has
  its own zone and selection.
- `n` takes whoever is next when it's pressed, who may not be the one that the screen last showed.
- Only assistants record hands, and a hand can't go up during its student's visit. Raising one that's up
  changes nothing.
- Every visit that starts while a hand is up passes it over, unless the visit includes its student or one
  whose hand went up earlier.
- After `r`, even of one's own visit, its students' wait and rest are as if it had never started. A hand
  that it took down has the time, place and passes that it had then, so visits that began meanwhile cost
  it nothing. The passes that it cost other hands stand. An `r` that an older version wrote counts as help.
- A student who was marked as having left is back once any report of theirs counts that the marking
  board hadn't counted, whatever its date. A line that's edited or repeated is a new report, and one
  that's only moved or removed isn't. Reports are told apart by a 64-bit checksum, which two could share by
  rare chance. A mark that an older version wrote stands until a report that's dated after their last.
- They're also back at a raised hand or a visit, even one that's called off. Nobody can be marked as
  having left while their hand is up or they're being helped.

### The screen
- While nobody is selected, Up, Down, Home, Page Up or the wheel selects the top row, and Page Down the last
  on the screen. The selection stays with its student as the rows move. It ends if their row goes, and
  doesn't come back with that row.
- A search for a seat that several students have used finds the one who was seen last, and one who has
  left only if they all have. A listed seat counts as used, and a student with no results comes after
  those who've been seen.
- The table shows a seat of up to 10 characters whole, at 80 columns too, and may cut a longer one.

### Files
- The board rereads its files twice a second. It skips a line that it can't use, with a warning.
- A last line with no newline counts only if it's a whole report. Otherwise there's a warning, until
  the checker ends it or, in visits.jsonl, the next action removes it.
- While results.jsonl can't be read, a board keeps what it last read, with a warning. If it or visits.jsonl
  is emptied, the boards forget what was in it.
- While visits.jsonl can't be read, the board names nobody to visit next, and no groups. An action
  that can't be saved doesn't happen.
- Neither results.jsonl nor plan.json can be a link to a file outside the folder.
- A plan is ignored whole if it can't be read, isn't of README.md's form, or has an unknown field, a blank
  name, an exercise with no tests, no required exercise, or the same exercise, test or student twice. The board
  doesn't then keep the one before. A plan that's missing has no warning.
- Hands, visits and "left" marks outlast any change to the plan.
- In a plan, a null "starts", "students" or "seat" is as if it were left out. Even an empty "students"
  needs "starts". Students may share a seat.
- `--sample` writes a plan only along with its results, and never replaces either.
- The exit code is 0 after `q`, 130 after Ctrl-C, 2 for a wrong command line, and 1 if the folder or
  the terminal can't be used. At SIGTERM, a board puts the terminal back and ends by that signal.
