# Who is stuck in lab
In a crowded programming lab, the students who most need help often don't ask. This is a board for their
teaching assistants, which runs in a terminal. It follows the results that students submit to the course's
practice checker, and tells steady progress from going in circles. It then says whom to visit next, who
could be helped together, and when to explain something to the whole room.

## Try it
Build the program, and open it on a made-up class:

    stet build
    tmp/main tmp/demo --as kim --sample

On a terminal of 80 by 24, the screen then says:

```text
kim's board                    24 students · 11 stuck · 0 hands · 0 being helped
 Explain to the room: empty_list fails for 6 students               e explained
╭ Visit next ──────────────────────────────────────────────────────────────────╮
│ Uma (D3)                                                                     │
│ Nothing new from 10 tries in 29 min. Obstacle: code doesn't build.           │
╰──────────────────────────────────────────────────────────────────────────────╯
Student       Seat Hand Status      Tests Recent     Obstacle
Uma           D3        stalled     2/8   !!!!!!!!!! code doesn't build        ┃
Chen          A3        circling    2/8   +xxxxxxxxx length keeps breaking     ┃
Lena          B6        stalled     4/8   ++........ empty_list fails          ┃
Dalia         A4        stalled     4/8   +++....... empty_list fails          ┃
Quinn         C5        silent      3/8   +++        reverse fails
Wen           D5        stalled     4/8   +.+....... empty_list fails
Nia           C2        circling    2/8   ..++.+xxxx length keeps breaking
Farah         A6        silent      3/8   .+++       reverse fails
Sven          D1        stalled     4/8   ++.+...... empty_list fails
Omar          C3        stalled     4/8   .+..++.... empty_list fails
╭ Help together ───────────────────────────────────────────────────────────────╮
│ length keeps breaking (2): Chen, Nia                                         │
│ empty_list fails (6): Lena, Dalia, Wen, Sven, Omar, Amara                    │
│ reverse fails (2): Quinn, Farah                                              │
╰──────────────────────────────────────────────────────────────────────────────╯
Holding back 150 reports dated in the future
up select  down select  n visit next  / find  q quit  o overview
```

The table begins with the queue of students who are waiting for a visit. Recent has a mark for each
submission: `+` is a first pass, `x` broke a test, `o` regained one, `!` didn't build, and `.` changed nothing.

The warning about holding reports back is expected. The sample writes a whole lab's results at once, as if
the lab began 35 minutes ago, and the board counts each of the later ones when its time comes.

1. Press `n` to visit Uma. Her row moves below the queue, and the table scrolls to follow it.
2. Press `d` when you're done with her. Visit next now shows Chen.
3. Press Home to return to the top of the queue, and `i` to see Chen's history. Escape closes it.
4. Press `q` to quit.

To be a second assistant, run `tmp/main tmp/demo --as lee` in another terminal. To start the sample again,
remove tmp/demo.

## Reading the board
Progress is passing a test for the first time. A student's status is the first of these that fits.

| Status | Meaning |
|-|-|
| finished | Their code builds, and passes every required test. With no plan, that's every test that anyone has run. |
| silent | They've submitted nothing for 15 minutes. |
| circling | They've broken the same test twice since their last progress or circle, and something still fails. |
| stalled | They've made no progress for 15 minutes, or for 10 minutes and 3 submissions. |
| steady | None of those fits. |

Silent, circling and stalled students are stuck. They join the queue, as does anyone whose hand is up. It
goes by need, which is the time without progress or help, plus a head start for a hand, a circle or a stall.
But a hand that has been passed over twice is marked DUE, and no board will pass it over again.

| Key | What it does |
|-|-|
| n, d | `n` visits the next student, and selects them. `d` finishes your visit. |
| Up, Down, Home, End | These select a student, as a click does. |
| / | It finds a name or a seat, and Tab then adds a new name with a hand up. |
| Enter, g | Enter visits the selected student, and `g` everyone who's waiting with their obstacle. |
| h, l | `h` raises their hand, and `l` lowers it. |
| i | It shows their history, and how many of each exercise's tests they're passing. |
| x | It marks them as having left, or as back. |
| r | It calls off their visit, as when its assistant never came. That isn't help, and any hand goes back up. |
| e | It says that you've explained the obstacle in the banner to the room. |
| o | For each exercise, it shows how many have passed it, are on it, and are stuck on it. |
| q | It quits. Your visit goes on, and is there when you come back. |

A new board has nobody selected, so the keys for a student do nothing until you choose one.

## Using it in a real lab
Make a new folder for each session, and have each assistant open it under a name that no other is using:

    tmp/main FOLDER --as kim

The boards share their hands and visits through visits.jsonl in that folder, so every assistant has to be
able to write it. With separate accounts, use a folder of a common group, and `umask 002`. Everyone should
run the same version, since an older one skips the actions that it doesn't know.

**The checker** has to add a line to results.jsonl in that folder whenever a student signs in or submits:

    {"at":"2027-01-08T10:00:00Z","student":"Ann","seat":"B4","kind":"arrived"}
    {"at":"2027-01-08T10:04:30Z","student":"Ann","kind":"no_build"}
    {"at":"2027-01-08T10:06:10Z","student":"Ann","passed":["push"],"failed":["pop","merge"]}

End each line with a newline. Seats and arrivals are optional, but it takes an arrival or a class list to
notice someone who never submits. With no plan, name all of the lab's tests in each result, always in the
same order.

**A plan** is optional, and tells the board which tests are required and who should be there. Put it in the
folder as plan.json, which you can add, edit or remove during the lab:

    {"exercises": [{"name": "stack", "tests": ["push", "pop"]},
                   {"name": "queue", "tests": ["enq", "deq"]},
                   {"name": "bonus", "tests": ["big"], "optional": true}],
     "starts": "2027-01-08T10:00:00Z",
     "students": [{"name": "Ann", "seat": "B4"}, {"name": "Bob"}]}

Only "exercises" is needed, but "students" needs "starts". List the exercises and tests in the order that
students should take them, and spell every name as the checker does. A result may then name any tests, in
any order. A listed student who has no results 15 minutes after the start is offered last, and `x` marks one
who isn't coming. A plan with a mistake is ignored, with a warning that says why.

**A zone** keeps you to one part of a large room. With `--zone A,B`, Visit next and `n` prefer the students
whose seats begin with A or B, ignoring case, so a zone of A1 takes in A10 too. If none of them is waiting,
or a DUE hand has to come first, you're sent "outside your zone". The rest of the screen still covers the
whole room.

NOTES.md has the finer rules.

## Limits
- Two students with one name are one student, and a name that's spelled two ways is two students.
- `--sample` fills a real lab's folder if that has no results.jsonl yet, even if it has a plan.
- Removing visits.jsonl loses every hand and visit, with no warning.
- A visit never runs out. Its students aren't offered again until somebody presses `d` or `r`.
- Passing a test whose name changes on each run is always progress, so it can hide a stuck student.
- A misspelled field in a result, such as "faild", is ignored with no warning.
- The board believes the checker's dates, so keep its clock right. A report that's dated too early can make
  a student look stuck, and one that's dated too late can hide that they are.
- A plan's start that's set too late delays noticing those who've only signed in.

## What's proved
The proofs are about what one board makes of the reports, plan and actions that it has read. They don't rule
out a crash.

- A first pass always counts as progress, and nothing else does. A student's status is the one in the table
  above. Their obstacle is a test that keeps breaking, or else the build, or else their next test.
- Two boards with the same reports and the same time have the same results, whenever each was opened. Moving
  a line changes none of a student's results, unless two different reports of theirs have one date.
- With a plan, nothing that another student submits changes a student's status, obstacle or count of tests.
  Everyone on the class list has exactly one row, and one who has only signed in isn't stuck until 15
  minutes after the start.
- A report with no seat, or a blank one, never moves its student.
- A student stays with one assistant until that visit is finished or called off, and isn't offered meanwhile.
- A hand stays up until its student is visited or it's lowered, and is passed over at most twice. Calling a
  visit off gives back the hands that it took down, and doesn't count as help.
- The queue has everyone whose hand is up. It also has everyone who's stuck or is 15 minutes late, unless
  they're being helped, have just been helped or have left. It has nobody else, and nobody twice.
- DUE hands come first in the queue, and those with no results and no hand come last. The rest go by need,
  and a stuck student's need is at least their time without progress or help.
- Whenever somebody is waiting, `n` chooses one of them, and the rules allow that visit to an assistant who's
  free. It prefers the zone, but never passes over a DUE hand.
- Each obstacle that two or more waiting students share has one group, with all of them and nobody
  else. An explanation to the room is advised just when NOTES.md's rule for it is met.
- An action is saved only if these rules allow it, is on the disk before it's called done, and reads back as
  the same action.

## What's only tested
- Reading the files is only tested, as is the last step that adds a report to its student's results.
- So is how the boards take turns, so the rules for visits and hands hold across boards only while that works
  and visits.jsonl is intact. It hasn't been tried on a network file system.
- Nothing proves that a need isn't too high, so the exact order of the queue is only tested. With no plan, so
  is the order of a student's failing tests after the latest run's first.
- The screen, the keys and the selection are only tested. That includes which student a key acts on, which
  seats are in a zone, which students are considered for the groups and the banner, and the overview's counts.

Run the proofs with `stet prove --thorough`, and the tests with `stet test --thorough --scripts`. A module's
tests are beside it, src/end_to_end has those of the whole program by subject, and src/testing has their
helpers. test/boards.py runs six built boards on 50,000 results from 1,000 students.
