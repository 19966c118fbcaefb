# Who is stuck in lab
A teaching assistant's board, for the terminal. It follows the results of a course's practice checker,
tells steady progress from going in circles, and says whom to visit next, who could be helped
together, and when to explain something to the whole room.

Build it with `stet build`, and try it on a made-up class, which comes with a plan:

    tmp/main tmp/demo --as kim --sample

Run `tmp/main tmp/demo --as lee` in another terminal to be a second assistant.

## In a real lab
Make a new folder for each session, and have each assistant open it. **Choose a name that no other
assistant is using.** Two boards may share one, so that you can have two terminals, but then both show
its visit as their own.

The boards keep their visits in that folder, in visits.jsonl, and take turns by locking it. So every
assistant has to be able to write that file. With separate accounts, use a folder of a common group, and
`umask 002`. Everyone should run the same version, since an older one skips the actions that it doesn't
know.

The checker adds a line to results.jsonl in that folder whenever a student signs in or submits:

    {"at":"2027-01-08T10:00:00Z","student":"Ann","seat":"B4","kind":"arrived"}
    {"at":"2027-01-08T10:04:30Z","student":"Ann","kind":"no_build"}
    {"at":"2027-01-08T10:06:10Z","student":"Ann","passed":["push"],"failed":["pop","merge"]}

Seats and arrivals are optional, but it takes an arrival to notice someone who never submits. A seat
that's empty or only spaces, here or on the class list, is as if it were left out. End each line with a
newline. With no plan, name all of the lab's tests in each result, always in the same order.
Neither results.jsonl nor plan.json can be a link to a file outside the folder.

The board believes the checker's dates. A student's reports count in the order of their dates, each at
its own time, and equal dates go in the order of the file. So keep the checker's clock right:
- A report that's dated too early counts before results that it really followed. Its student can look
  stuck when they aren't, or be shown as failing a test that they've since passed.
- One that's dated too late is held back, with a warning, while that date is in the future. Then it
  counts as new. If it's a submission, it replaces the results that really followed it and ends a
  silence, and a first pass can make a stuck student "steady" for 15 minutes. An arrival does neither.

## The lab's plan
With no plan, the board takes the lab to be every test that anyone has run, and knows only the students
whom the checker has seen. To tell it more, put a plan.json in the folder:

    {"exercises": [{"name": "stack", "tests": ["push", "pop"]},
                   {"name": "queue", "tests": ["enq", "deq"]},
                   {"name": "bonus", "tests": ["big"], "optional": true}],
     "starts": "2027-01-08T10:00:00Z",
     "students": [{"name": "Ann", "seat": "B4"}, {"name": "Bob"}]}

Only "exercises" is needed, but "students" needs "starts". Spell tests and students just as the checker
does. A result may then name any tests, in any order.

- The required tests are those of the exercises that aren't optional. The Tests column counts only those.
  Progress, breaks and circles go by every test. A warning counts the tests that the plan doesn't list.
- Write the exercises and their tests in the order that students should take them. A student's obstacle is
  then such as "enq fails", or "enq not tried" if they've never run their next test.
- Everyone on the class list has a row, with "no results" until the checker reports on them. If it still
  hasn't 15 minutes after the start, they're offered for a visit, last. `x` marks one who isn't coming.
  A listed seat is used until the checker gives one.
- A student who signed in before the start begins at the start, or at their first submission if that's earlier.
  Until then they're "steady", and their silence and their time without progress count from no earlier than
  that. **So a start that's set too late delays noticing those who've only signed in.**

You can add, edit or remove the plan during the lab, and open boards follow within a second. It's ignored
whole, with a warning that says why, if it can't be read, isn't of this form, or has an unknown field, a
blank name, an exercise with no tests, no required exercise, or the same exercise, test or student twice.

## Keeping to one part of the room
In a large lab, each assistant can take a few rows:

    tmp/main LAB --as kim --zone A,B

A student is in your zone if their seat, from the checker or else the class list, begins with one of the
items, ignoring case. **So A1 takes in A10 too.** A student with no seat is in every zone. Spaces around an
item are dropped, and an empty item is a wrong command line.

Visit next shows, and `n` takes, the first in the queue who's in your zone. If none of them is waiting, it's
the first in the queue, with the words "outside your zone". Two things come before your zone:
- Those with no results and no hand still come after everyone else, wherever they sit. Among them too,
  your zone goes first.
- A hand that's DUE can't be passed over again, so it calls you out of your zone, unless a hand in your
  zone was raised before it. Visits in your zone count as passes, like any others.

The heading shows the zone, which lasts until you quit and isn't saved. Zones may overlap, and needn't
cover the room. The table, the counts, the groups, the banner, the overview, Enter and `g` still cover the
whole room, so the table's top row may not be the student in Visit next.

## What it shows
Progress is passing a test for the first time. A student's status is the first of these that fits.

| Status | Meaning |
|-|-|
| finished | Their code builds, and passes every required test. With no plan, that's every test that anyone in the lab has run |
| silent | No submission for 15 minutes |
| circling | They've broken the same test twice since their last progress or circle, and something still fails |
| stalled | No progress for 15 minutes, or for 10 minutes and 3 submissions |
| steady | None of those |

Once a test has been broken twice, two runs in a row that leave passing every test that the student has
ever passed end the circle, and their breaks count from none again. That isn't progress. A failed
build isn't a run, and doesn't interrupt the two.

Silent, circling and stalled students are stuck. They're offered for a visit, as is anyone whose hand
is up. The longest without progress or help goes first, with a head start for a hand, a circle or a
stall. But a hand that has been passed over twice is marked DUE, and no board will start a visit that
passes it over again.

| Key | What it does |
|-|-|
| n, d | Visit the next student, and select them. Finish your visit |
| Up, Down, Home, End, / | Select a student, as a click does. / finds a name or a seat, and can add a student who has a hand up |
| Enter, g | Visit the selected student, or everyone who's waiting with their obstacle |
| h, l | Raise their hand, which changes nothing if it's up. Lower it |
| i | Show their history, how many of each exercise's tests they're passing, and what the marks under Recent mean |
| x | Mark them as having left, or as back |
| r | Call off their visit, as when its assistant never came. It isn't help, and any hand goes back up |
| e | Say that you've explained the obstacle in the banner to the room |
| o | For each exercise, show how many have passed it, how many have their next test in it, and how many of those are stuck. Up and Down scroll, and Escape closes it |
| q | Quit. Your visit goes on, and is there when you come back |

A new board has nobody selected, and Enter, `g`, `h`, `l`, `i`, `x` and `r` do nothing until somebody is. Up, Down
or Home then selects the top row. The selection stays with its student as the rows move, until you choose
another, or `n` takes one. If their row goes, nobody is selected.

## What's proved
The proofs are about what one board makes of the reports, plan and actions that it has read. Reading the files,
the screen, the keys and the locking between boards are only tested. So the rules for visits and hands hold
across boards only while the lock works and visits.jsonl is intact. The proofs don't rule out a crash, such as
running out of memory.

**Results**
- Each report whose time has come is taken once, for its own student and no other, in the order of the dates
  and then of the file. The last step, which adds it to that student's results, is only tested.
- Two boards with the same reports and the same time have the same results, whenever each was opened. Moving a
  line changes none of a student's results, unless two different reports of theirs have one date.
- A first pass always counts as progress. Nothing else does, so regaining a test doesn't.
- A test keeps its result until it's run again. Every break is counted, and only progress or the end of a
  circle clears the counts.
- A student's status is the one that the table above gives, going by the reports' dates. So after 15 minutes
  without progress they're stuck, unless they've finished. They aren't stuck if their latest submission was
  progress and came within that time.
- Their silence and their time without progress count from no earlier than the plan's start, or their first
  submission if that's earlier, and are shortened by nothing else. With a plan, one who has only signed in is
  "steady" until 15 minutes after the later of their first sign-in and the start, and then "silent".
- A report with a seat moves its student to it, and one with none, or a blank one, leaves their seat as it was.
- With no plan, a student has an obstacle just when a test is failing or their code doesn't build. It's a test
  that keeps breaking (the first by name), or else the build, or else the first failing test.

**The plan**
- A plan of the right form is refused just when it has an exercise with no tests, no required exercise, a class
  list with no start, or a name that's listed twice. Otherwise the board has its required tests, their order
  and the names on its class list as they were written.
- With a plan, nothing that another student submits changes a student's status, obstacle or count of tests.
  That count is of the required tests that they're passing.
- Their obstacle is a test that keeps breaking, or else the build, or else their next test, as NOTES.md
  defines it. It "fails" only if it's failing, and is "not tried" only if they've never run it. Everyone
  with results who hasn't finished has an obstacle.
- Everyone on the class list has exactly one row.

**Visits and hands**
- A student stays with one assistant until that visit is finished or called off, and a second can't
  take them. An assistant makes one visit at a time.
- Raising a hand puts it up, unless its student is being helped. Raising it again changes nothing. It stays up
  until its student is visited or it's lowered.
- A hand is passed over at most twice. Every visit that starts while it's up counts as a pass, unless the visit
  includes its student or one whose hand went up earlier.
- Calling a visit off gives back the hands that it took down, with the time, place and passes that they had
  then. It changes no other hand, and doesn't count as help.
- A student is "with" an assistant only after a visit has started, "just helped" only after one was finished,
  and "left" only after being marked so. Nobody is "left" while their hand is up or they're being helped.
- A student stops being "left" at any report that the mark hadn't counted. Reports are told apart by a 64-bit
  checksum, which two could share by rare chance. An older version's mark ends only at a report that's dated
  after the student's last.
- An action is saved only if these rules allow it, and is on the disk before it's called done. It reads back
  as the same action.

**Advice**
- Everyone with results has a row, with their own status, obstacle and hand. Nobody else has one, unless they
  have a hand up, a visit or a place on the class list.
- A row's seat is the checker's, or else the class list's, and is never blank.
- The queue has everyone whose hand is up, everyone who's stuck and, from 15 minutes after the start, everyone
  on the class list with no results. It leaves out those who are being helped or have left, and those who've
  just been helped and have no hand up. It has nobody else, and nobody twice.
- Hands that are DUE come first, in the order that they were raised. Those with no results and no hand come
  last, by name.
- The rest go by their need, a measure of how long they've waited. A hand counts as at least 20 minutes plus the time that it
  has been up. A stuck student's need is at least their time without progress, or the time since their last
  visit. Nothing proves that a need isn't too high, so who goes first among these is only tested.
- Whenever somebody is waiting, `n` chooses one of them, whatever the zone, and no rule refuses that visit to an
  assistant who's free. `d` ends the assistant's own visit.
- With no zone, `n` chooses the first in the queue. With one, it chooses the first who's in the zone, if there is
  one. But it never passes over a hand that's DUE, and those with no results and no hand still come last.
- Each obstacle that two or more waiting students share has one group, with all of them and nobody else.
- An explanation to the room is advised just when an obstacle meets the rule in NOTES.md, and it's for
  the most common one that does.

## What's only tested
- Reading the two logs and passing their lines on. A board that stays open is compared with a new one
  while the results grow or are cut and the clock moves, and the log with a desk that has no file.
  A line that isn't counted has a warning.
- Reading plan.json, refusing one of the wrong form or with a blank name, following its changes, and
  treating one that's refused as none.
- Reading a zone, which seats are in it, and that it changes no row and no other board.
- The overview's counts, those that `i` shows, the minutes in a student's reasons, and reading the class
  list's seats.
- The locking that has each action judged against the latest log, with several boards at once, and with
  a failure at each call of the disk. It hasn't been tried on a network file system.
- The exact size of each need, ties in the queue, the order of the groups and of the other rows, and
  the order of failing tests after the latest run's first.
- The screen, its warnings, the search and the keys. That includes which student a key acts on, which students
  are considered for the groups and the banner, that only `l` lowers a hand, that `r` calls a visit off, and
  which reports `x` counts.
- The selection. A board is given random keys and clicks while the clock, the checker and a second board act,
  and its highlight and all that it saves are compared with whom it last chose.
- test/boards.py runs six built boards on 50,000 results from 1,000 students, with and without a plan,
  and with zones.
