# Who is stuck in lab
A teaching assistant's board, for the terminal. It follows the results of a course's practice checker,
tells steady progress from going in circles, and says whom to visit next, who could be helped
together, and when to explain something to the whole room.

Build it with `stet build`, and try it on a made-up class:

    tmp/main tmp/demo --as kim --sample

Run `tmp/main tmp/demo --as lee` in another terminal to be a second assistant.

## In a real lab
Make a new folder for each session, and have each assistant open it under a name of their own. The
boards keep their visits there, in visits.jsonl, and take turns by locking it. So every assistant has
to be able to write that file. With separate accounts, use a folder of a common group, and `umask 002`.

The checker adds a line to results.jsonl in that folder whenever a student signs in or submits:

    {"at":"2027-01-08T10:00:00Z","student":"Ann","seat":"B4","kind":"arrived"}
    {"at":"2027-01-08T10:04:30Z","student":"Ann","kind":"no_build"}
    {"at":"2027-01-08T10:06:10Z","student":"Ann","passed":["push"],"failed":["pop","merge"]}

Seats and arrivals are optional, but it takes an arrival to notice someone who never submits.

## What it shows
Progress is passing a test for the first time. A student's status is the first of these that fits.

| Status | Meaning |
|-|-|
| finished | Their code builds, and passes every test that anyone in the lab has run |
| silent | No submission for 15 minutes |
| circling | They've broken the same test twice since their last progress, and something still fails |
| stalled | No progress for 15 minutes, or for 10 minutes and 3 submissions |
| steady | None of those |

Silent, circling and stalled students are stuck. They're offered for a visit, as is anyone whose hand
is up. The longest without progress goes first, but a hand that has been passed over twice is marked
DUE, and no board will start a visit that passes it over again.

| Key | What it does |
|-|-|
| n, d | Visit the next student. Finish your visit |
| Up, Down, / | Select a student. / finds a name or a seat, and can add a student who has a hand up |
| Enter, g | Visit the selected student, or everyone who's waiting with their obstacle |
| h | Raise or lower their hand |
| i | Show their history, and what the marks under Recent mean |
| x | Mark them as having left, or as back |
| r | End their visit, if its assistant has gone |
| e | Say that you've explained the obstacle in the banner to the room |
| q | Quit. Your visit goes on, and is there when you come back |

## What's proved
- Recording a first pass always counts as progress. Recording anything else, such as a test that was
  regained, never does.
- After 15 minutes without progress, a student is called stuck, unless they pass every test. They
  aren't called stuck if their latest submission was progress and came within that time.
- Given the visits that a board has read, its queue has nobody who's being helped. It has every
  raised hand, and every stuck student who isn't being helped, hasn't just been, and hasn't left.
- A student stays with one assistant until that visit is ended, and a second can't take them.
- A hand stays up until it's answered or lowered. Every visit that answers neither it nor an earlier
  hand is counted against it, and there are never more than two. The first student in the queue never
  needs a third.
- A group's students all come from the list that it was made from, and have the same obstacle.

## What's only tested
Reading the two files, and passing each result to the right student. The locking that keeps boards in
step, which is tested with several at once, and with failing disks. Which kind of stuck a student is,
against a plain model. Obstacles, the rest of the queue's order, the advice to explain to the room, the
screen and the keys. test/boards.py runs six built boards on 50,000 results from 1,000 students.
