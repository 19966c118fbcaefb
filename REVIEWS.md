# Reviews

## 2027-01-09, at be4a5a6
I drove the built program in a terminal, with up to three boards on one lab.

- **Keys:** pressed twice and typed ahead, zones with a hand that's DUE, an empty lab, screens down to 1×1,
  and a plan that shrank or went while the overview was open.
- **Text:** a byte-order mark, CR LF, control characters, long names, null, repeated and unknown fields, and
  dates in the years 1 and 9999.
- **Files:** visits.jsonl edited, replaced, doubled, cut short, removed, locked and unable to grow. Links and
  named pipes in place of files.
- **Size:** 50,000 results from 1,000 students, with a plan of 200 tests (80 MB). It opened in 1.4 s, showed a
  new line in 0.5 s, and took 30 ms a key.

I found two bugs, and no panic.

### Bugs
**1. A second `l` lowers another student's hand.**
- Input: Ann (C1), Bob (A2) and Cy (B3) failed push 30, 25 and 20 minutes ago. Press `h` on Ann. Visit Bob and
  then Cy, by Enter and `d`, so that her hand is DUE. Add Zed, who has no results, by `/`, `Zed` and Tab. Then
  press `l` twice.
- Right: Zed's hand comes down and Ann's stays up, since nobody chose her. NOTES.md's rule 4 has a hand come down
  only at a visit or when it's lowered on purpose. On a student who has results, the second `l` does nothing.
- Seen: Zed's row went, the selection jumped to the top row, and the second `l` lowered Ann's hand, with no
  message. Pressing `h` again gave her a new hand with no passes, so she could be passed over four times in all.
- It also happens with one `l` each on two boards. Kim and Lee both have Zed selected, and Lee presses `l`. When
  Kim presses hers 0.7 s later, it lowers Ann's hand.

**2. A blank seat from the checker wipes out a known seat, and puts its student in every zone.**
- Input: the class list has Ann at C1 and Bob at A2. Ann failed push 30 minutes ago, in a line with `"seat":""`,
  as a checker might write when it doesn't know the seat. Bob failed it at 25. Open the board with `--zone A`.
- Right: Visit next shows Bob, and Ann is at C1, as happens with `"seat":null`. NOTES.md says that a zone takes a
  blank seat as no seat, and README.md that the listed seat is used until the checker gives one.
- Seen: Visit next showed `Ann ()`, without "outside your zone", and `n` took her. Her Seat column was empty, and
  a search for C1 found nobody. With no plan, such a line wiped out the seat that she had signed in at.

### For the owner to decide
I tried each of these. They look deliberate, or the spec leaves them open, but each could hurt someone.

- **Removing visits.jsonl loses every hand and visit, with no warning.** Lee was at once offered Ann, whom Kim
  was still helping. Should an open board say that the log has gone?
- **A visit never runs out.** Ann was still "with lee" after an hour. She wasn't offered, her hand couldn't go
  up, and the table didn't say how long it had been. Should a long visit be flagged?
- **Two assistants with one name are one assistant,** with no warning. One's `d` ended the other's visit.
- **A student outside every zone can wait without limit,** unless their hand is up. Ann, silent for 90 minutes,
  came after all six in the zone, who'd been silent for 16. Those are offered again 5 minutes after a visit.
- **A DUE hand calls an assistant out of their zone,** which is NOTES.md's open question. It works as described.
- **With a zone, Enter may not visit the student in Visit next.** With `--zone B`, Cy is next, but Enter on a
  newly opened board took Ann, at C1.
- **A student can be called finished by mistake, and then is never offered.** With no plan, that happened when the
  only result named just the tests that it passed. It also happened when a line had `"faild"` for `"failed"`,
  since an unknown field in a result has no warning.
- **A first pass that's dated too late hides a stuck student.** Ann went from silent to steady when it came due.
- **"Ann" on the class list and "ann" from the checker are two students,** with no warning. One is offered as
  never having come.
- **Tab in the search adds whatever was typed,** even a seat that it has just found. `/`, `B3` and Tab gave a hand
  to a new student called B3, and none to Cy, who sits there.
- **A second `e` also marks the next banner's obstacle as explained,** for 10 minutes, with no way to undo it.

## 2027-01-09, at 0e77596
A second review of the same code, which looks where the one above didn't. That one's two bugs are still open.

- **The rules:** 60 random labs, half with a plan, against a separate model in Python. All 2,989 rows agreed in
  order, status, tests, marks and obstacle, and so did the overview.
- **The screen:** the selection while rows move, the mouse, pasting, long names, a group of 111, and a history of
  900 submissions.
- **The process:** Ctrl-Z and `fg`, SIGTERM, SIGHUP, SIGKILL, a closed or frozen terminal, `umask 002`, odd command
  lines, and 20 boards pressing `n` and `d` together.
- **Files:** the lab's folder replaced, remade or relinked under an open board, a long visits.jsonl edited in
  place, 13 broken plans, dates with offsets, and a line in Latin-1.
- **A busy checker:** with 50 new lines a second on 118 MB, or 10,000 results from one student, a key took under
  0.1 s. With those 118 MB rewritten again and again, it took 2 s.

I found one bug, and no panic. I didn't try separate accounts, a network file system or changing the clock.

### Bugs
**3. A key can act on another student than the one who's highlighted, so `x` hides a stuck student.**
- Input: Ann failed push 2 minutes ago, and Bob 14 minutes and 58 seconds ago. Open the board, which highlights
  Ann, in the top row. Press `x` just after Bob's 15 minutes are up, before the screen's next refresh.
- Right: Ann is marked as having left, and Bob is silent and in Visit next. README.md has `x` act on the selected
  student, and NOTES.md lets only `n` take someone other than the one that the screen showed.
- Seen: the screen highlighted Ann when the key was sent, but Bob became "left". The board then said "0 stuck" and
  "Nobody is waiting for a visit". In the same way, `h` raised Bob's hand and Enter visited Bob.
- It also happened after choosing Ann by Up, Home or a click, but not after Down and then Up.
- Those keys had to come within half a second. But the highlight moves in the same way whenever the top row changes:
  - Ann, Bob and Cy failed push 30, 25 and 20 minutes ago, and two new boards both highlight Ann. Kim presses `x`,
    and 0.7 s later so does Lee. Both Ann and Bob are "left".
  - In that lab, press `i` on Ann, who then passes push. Escape and `h` raise Bob's hand.

### For the owner to decide
I tried each of these. Where no lab is given, it's the last one, of Ann, Bob and Cy.

- **Two students with one name are one student,** with no warning. Wei at A1 failed push and fell silent, and Wei at
  D4 passed it. The board had one Wei, who was finished, and nobody was waiting.
- **`--sample` fills a real lab that has a plan but no results yet.** It asked nothing, and Ben, who was on the real
  class list, was "finished" by the made-up Ben's results. Should it refuse a folder that has a plan?
- **The selection doesn't follow `n`.** Kim took Ann by `n`, and pressed `d` and `x`, as for an empty seat. That
  marked Bob, who was highlighted.
- **`x` undoes another assistant's `x`.** Kim and Lee both found Bob by `/`, and pressed it 0.7 s apart. He was
  back. `h` was changed for the same reason.
- **`g` undoes an `x` that its board hasn't yet read.** Lee marked Cy as having left, and Kim's `g` came just after.
  Cy was in her visit, and no longer "left".
- **Help together shows at most four groups,** even on 60 rows, with only a "…" in its border for the rest. It
  showed four pairs, and left out a group of six.
- **At 80 columns, the table can't tell long names apart.** With seats of 10 characters, Maria Garcia Lopez and Maria
  Garcia Ruiz were both "Maria Gar…". An obstacle such as test_linked_list_pop lost "fails" or "keeps breaking".
- **A test whose name changes on each run hides a stuck student.** Ann failed push for an hour, but passed fuzz[1],
  fuzz[4] and so on, and was "steady". A plan warns of those names, but they're still progress.
- **A line that's written twice counts as two runs.** One repeated line ended Ann's circle, and took her out of the
  queue.
- **One failed build sends a finished student to the front.** Fin finished 45 minutes ago, and then had one. He was at
  once "stalled", ahead of Ann, who'd been silent for 30.
- **Students who sign in early are stuck before the lab starts.** Four signed in 21 minutes before the plan's start.
  With 5 minutes to go they were silent, and the banner asked to explain "push not tried".
- **`--zone A --zone B` keeps only B,** and `--zone A-C` or `--zone "A B"` is one item, which matched no seat. The
  heading shows the zone, but there's no warning.
