# Reviews

## 2027-01-09, at be4a5a6
I drove the built program in a terminal, with up to three boards on one lab.

- **Keys:** pressed twice and typed ahead, zones with a hand that's DUE, an empty lab, screens down to 1×1,
  and a plan that shrank or went while the overview was open.
- **Text:** a byte-order mark, CR LF, control characters, long names, null, repeated and unknown fields, and
  dates in the years 1 and 9999.
- **Files:** visits.jsonl edited, replaced, doubled, cut short, removed, locked and unable to grow. Links and
  named pipes in place of files.
- **Size:** 50,000 results from 1,000 students, with a plan of 200 tests (80 MB). It opened in 1.4 s, showed a
  new line in 0.5 s, and took 30 ms a key.

I found two bugs, and no panic.

### Bugs
**1. A second `l` lowers another student's hand.**
- Input: Ann (C1), Bob (A2) and Cy (B3) failed push 30, 25 and 20 minutes ago. Press `h` on Ann. Visit Bob and
  then Cy, by Enter and `d`, so that her hand is DUE. Add Zed, who has no results, by `/`, `Zed` and Tab. Then
  press `l` twice.
- Right: Zed's hand comes down and Ann's stays up, since nobody chose her. NOTES.md's rule 4 has a hand come down
  only at a visit or when it's lowered on purpose. On a student who has results, the second `l` does nothing.
- Seen: Zed's row went, the selection jumped to the top row, and the second `l` lowered Ann's hand, with no
  message. Pressing `h` again gave her a new hand with no passes, so she could be passed over four times in all.
- It also happens with one `l` each on two boards. Kim and Lee both have Zed selected, and Lee presses `l`. When
  Kim presses hers 0.7 s later, it lowers Ann's hand.

**2. A blank seat from the checker wipes out a known seat, and puts its student in every zone.**
- Input: the class list has Ann at C1 and Bob at A2. Ann failed push 30 minutes ago, in a line with `"seat":""`,
  as a checker might write when it doesn't know the seat. Bob failed it at 25. Open the board with `--zone A`.
- Right: Visit next shows Bob, and Ann is at C1, as happens with `"seat":null`. NOTES.md says that a zone takes a
  blank seat as no seat, and README.md that the listed seat is used until the checker gives one.
- Seen: Visit next showed `Ann ()`, without "outside your zone", and `n` took her. Her Seat column was empty, and
  a search for C1 found nobody. With no plan, such a line wiped out the seat that she had signed in at.

### For the owner to decide
I tried each of these. They look deliberate, or the spec leaves them open, but each could hurt someone.

- **Removing visits.jsonl loses every hand and visit, with no warning.** Lee was at once offered Ann, whom Kim
  was still helping. Should an open board say that the log has gone?
- **A visit never runs out.** Ann was still "with lee" after an hour. She wasn't offered, her hand couldn't go
  up, and the table didn't say how long it had been. Should a long visit be flagged?
- **Two assistants with one name are one assistant,** with no warning. One's `d` ended the other's visit.
- **A student outside every zone can wait without limit,** unless their hand is up. Ann, silent for 90 minutes,
  came after all six in the zone, who'd been silent for 16. Those are offered again 5 minutes after a visit.
- **A DUE hand calls an assistant out of their zone,** which is NOTES.md's open question. It works as described.
- **With a zone, Enter may not visit the student in Visit next.** With `--zone B`, Cy is next, but Enter on a
  newly opened board took Ann, at C1.
- **A student can be called finished by mistake, and then is never offered.** With no plan, that happened when the
  only result named just the tests that it passed. It also happened when a line had `"faild"` for `"failed"`,
  since an unknown field in a result has no warning.
- **A first pass that's dated too late hides a stuck student.** Ann went from silent to steady when it came due.
- **"Ann" on the class list and "ann" from the checker are two students,** with no warning. One is offered as
  never having come.
- **Tab in the search adds whatever was typed,** even a seat that it has just found. `/`, `B3` and Tab gave a hand
  to a new student called B3, and none to Cy, who sits there.
- **A second `e` also marks the next banner's obstacle as explained,** for 10 minutes, with no way to undo it.
