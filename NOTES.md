# Notes

## Open questions
- **What does the practice checker write?** SPEC.md doesn't say. The board reads a file with a line
  of JSON for each result, so the course's checker needs a small hook that writes those.
- **How often may a hand be passed over?** SPEC.md says only that the number is fixed. It's 2.
- **Does waiting for an earlier hand count as being passed over?** It doesn't here, since no limit
  could hold once more hands were up than it allows.

## Rules that must always hold
1. When I pass a test for the first time, that counts as progress, whatever else I broke.
2. When I only get back a test that I've passed before, that doesn't count as progress.
3. While an assistant is helping me, no other assistant is offered me, or can take me.
4. My raised hand is passed over at most twice, and stays up until I'm visited or it's lowered.
5. If I'm stuck, the board says so, even if I never ask and never submit again.
