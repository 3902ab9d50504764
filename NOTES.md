# Notes

## Rules that must always hold
1. Every fiber is counted once, as down, coarse or rejected, even if it's sent twice or the power
   fails.
2. Coarse hair and rejected fibers never count toward my fineness.
3. Thousands of fibers from one tuft never stand in for sampling several sacks.
4. A grade is final only when its whole uncertainty range fits that grade.
5. No fiber is confirmed, and my grade never rests on one, unless its instrument passed a check against
   the same reference both before and after measuring it.
6. Nobody can decide my lot's grade, or have it called undecided, by choosing which of its sacks to
   open or to go back to, whether or not it's weighed. So an unweighed lot is never undecided while a
   later sack that counts is behind the first 30.
7. Once I'm told that a grade is final, it never changes.
8. My lot gets no new final grade until it has 30 tufts that count, no unfinished tuft, and all of its
   sacks counting. Without weights, the first 30 sacks drawn are enough.
9. How my tufts are numbered never changes a verdict, apart from which tuft it says to finish.
10. Each sack of my weighed lot counts by its weight, and nobody can sway my grade by giving or changing
    a weight once any of the lot has been measured.
11. A correction changes only the weight that it names, and never my lot's draw. Once I'm told that
    it's made, it isn't lost, even if the power fails.
12. No other buyer can change the weights of a lot that I open.

## Other rules
- Every buyer can read and grade every lot, and every instrument can measure for any lot.
- A lot is never removed, and its name is never free again.
- A weight is written in digits, with at most two after a point. So `1.000`, `+5` and `1e2` are
  refused. Bad weights get `ERR bad` even if the lot's name is taken.
- A lot has been measured once one fiber is counted for any of its sacks, even if it's coarse,
  unreadable, waiting or rejected, since someone has seen it. Checks and refused messages don't count.
- Once a lot's weights are fixed, its buyer's WEIGH gets `ERR fixed` even for the weight that the sack
  already has. So if a reply was lost, SACKS tells whether the correction was saved.
- A lot belongs to a name in BUYERS, exactly as it's spelled. If that name is removed or changed,
  nobody can correct the lot until it's listed again.
- A tuft that several instruments measure under one label is one tuft.
- A message with one malformed word, or for a lot or sack that doesn't exist, is refused whole. Its
  fibers aren't counted until it's corrected and sent again.
- If an instrument breaks with fibers unchecked, their lots wait until someone signs in as it and
  sends `CHECK number ?`, which rejects those fibers.
- An instrument with 10,000 unchecked tufts gets `ERR check` for any other, until it sends a check.
- A sack that has shown 1,000 coarse fibers, and more of them than down, is called mostly hair. It
  isn't skipped, so its lot waits until it gives two tufts that count.
- A sack that was opened ahead of its turn doesn't count yet, so it isn't one that's behind the first
  30. Its few tufts alone don't keep a lot from being undecided.
- A range is rounded outward to 0.01 µm, and never goes outside 5 to 30 µm.
- A connection that's silent for 30 minutes, or takes over a minute to send a line, is closed.
- Tufts that counted before the server kept their order stay in the order of their numbers, ahead of
  any that count later.
- A pass that was saved before the server kept its reference is trusted for any reference, until that
  instrument's next check. If that check passes, it confirms the fibers that were waiting.
