# Notes

## Rules that must always hold
1. Every fiber is counted once, as down, coarse or rejected, even if it's sent twice or the power
   fails.
2. Coarse hair and rejected fibers never count toward my fineness.
3. Thousands of fibers from one tuft never stand in for sampling several sacks.
4. A grade is final only when its whole uncertainty range fits that grade.
5. No fiber is confirmed, and my grade never rests on one, unless its instrument passed a check against
   the same reference both before and after measuring it.
6. Nobody can decide my lot's grade, or have it called undecided, by choosing which of its sacks to
   open or to go back to, whether or not it's weighed. So an unweighed lot is never undecided while a
   later sack that counts is behind the first 30.
7. Once I'm told that a grade is final, it never changes.
8. My lot gets no new final grade until it has 30 tufts that count, no unfinished tuft, and all of its
   sacks counting. Without weights, the first 30 sacks drawn are enough.
9. How my tufts are numbered never changes a verdict, apart from which tuft it says to finish.
10. Each sack of my weighed lot counts by its weight, and nobody can sway my grade by giving or changing
    a weight once any of the lot has been measured.
11. A correction changes only the weight that it names, and never my lot's draw. Once I'm told that
    it's made, it isn't lost, even if the power fails.
12. No other buyer can change the weights of a lot that I open.

## Other rules
- A lot is never removed, and its name is never free again.
- A weight is written with only digits and a point, and `.5`, `5.` and `007` are accepted. But
  `1.000`, `+5` and `1e2` aren't. Bad weights get `ERR bad` even if the lot's name is taken.
- Once a lot's weights are fixed, its buyer's WEIGH gets `ERR fixed` even for the weight that the sack
  already has. So if a reply was lost, SACKS tells whether the correction was saved.
- A lot belongs to a name in BUYERS, exactly as it's spelled, whichever token signs in under it. If that
  name is removed or changed, nobody can correct the lot until it's listed again.
- A sack is called mostly hair once it has shown 1,000 coarse fibers, and more of them than down.
- Once a lot has figures, a sack that was skipped is asked for before another tuft. Otherwise a new sack
  is asked for if the unopened ones leave as much doubt as the tufts do, or the others have no more to
  give. But if the only reason to go on is a later sack that's behind, another tuft is asked for.
- A range is rounded outward to 0.01 µm, and never goes outside 5 to 30 µm.
- A connection that's silent for 30 minutes, or takes over a minute to send a line, is closed.
- If two instruments share a name, the server shows that name, and exits before it touches the data.
- Tufts that counted before the server kept their order stay in the order of their numbers, ahead of
  any that count later.
