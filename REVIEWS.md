# Reviews

## 2027-01-09, of 9949a76
**No bug found.**

### What was tried
All of it was against the built server.
- Some 350,000 verdicts on 1,768 random lots, with and without weights, agreed with a separate model in
  Python, as did COUNT and SACKS. The histories had three instruments, corrections, tufts out of turn
  and in parts, failed checks, and some 3,500 kills, some with a change of reference.
- The edges of widths, checks, weights, names and line lengths; lines cut short; pipelining; names
  that begin alike; wrong tokens and roles; bad settings; README.md's examples; both earlier releases'
  data.
- 25 kills while eight instruments and a buyer were writing, and 500 races of two corrections with a
  first fiber. Nothing that was answered was lost or counted twice.
- Data files cut, changed or removed, a folder reached through a link, and a second server on it.
- 1,000 sacks of 100 tufts: GRADE takes 17 ms, a restart 0.2 s, and the server 36 MB.

### For the owner to decide
These are gaps that could hurt someone, worst first. Tufts have 100 fibers of one width, and the
advice was followed unless the tufts are listed.

1. **Sacks with coarse pockets get a wrong final grade about one time in five.** README.md says that
   its simulated lots vary normally, but this isn't among the buyer's limits. In `OPEN a 3`, let a fifth
   of each sack's tufts be 21.00 and the rest 14.50, so that the lot is 15.80, `first`. Of 300 such lots,
   66 got `FINAL grade=superfine`, as in `mean=14.50 low=13.80 high=15.20 sacks=3 tufts=6`, and the rest
   were undecided. Weighing doesn't help: with 6, 8, 35, 40, 40 and 25 kg, and a tenth of the tufts at
   21.00 among 15.00, 59 of 300 did. Should a grade need more tufts, or the buyer be warned?
2. **One stray fiber fixes a mistyped weight** (the open question in NOTES.md). After
   `OPEN slip 6 60 8 35 40 40 25`, an instrument that had never passed a check sent
   `FIBERS 1 slip 3 1 ?`. That showed no width, but `WEIGH slip 1 6` got `ERR fixed`. The ticket's
   `second` clip then got `FINAL grade=first mean=16.18`. Nothing marks an abandoned lot as void.
3. **An operator can choose the grade.** Three sacks of six tufts at 15.80 fit `first`. Sending 2,000
   more fibers at 13.50 under each of sack 1's old labels gave `FINAL grade=superfine mean=15.07`. In
   another lot, SACKS showed two waiting tufts at 19.00, `CHECK n ?` discarded them, and tufts at 14.50
   then gave `superfine`. The same widths under six labels are also enough for a grade.
4. **Hair counts as weight.** Of two sacks of 40 kg, one was 90% hair with down at 14.50, and the other
   all down at 17.20. Six tufts of each gave `FINAL grade=first mean=15.85`, though nearly all of the
   lot's down is `second`.
5. **A large lot with no weights can hide odd sacks.** With 95 sacks at 15.30 and five at 21.00, the
   lot is 15.59, `first`. Of 200 such lots, 11 got `FINAL grade=superfine`.
6. **Unreadable fibers hold up nothing.** Six tufts that were each 90% `?` gave a final grade that
   didn't mention them.
7. **A lot can be held up for good.** One unchecked `?` from an instrument that never came back kept a
   lot at `CHECK instruments=`, and a sack of only hair kept another at `need=down`.
8. **An earlier release's pass serves for any reference.** With test/earlier-data and
   `--reference 18.00`, `east` had 100 new fibers confirmed by its first check against 18.00.
9. **Tampering with the data folder can undo an answered correction.** Both cases are the store's way.
   With the last 60 bytes of the log cut off after a kill, the server started with a line in its log,
   and a weight was 60.00 again. (After a clean stop, it refused to start.) With the folder moved and a
   copy put in its place while the server ran, `WEIGH` got `OK` and was saved only in the moved folder,
   with no warning. README.md says nothing on backups or moving the data.

### What's called proved
Each of these slips, made in a scratch clone, passed `stet prove` and made a sentence of "What's
proved" false. The tests caught all four. README.md now says that those parts are only tested.
- `State.verdict_to_tell` calls a lot undecided when it has earned a grade. No claim ties GRADE's
  unsaved verdicts to `judge`.
- `Instrument.new` starts an instrument as passed, before any check.
- `State.is_latest` accepts every earlier sign-in. The claims use it as their own definition.
- `Sack.new` puts the newest tuft first, so that extra tufts move the mean.
