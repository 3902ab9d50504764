# Cashmere

A TCP server that grades lots of cashmere by the fiber. Instruments stream fiber widths, labeled by
lot, sack and tuft. The server separates down from coarse hair, measures the variation within and
between sacks, and tells the buyer either a grade with its uncertainty, or which sack to sample next.

## Running it
Build it with `stet build`, and start it with the certified width of your reference sample:

    export BUYERS=saraa:a-long-random-token INSTRUMENTS=east:another-random-token
    tmp/main --listen 127.0.0.1:7000 --reference 16.00 --data data

Each variable is a comma-separated list of `name:token`. A buyer may have several tokens, but each
instrument needs a name of its own. If one is repeated, the server shows it and exits with code 2,
before it touches the data. The connection isn't encrypted, so keep it on a network that you trust.

**Move or copy the data folder only while the server is stopped.** A running server goes on saving to
a folder that has been moved, with no warning, and a copy may lack what it has answered.

In another bash, this grades a lot of three sacks:

    exec 3<> /dev/tcp/127.0.0.1/7000 4<> /dev/tcp/127.0.0.1/7000
    buyer() { echo "$*" >&3; head -n 1 <&3; }
    scope() { echo "$*" >&4; head -n 1 <&4; }
    buyer BUYER a-long-random-token
    buyer OPEN bat-1 3
    scope INSTRUMENT another-random-token
    scope CHECK 1 16.03
    n=2
    for sack in 1 2 3; do for tuft in $(seq 10); do
      scope FIBERS $((n++)) bat-1 $sack $tuft $(seq 12 0.05 17.$sack) 68.4 '?'
    done; done
    scope CHECK $n 15.98
    buyer GRADE bat-1

The last reply is:

    OK FINAL grade=superfine mean=14.60 low=14.37 high=14.83 sacks=3 tufts=30 tuft_sd=0.00 sack_sd=0.05

To grade a lot by weight, give each sack's kilograms as you open it. In the same bash, this follows
the advice for a lot whose two small sacks have the finest down:

    buyer OPEN clip 6 6 8 35 40 40 25
    given=()
    while [[ $(buyer GRADE clip) =~ SAMPLE\ sack=([0-9]+) ]]; do
      sack=${BASH_REMATCH[1]}
      width=$( ((sack <= 2)) && echo 14.50 || echo 17.00)
      scope FIBERS $((++n)) clip $sack $((++given[sack])) $(yes $width | head -n 100)
    done
    scope CHECK $((++n)) 16.00
    buyer GRADE clip

The last reply is this, where the same sacks with no weights would be `first`:

    OK FINAL grade=second mean=16.77 low=16.54 high=17.01 sacks=6 tufts=30 tuft_sd=0.00 sack_sd=1.29 kg=154.00

To correct a mistyped weight, send `WEIGH` with the lot, the sack and the right weight, **before any
of the lot is measured,** as the buyer who opened it. Here 6 kg went in as 60:

    buyer OPEN clip-2 6 60 8 35 40 40 25
    buyer WEIGH clip-2 1 6

The reply is the whole lot's new weight, to compare with the scale's total:

    OK kg=154.00

## How a lot is graded
- **Fibers** from 5 to 30 µm are down, and those above that, up to 200 µm, are coarse. The rest are
  rejected. Only down counts toward fineness.
- **An instrument** passes a check if it reads the reference within 0.10 µm. Its fibers are rejected
  unless its checks both before and after them pass, against the same reference. So after a restart
  with another `--reference`, its new fibers are rejected until it passes again, and its next check
  rejects those that were waiting. The restart alone rejects nothing, and confirmed fibers stay so.
- **A tuft** counts once it has 100 fibers of down, and then as one observation, however many more it
  has. **A sack** counts once two of its tufts do. The lot's fineness is the mean of its sacks' means.
- **A tuft with 50 to 99 fibers of down has to be finished,** whether those are checked or waiting,
  over all instruments. Until the lot's grade is saved, the server asks for that before anything else,
  even in a sack that's ahead of its turn.
- **The server draws the order** of the sacks at random. A sack that's sampled ahead of its turn can
  widen the range, but doesn't otherwise count until all the sacks before it do. If that's all that
  keeps a lot from a grade, the server asks for the sack that was skipped.
- **A sack's tufts count in the order** in which the server saw each reach 100 fibers of down, checked
  or waiting, over all instruments. A tuft's number is only its label, and more fibers don't move it.
  One that a check takes below 100 loses its place, and goes last if it reaches 100 again.
- **Every sack counts the same number of tufts,** its earliest ones, so the server asks for more from
  each sack in turn. Until the others catch up, a sack's extra tufts can only widen the range. So
  going back to chosen sacks for more tufts can't sway the grade.
- **A later sack has to catch up before its lot is undecided.** While a later sack that counts has
  fewer tufts than each of the first 30, a lot with no weights that fits no grade is sampled further,
  however narrow its range. Where it would have stopped, the server asks for a skipped sack if there is
  one, and otherwise for a tuft from the first drawn of the counting sacks with the fewest.
- **The range** is a 99% Student's t interval for a two-stage sample, plus the instruments' 0.10 µm.
  Sacks and tufts are never assumed to vary by less than 0.25 µm.
- **A lot of up to 30 sacks needs every sack to count,** and a larger one needs the first 30 drawn.
  Until then, the server asks for the first sack in the draw that doesn't count, and shows no figures.
- **Every lot needs 30 tufts that count.** Until then, the server asks for more, and shows no figures.
- **A grade is final** when the whole range fits it, those sacks and tufts count, and no fiber is
  waiting for a check. It's saved the first time that it's read, and fibers that come for the lot after
  that are rejected.

| Grade | superfine | first | second | third | ungraded |
|-|-|-|-|-|-|
| Mean width of the down, in µm | to 15.50 | to 16.50 | to 17.50 | to 19.00 | above 19.00 |

A width on a boundary gets the finer grade.

### A weighed lot
A lot that's opened with weights differs in these ways.
- **A weight can be corrected until the lot's first fiber arrives,** as often as needed. The lot keeps
  its name and its draw, and is sampled and graded as if it had been opened with that weight.
- **Only the buyer who opened it can correct it,** with any token under that name. But any buyer can
  correct a lot that an earlier release opened, since that didn't save the name.
- **Every sack must count,** however many there are, since one unopened sack could outweigh the rest.
- **Heavier sacks give more tufts,** in rounds. By round r, a sack owes r times its weight divided by
  the heaviest sack's, rounded up, but at least 2 tufts and at most 100. The server asks for the first
  sack in the draw that's short of the next round.
- **The sample** is what each sack owed by the last round that all have completed, from its earliest
  tufts. It needs 30 tufts before any figures show. Tufts beyond it can only widen the range.
- **The fineness** is the mean of the sacks' means in the sample, each counted by its share of the
  lot's weight. In the range, each sack's error variance is multiplied by the square of that share.
- **A lot that fits no grade** is undecided once its range is within 0.40 µm, or round 100 is complete.
  But if tufts beyond the sample are all that keep it from a grade, the rounds go on.

## Limits that a buyer needs to know
- **One heavy sack can be graded from very few tufts.** The 30 tufts are counted over the whole lot,
  and a sack may give as few as two. So 39 sacks of 1 kg supply the 30, and one of 161 kg can be graded
  from four. If a fifth of its tufts are 21.00 µm and all the rest 14.50, the lot is `first`, but is
  told `superfine` about two times in five.
- **Rare coarse pockets can still be missed,** and the lot then gets too fine a grade for good. Thirty
  tufts miss pockets that are a fifth of a lot's tufts about one time in 800, a tenth one time in 24,
  and a twentieth one time in five. A sample that finds just one or two can mislead too: of 1,000
  simulated lots of three sacks with each of those shares, 6, 40 and 236 got a wrong final grade.
- **A tuft with under 50 fibers of down is still ignored,** however many such tufts there are. Only
  COUNT and SACKS show their fibers. So measure each tuft until it has 100 of down, not counting hair.
  One that runs out after 50 holds up its lot, since it can't be withdrawn once it's confirmed.
- **A lot of over 30 sacks with no weights can still hide odd ones,** and so get a wrong final grade.
  In a lot of 100, the first 30 drawn miss a single odd sack seven times in ten. Weigh or split a lot
  whose sacks may differ.
- **A sack that's opened in its turn can still move the range,** even after the lot has earned a grade
  that nobody has read. It counts like those before it, so the lot may be undecided, or get another
  grade, once that sack has caught up.
- **With no weights, sacks count equally,** so weigh a lot that has small sacks among large ones. A lot
  of one or two sacks is graded from all of them, and still needs 30 tufts.
- **Weights are taken on trust, and include the hair.** So a sack with much hair counts for more than
  its share of the down. A lot that's opened with none can't be given any.
- **Check the weights with SACKS before measuring.** One fiber from any sack fixes them all, even if
  it's rejected, or someone who had seen the widths could pick the grade by picking the weights. After
  that, a slip means opening a new lot. The server can't know of measuring that it wasn't sent.
- **A lot on a boundary stays undecided,** and its price is left to the buyer and the herder. The
  advice stops once the range is within 0.40 µm, though more tufts may settle a lot that's only near a
  boundary. Such a lot stays open, and they can still be sent.
- **A weighed lot may be undecided after round 100, however wide its range.** Once their round is
  complete, tufts count like any others, whoever chose to take them. So extra tufts from a chosen sack
  can leave a lot undecided that round 100 alone would have graded. It stays open for more.
- **Hair and unreadable fibers hold up no grade.** A lot that's 90% either is graded on its down, and
  only COUNT and SACKS show it. But a sack with no down holds up its lot once its turn comes, and the
  other sacks then have to be opened as a new lot.
- **Labels, checks, and which tufts and fibers are sent are taken on trust.** An operator could send
  one tuft under two labels, hold a tuft back, fail a check to discard fibers, or open the same sacks
  as a new lot, with other weights.
- **A saved grade stands, whichever release saved it.** Early releases saved grades from as few as
  three sacks of a large lot, or from six tufts, and those may well be wrong. Their `sacks=` and
  `tufts=` show what they rest on.
- **Time doesn't expire a check.** A pass serves until the instrument's next one, however late that is.

## The protocol
A request is a line of words, of up to 64 KiB. Requests may be sent without waiting, and are answered
in order. A write is on disk before it's answered. The first line signs in, as a buyer or an
instrument.

| A buyer sends | The reply is `OK` and |
|-|-|
| `BUYER token` | |
| `OPEN lot sacks` | `draw=2,3,1`, the order in which to sample the sacks. Number them from 1 first. A name is up to 64 of `a-z`, `0-9` and `-`, and a lot has up to 1,000 sacks. |
| `OPEN lot sacks weight…` | The same, for a weighed lot. Give one weight for each sack, in the order of their numbers, from 0.01 to 1000.00 kg with up to two decimals. |
| `WEIGH lot sack weight` | `kg=`, the whole lot's weight once that sack's is replaced. The weight is written as in OPEN. It's refused with the first that applies of `ERR bad`, `ERR missing` (no such lot or sack), `ERR owner` (another buyer opened the lot) and `ERR fixed` (the lot has no weights, or has been measured or graded). |
| `COUNT lot` | `down= coarse= rejected= unchecked=`. The first three add up to every fiber sent. The last is how many of them are waiting for a check. |
| `SACKS lot` | The number of sacks, and then a line for each, as drawn: `sack= tufts= down= coarse= rejected=`, and once it has two tufts, `mean= tuft_sd= fiber_sd=`. In a weighed lot, each ends with `kg=`. |
| `GRADE lot` | One of the verdicts below. |

| Verdict | Meaning |
|-|-|
| `FINAL grade=` | This is the grade, for good. |
| `SAMPLE sack= need=` | Sample this sack next. It needs its first two tufts (`start`) or one more (`tuft`). With `down`, it has shown mostly hair, and may have to be left out of a new lot. |
| `SAMPLE sack= need=finish tuft=` | Send more of this tuft, which has 50 to 99 fibers of down. It's the lowest-numbered such tuft of the first sack in the draw that has one. This comes ahead of any verdict but a saved grade, and has no figures. |
| `CHECK instruments=` | There's no more to sample, but these instruments have to send a check. |
| `UNDECIDED grades=` | The range crosses a boundary, though it's within 0.40 µm or every sack has given 100 tufts (in a weighed lot, round 100 is complete), and no later sack has to catch up. The lot stays open. |

Once enough sacks and tufts count, each verdict but `need=finish` ends with
`mean= low= high= sacks= tufts=`, the standard deviation of tufts within a sack (`tuft_sd=`), and that
of the sacks' means (`sack_sd=`) if the lot has more than one. Those two are found without weights. A
weighed lot's verdict then ends with `kg=`, the weight of the whole lot.

| An instrument sends | The reply is `OK` and |
|-|-|
| `INSTRUMENT token` | `next=`, the number for its next message. |
| `FIBERS number lot sack tuft width…` | `down= coarse= rejected=` for this message. Tufts are numbered from 1 to 100 in each sack, in any order, and may take many messages. |
| `CHECK number width` | `passed confirmed=` or `failed rejected=`, with the number of fibers that were waiting. A pass that rejects some, since the reference has changed, gets `passed confirmed=0 rejected=`. The width is the mean that it read on the reference. |

A width is in µm, with up to two decimals, or is `?` if it couldn't be measured. An instrument
numbers its messages 1, 2, 3 and so on for life. If a reply is lost, it sends the same message with
the same number, and `ERR repeat` means that it was counted the first time. **A different message
with a used number also gets `ERR repeat`, and is lost,** so an instrument that has lost its place has
to go on from `next=`. An instrument has one connection at a time. Once it signs in again, a message on
an earlier one gets `ERR replaced`.

A refused request gets `ERR` and a word from src/refusal.stet, changes nothing, and doesn't use up
its number. The connection is closed after `ERR unknown`, `ERR token` (a bad sign-in), `ERR long`,
`ERR replaced`, `ERR busy` and `ERR down`. After that last one, a write may or may not have been
saved.

## What's proved
The numbers are those of the rules in NOTES.md. The proofs are about what's saved and how a lot is
judged. They trust the store to keep what it's given, and don't rule out a request that ends with no
answer. Reading a request and wording its reply are only tested. When GRADE says `FINAL`, that's proved
to be the saved grade. That its other answers match how the lot was judged is only tested.

**Counting (1, 2)**
- Each fiber in a message is counted as exactly one of down, coarse and rejected, and only the down's
  widths are added up. It goes to the tuft on its label and to no other. The stored counts, over all
  lots, add up to the number of fibers accepted.
- A message is accepted only with the instrument's next number, which it uses up for good, and only
  from its latest sign-in. Telling which sign-in is the latest is only tested.
- Such a message is always accepted if it's a check. It's also accepted if it has fibers for a sack
  that exists, unless the instrument has 10,000 unchecked tufts.

**Checks (5)**
- A check passes exactly when it's within 0.10 µm. Fibers are rejected as they arrive unless their
  instrument's latest check passed against the server's reference, and their lot has no saved grade.
  Otherwise they wait. That a new instrument counts as failed until its first check is only tested.
- A check confirms or rejects all of its instrument's waiting fibers, in every lot, and no others. It
  confirms them if it and the check before them passed against the same reference, and otherwise
  rejects them. Nothing else confirms a fiber.
- As an exception, a pass that an earlier release saved with no reference serves for any reference.
- A grade is saved only if it's just what the lot's stored fibers come to, and none of them is waiting.

**Sampling (3, 6, 8)**
- A draw has each of the lot's sacks exactly once, and never changes. A lot is judged on all of its
  sacks in that order, and each tuft's counts and total width are those stored under its label.
- While any sack has a stored tuft with 50 to 99 fibers of down, the lot gets no new grade and no
  figures. The verdict asks for the lowest-numbered such tuft of the first such sack in the draw. What's
  said below of other verdicts holds once there's no such tuft.
- A tuft counts as one, however many fibers it has. A lot is judged final only from the first 30 or
  more sacks drawn (or all of a smaller lot), with two tufts from each and 30 in all. Until those
  sacks count, the verdict asks for the first that doesn't, and has no figures.
- A tuft goes behind the rest of its sack's when a message takes it to 100 fibers of down, and the
  others keep their order. No other message of fibers moves a tuft. Finding how much down it had
  before that message is only tested.
- Sacks that are opened out of turn never move the mean or narrow the range. Nor do a sack's extra
  tufts, until the other sacks catch up. If a lot with those is final or undecided, it would have the
  same outcome without them, though they can delay it. That the extra tufts are a sack's latest ones is
  only tested. Whoever samples still chooses when to stop, and can move the mean by sending more fibers
  under an earlier tuft's label.
- The advice names a sack of the lot that needs what's asked for. New sacks are asked for in the order
  of the draw, and more tufts from a sack that has given the fewest, unless the lot is weighed. A sack
  is called hair only if it has shown more coarse fibers than down.

**Weights (6, 8, 10 to 12)**
- A lot's weights are saved as it's opened, before any fiber can be accepted for it. It never gains or
  loses weights, and none changes once a fiber is stored for it.
- A correction replaces the weight that it names, and changes nothing else.
- A correction gets `ERR missing` if there's no such lot or sack. Otherwise it gets `ERR owner` if the
  lot was saved with another buyer's name, and otherwise `ERR fixed` if the lot has no weights, has any
  fiber, or has a saved grade. A refused one changes nothing, and any other is accepted.
- A new lot is saved with its buyer's name, which never changes. That a request is made under the name
  that signed in is only tested.
- A weighed lot is judged final only once every sack has two tufts. Until then, the verdict asks for
  the first in the draw that doesn't, and has no figures.
- Its mean and range are worked out from each sack's saved weight, and from its sample: the tufts that
  each sack owed by the last round that all have completed. That the arithmetic counts each sack by its
  share is only tested.
- Another tuft is asked of the first sack in the draw that's short of the next round.
- Tufts beyond the sample decide nothing, as above. Once their round is complete, they count like any
  others (see the limits above).

**Grades (4, 6, 7)**
- A lot is judged final only if every width in its range has that grade. Once enough sacks and tufts
  count, no tuft is unfinished and no fiber is waiting, a range that fits a grade always gets it.
- A range holds its mean and 0.10 µm to each side, as far as 5 and 30 µm. Rounding takes nothing off
  the margin that the statistics gave, beyond a float's error. How large that margin should be is only
  tested.
- A lot is judged undecided only if its range is within 0.40 µm, or every sack has given 100 tufts. For
  a weighed lot, it's enough that round 100 is complete. After that round, another tuft is asked for
  only if the sample alone fits a grade.
- While a later sack that counts has fewer tufts than each of the first 30, a lot with no weights that
  fits no grade is asked for more. It's neither judged undecided nor left waiting for a check.
- A saved grade never changes. It's the only grade that's given out as final, and it's the answer to
  every later request for one.

## What's checked as it runs
- The rules in `State.rules` are proved for every command, and also checked before each change is
  saved. They don't look again at rows that were saved earlier.
- That a lot which is being corrected was saved with a whole draw, and a weight for every sack.
- That a sack has at most 100 tufts, an estimate's mean is within the limits of down, and its margins
  are finite. Otherwise that request would end with no verdict.

## What's only tested
- That the server refuses to start if two instruments share a name. The proofs take each name to be
  one device.
- Parsing, sign-in, the time limits and the wording of replies, and that a connection passes on each
  request as it was sent, with the right buyer, instrument and reference.
- That `next=` and the counts in the replies to FIBERS, CHECK and COUNT match what's stored.
- That nothing is answered until it's on disk, and that fibers are counted once, a check is all or
  nothing, and a final grade and a corrected weight (11) are kept, through crashes, disk faults and
  races.
- That each order of sacks is as likely as any other, and that a lot's name doesn't give it away.
- That `kg=` adds up the lot's weights, and `tufts=` its sample.
- Whether a new sack or another tuft is asked for, and that following the advice ends in a verdict.
- That the tufts that count are a sack's earliest ones, that their order survives a restart, and that
  no numbering of them changes more of a verdict than the tuft that it names (9).
- That an earlier release's data opens, is judged as NOTES.md says, and can have its weights corrected.
- The means, deviations and margins, so it isn't proved that the range holds the true fineness. The t
  table is checked against the distribution itself. Asking after every tuft gives a misleading sample
  more chances than "99%" suggests. In simulated lots 0.01 µm from a boundary, under 1% got a wrong
  final grade, even from a cheat who chose how many sacks to open or which to go back to, and under 4%
  with an instrument at the edge of its tolerance. Those lots vary normally. Of simulated lots of up
  to 30 even sacks, in any mix of two widths, none got a wrong final grade.
- How often coarse pockets get a lot a wrong final grade. The simulated pockets are 21.00 µm, among
  tufts of 14.50 (a fifth), 15.00 (a tenth) or 15.25 (a twentieth), so that each lot is `first`. The
  tests hold wrong grades to 2%, 7% and 26%, in three sacks and in the weighed clip above.
- How often a weighed lot 0.01 µm from a boundary gets a wrong final grade. The table has 1,000
  simulated lots at 16.49 µm and 1,000 at 16.51 for each row, sampled as advised. Their sacks vary
  normally by 0.8 µm, and their tufts by 0.5 µm. Nearly all of the rest were undecided. A cheat who
  chose which sacks to go back to got a wrong grade for under 1%.

  | Sacks, in kg | Wrong final grades | With an instrument at the edge of its tolerance |
  |-|-|-|
  | 6, 8, 35, 40, 40 and 25 | 0 | 12 (0.6%) |
  | ten of 12.5 | 0 | 13 (0.65%) |
  | 161, and 39 of 1 | 2 (0.1%) | 25 (1.25%) |
  | 50, 1 and 1 | 0 | 29 (1.45%) |
  | 1,000 and 0.01 | 1 (0.05%) | 35 (1.75%) |

  In the last two rows, one sack is nearly all the weight. The tests hold each side of each row under
  1%, and under 4% with that instrument.

## The source
In src/, **talk**, **protocol** and **replies** handle a connection, and **state** has the stored
tables and their rules. The rest never waits: **fibers**, **instruments** and **readings** do the
counting, and **orders**, **sacks**, **rounds**, **estimates**, **rounding**, **grades** and
**verdicts** do the grading.
