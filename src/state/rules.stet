// The rules that every change to the stored data has to follow.
part of state

pub State is saved_state.Stored {
  // This runs after every change, and nothing is saved if a rule is broken.
  fn rules(before: State, after: State, edit tx: saved_state.Tx) {
    kept_draws =
      tx.keeps_rule("a lot's sacks are drawn only as it's opened", draws_are_fixed(before, after))
    proved require kept_draws

    kept_owners = tx.keeps_rule(
      "a lot gets its owner as it's opened, and never another",
      owners_are_fixed(before, after),
    )
    proved require kept_owners

    kept_weights = tx.keeps_rule(
      "weights come only with a new lot, and are corrected only before it's measured",
      weights_come_first(before, after),
    )
    proved require kept_weights

    kept_whole_draws =
      tx.keeps_rule("a draw has each sack exactly once", draws_are_whole(before, after))
    proved require kept_whole_draws

    kept_whole_weights = tx.keeps_rule(
      "a lot has a weight for every sack, or for none",
      weights_are_whole(before, after),
    )
    proved require kept_whole_weights

    kept_counts =
      tx.keeps_rule("every fiber is counted once", fibers_are_counted_once(before, after))
    proved require kept_counts

    kept_numbers =
      tx.keeps_rule("each message uses up a number for good", numbers_are_used_up(before, after))
    proved require kept_numbers

    kept_checks = tx.keeps_rule(
      "down only counts between two passes against one reference",
      checks_are_heeded(before, after),
    )
    proved require kept_checks

    kept_judging = tx.keeps_rule(
      "a grade is saved only as its lot's checked fibers give it",
      finals_are_judged(before, after),
    )
    proved require kept_judging

    kept_finals = tx.keeps_rule("a final grade never changes", finals_are_fixed(before, after))
    proved require kept_finals
  }
}

// ## Lots

fn draws_are_fixed(before: State, after: State) -> Bool {
  after.lots.all_changes(before.lots, (_, was, now) => was is none or now?.draw == was?.draw)
}

fn owners_are_fixed(before: State, after: State) -> Bool {
  after.lots.all_changes(before.lots, (_, was, now) => if was is none {
    now?.owner is not none
  } else {
    now?.owner == was?.owner
  })
}

fn weights_come_first(before: State, after: State) -> Bool {
  after.lots.all_changes(
    before.lots,
    (name, was, now) => was is none
      or (now?.weights.size == was?.weights.size and not is_measured(after.readings, name)),
  )
}

fn draws_are_whole(before: State, after: State) -> Bool {
  after.lots.all_changes(before.lots, (_, _, now) => now?.has_each_sack() != false)
}

fn weights_are_whole(before: State, after: State) -> Bool {
  after.lots.all_changes(before.lots, (_, _, now) => now?.weighs_all_or_none() != false)
}

// ## Messages

fn fibers_are_counted_once(before: State, after: State) -> Bool {
  newly_counted = after.readings.total_change(before.readings, reading => reading.total())
  newly_counted == i128(after.fibers_received) - before.fibers_received
}

fn numbers_are_used_up(before: State, after: State) -> Bool {
  numbers_only_rise = after.instruments.all_changes(
    before.instruments,
    (name, _, _) => after.has_new_message(before, name),
  )
  fibers_are_numbered = after.readings.all_changes(
    before.readings,
    ((_, _, _, sender), _, _) => after.has_new_message(before, sender),
  )
  numbers_only_rise and fibers_are_numbered
}

fn State.has_new_message(self, before: State, sender: Str) -> Bool {
  @instrument(sender).next_message > before.instrument(sender).next_message
}

fn checks_are_heeded(before: State, after: State) -> Bool {
  after.readings.all_changes(
    before.readings,
    ((_, _, _, sender), was, now) => heeds_checks(
      was else Reading(),
      now else Reading(),
      before.instrument(sender),
      after.instrument(sender),
    ),
  )
}

// An instrument's down is added only while its latest check is a pass. It's confirmed only if the
// one before that was too, against the same reference. `earlier` and `later` are the instrument
// before and after the change.
fn heeds_checks(was: Reading, now: Reading, earlier: Instrument, later: Instrument) -> Bool {
  confirmed = now.settled.down - was.settled.down
  if not later.passed_last_check {
    return confirmed == 0 and now.unchecked.down <= was.unchecked.down
  }

  has_passed_twice =
    later.checked_against is some(reference) and earlier.has_passed_against(reference)
  confirmed <= if has_passed_twice { was.unchecked.down } else { 0 }
}

// ## Final grades

fn finals_are_judged(before: State, after: State) -> Bool {
  after.finals.all_changes(
    before.finals,
    (name, _, now) => now is none or (now is some(grade) and after.supports(name, grade)),
  )
}

// Whether the lot's stored fibers come to exactly this grade, which they don't until all are
// checked.
fn State.supports(self, name: LotName, grade: FinalGrade) -> Bool {
  claim if result { is_all_checked(@readings, name) }

  @lots.get(name) is some(lot) and judge_stored(@readings, @tuft_orders, name, lot) == :final(grade)
}

fn finals_are_fixed(before: State, after: State) -> Bool {
  after.finals.all_old_rows(before.finals, _ => false)
}
