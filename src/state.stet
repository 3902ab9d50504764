// The stored data, and the rules that every change to it has to follow.
import random
import server/saved_state
import server/store
import ./fibers { Microns, Tally }
import ./instruments { Instrument, Reference }
import ./labels { Label, LotName, SackNumber, TuftNumber }
import ./orders { TuftOrder }
import ./readings { Reading }
import ./refusal { Refusal }
import ./sacks { NumberedTuft, Sack, Weight }
import ./verdicts { FinalGrade, Verdict }

// A check settles all of an instrument's unchecked tufts in one change, which other writers wait
// for.
const max_unchecked_tufts = 10_000

pub data Lot {
  // All of the lot's sacks, in the order that they're to be sampled.
  draw: List<SackNumber>,

  // What each sack weighs, in the order of their numbers. It's empty if the lot wasn't weighed.
  weights: List<Weight> = [],

  // The name of the buyer who opened it. Earlier releases didn't save it.
  owner: Text? = none,
}

// The last part is the name of the instrument that measured the tuft.
type ReadingKey = (LotName, SackNumber, TuftNumber, Text)

spec fn key_of(label: Label, sender: Str) -> ReadingKey {
  (label.lot, label.sack, label.tuft, sender)
}

data ReadingIndexes { unchecked_by: store.Index<Text> }

ReadingIndexes is store.Indexes<ReadingKey, Reading> {
  fn add_keys(edit self, key: ReadingKey, reading: Reading) {
    if reading.unchecked.total() > 0 { @unchecked_by.add(key.3) }
  }
}

type Readings = store.Table<ReadingKey, Reading, store.InMemory, ReadingIndexes>
type TuftOrders = store.Table<(LotName, SackNumber), TuftOrder>

// How an instrument's check went, and how many fibers that confirmed and rejected.
pub data CheckOutcome { has_passed: Bool, confirmed: Int = 0, rejected: Int = 0 }

// One sign-in by an instrument. They're numbered from 1.
pub type Session { pub readonly instrument: Text, number: Int }

pub type State {
  lots: store.Table<LotName, Lot> = store.Table(),
  finals: store.Table<LotName, FinalGrade> = store.Table(),
  instruments: store.Table<Text, Instrument> = store.Table(),
  sign_ins: store.Table<Text, Int> = store.Table(),  // how many each instrument has made
  readings: store.Table<ReadingKey, Reading, store.InMemory, ReadingIndexes> = store.Table(),
  tuft_orders: store.Table<(LotName, SackNumber), TuftOrder> = store.Table(),

  // This is counted apart from the readings, so that `rules` can compare the two.
  fibers_received: Int = 0,
}

pub State is store.Tables

pub const database = saved_state.Database<State>.new()

pub State is saved_state.Stored {
  // This runs after every change, and nothing is saved if a rule is broken.
  fn rules(before: State, after: State, edit tx: saved_state.Tx) {
    draws_are_fixed =
      after.lots.all_changes(before.lots, (_, was, now) => was is none or now?.draw == was?.draw)
    kept_draws_are_fixed =
      tx.keeps_rule("a lot's sacks are drawn only as it's opened", draws_are_fixed)
    proved require kept_draws_are_fixed

    owners_are_fixed = after.lots.all_changes(before.lots, (_, was, now) => if was is none {
      now?.owner is not none
    } else {
      now?.owner == was?.owner
    })

    kept_owners_are_fixed =
      tx.keeps_rule("a lot gets its owner as it's opened, and never another", owners_are_fixed)
    proved require kept_owners_are_fixed

    weights_come_first = after.lots.all_changes(
      before.lots,
      (name, was, now) => was is none
        or (now?.weights.size == was?.weights.size and not is_measured(after.readings, name)),
    )
    kept_weights_come_first = tx.keeps_rule(
      "weights come only with a new lot, and are corrected only before it's measured",
      weights_come_first,
    )
    proved require kept_weights_come_first

    draws_are_whole =
      after.lots.all_changes(before.lots, (_, _, now) => now?.has_each_sack() != false)
    kept_draws_are_whole = tx.keeps_rule("a draw has each sack exactly once", draws_are_whole)
    proved require kept_draws_are_whole

    weights_are_whole =
      after.lots.all_changes(before.lots, (_, _, now) => now?.weighs_all_or_none() != false)
    kept_weights_are_whole =
      tx.keeps_rule("a lot has a weight for every sack, or for none", weights_are_whole)
    proved require kept_weights_are_whole

    newly_counted = after.readings.total_change(before.readings, reading => reading.total())
    newly_received = i128(after.fibers_received) - before.fibers_received
    kept_counted_once =
      tx.keeps_rule("every fiber is counted once", newly_counted == newly_received)
    proved require kept_counted_once

    numbers_only_rise = after.instruments.all_changes(
      before.instruments,
      (name, _, _) => after.has_new_message(before, name),
    )
    fibers_are_numbered = after.readings.all_changes(
      before.readings,
      (key, _, _) => after.has_new_message(before, key.3),
    )
    kept_numbers_are_used_up = tx.keeps_rule(
      "each message uses up a number for good",
      numbers_only_rise and fibers_are_numbered,
    )
    proved require kept_numbers_are_used_up

    checks_are_heeded = after.readings.all_changes(
      before.readings,
      (key, was, now) => heeds_checks(
        was else Reading(),
        now else Reading(),
        before.instrument(key.3),
        after.instrument(key.3),
      ),
    )
    kept_checks_are_heeded =
      tx.keeps_rule("down only counts between two passes against one reference", checks_are_heeded)
    proved require kept_checks_are_heeded

    finals_are_judged = after.finals.all_changes(
      before.finals,
      (name, _, now) => now is none or (now is some(grade) and after.supports(name, grade)),
    )
    kept_finals_are_judged =
      tx.keeps_rule("a grade is saved only as its lot's checked fibers give it", finals_are_judged)
    proved require kept_finals_are_judged

    finals_are_fixed = after.finals.all_old_rows(before.finals, _ => false)
    kept_finals_are_fixed = tx.keeps_rule("a final grade never changes", finals_are_fixed)
    proved require kept_finals_are_fixed
  }
}

// The draw has a place for each sack and no more, so one that has them all has none twice.
fn Lot.has_each_sack(self) -> Bool {
  not @draw.is_empty() and every sack in 1..@draw.size + 1 { @draw.any(drawn => drawn == sack) }
}

fn Lot.weighs_all_or_none(self) -> Bool { @weights.is_empty() or @weights.size == @draw.size }

fn State.has_new_message(self, before: State, sender: Str) -> Bool {
  @instrument(sender).next_message > before.instrument(sender).next_message
}

// Whether the lot's stored fibers come to exactly this grade, which they don't until all are
// checked.
fn State.supports(self, name: LotName, grade: FinalGrade) -> Bool {
  claim if result { is_all_checked(@readings, name) }

  @lots.get(name) is some(lot) and verdict_on(@readings, @tuft_orders, name, lot) == :final(grade)
}

// An instrument's down is added only while its latest check is a pass. It's confirmed only if the
// one before that was too, against the same reference. `earlier` and `later` are the instrument
// before and after the change.
fn heeds_checks(was: Reading, now: Reading, earlier: Instrument, later: Instrument) -> Bool {
  confirmed = now.settled.down - was.settled.down
  if not later.passed_last_check {
    return confirmed == 0 and now.unchecked.down <= was.unchecked.down
  }

  has_passed_twice =
    later.checked_against is some(reference) and earlier.has_passed_against(reference)
  confirmed <= if has_passed_twice { was.unchecked.down } else { 0 }
}

// ## Lots

pub fn State.lot(self, name: LotName) -> Lot { @lots.get(name) else fail Refusal.missing }

fn Lot.weight_of(self, sack: SackNumber) -> Weight? {
  if @weights.is_empty() { none } else { @weights[sack - 1] }
}

// The seed has to be one that neither the buyer nor the herder can predict.
pub fn State.open_lot(
  edit self,
  buyer: Str,
  name: LotName,
  sacks: SackNumber,
  seed: u64,
  weights: [Weight] = [],
) -> Lot {
  require weights.is_empty() or weights.size == sacks
  claim succeeds == ((old @lots).row(name) is none)

  // **The draw** has each of the lot's sacks exactly once, and the buyer is told the one that's
  // saved.
  claim if succeeds {
    result.draw.size == sacks and every sack in 1..sacks + 1 { result.draw.count_of(sack) == 1 }
  }

  claim if succeeds { @lots.row(name) == result and result.weights == weights }
  claim if succeeds { result.owner is some(owner) and owner == buyer }

  if @lots.has(name) { fail Refusal.exists }

  lot = Lot { draw: draw_sacks(sacks, seed), weights, owner: buyer }
  @lots.insert(name, lot)
  lot
}

fn draw_sacks(sacks: SackNumber, seed: u64) -> List<SackNumber> {
  claim result.size == sacks
  claim every sack in 1..sacks + 1 { result.has(sack) and result.count_of(sack) == 1 }

  var draw = List<SackNumber>(), rng = random.new(seed)
  for i in 0..sacks {
    invariant every sack: SackNumber {
      draw.count_of(sack) == if sack <= i { 1 } else { 0 }
    }

    draw.push(i + 1)
  }

  rng.shuffle(edit draw)
  draw
}

// Whoever has seen some of a lot's widths could choose its grade by choosing its weights, so
// they're fixed from its first fiber on.
pub fn State.correct_weight(
  edit self,
  buyer: Str,
  name: LotName,
  sack: SackNumber,
  weight: Weight,
) -> Lot {
  // It's refused just for a sack that doesn't exist, or else for another buyer's lot, or else for
  // one whose weights are fixed.
  claim if (old @lots).row(name) is some(was) and sack <= was.draw.size {
    if was.owner is some(owner) and owner != buyer {
      fails Refusal.owner
    } else if was.weights.is_empty()
        or @finals.row(name) is not none
        or has_fibers(@readings, name) {
      fails Refusal.fixed
    } else {
      succeeds
    }
  } else {
    fails Refusal.missing
  }

  // **Just that weight.** The draw, the owner, the other sacks and the other lots stay as they
  // were.
  claim if succeeds {
    (old @lots).row(name) is some(was)
      and result.draw == was.draw
      and result.owner == was.owner
      and result.weights.size == was.weights.size
      and every i, now in result.weights {
        now == if i == sack - 1 { weight } else { was.weights[i] }
      }
  }

  claim if succeeds {
    @lots.row(name) == result and @lots.differs_only_at(old @lots, name)
  }

  claim identical(self, State { ..old self, lots: @lots })
  claim if fails { identical(self, old self) }

  // **No swaying.** Whatever is asked for, a lot that anyone has measured stays as it was.
  claim every key: ReadingKey {
    if (old @readings).row(key) is not none { @lots.row(key.0) == (old @lots).row(key.0) }
  }

  // Nor does any lot that another buyer opened change.
  claim every other: LotName {
    if (old @lots).row(other) is some(was) and was.owner is some(owner) and owner != buyer {
      @lots.row(other) == was
    }
  }

  var lot = @lot(name)
  if sack > lot.draw.size { fail Refusal.missing }
  if lot.owner is some(owner) and owner != buyer { fail Refusal.owner }
  if lot.weights.is_empty() or @is_final(name) or is_measured(@readings, name) {
    fail Refusal.fixed
  }

  if not lot.has_each_sack() or not lot.weighs_all_or_none() { panic("a stored lot breaks a rule") }

  lot.weights[sack - 1] = weight
  @lots.put(name, lot)
  lot
}

// Rejected fibers count too, or failing a check would be a way to unfix the weights.
fn is_measured(readings: Readings, name: LotName) -> Bool {
  claim result == has_fibers(readings, name)

  readings.count_under(name) > 0
}

// Some instrument has a reading of one of the lot's tufts.
spec fn has_fibers(readings: Readings, name: LotName) -> Bool {
  any key: ReadingKey { key.0 == name and readings.row(key) is not none }
}

pub fn State.readings_of(self, name: LotName) -> List<Reading> {
  if not @lots.has(name) { fail Refusal.missing }
  @readings.all().under(name).values()
}

// Returns all of a lot's sacks, in the order that they were drawn.
pub fn State.sacks_of(self, name: LotName) -> List<Sack> {
  sacks_in(@readings, @tuft_orders, name, @lot(name))
}

fn sacks_in(readings: Readings, orders: TuftOrders, name: LotName, lot: Lot) -> List<Sack> {
  // They're in the order of the draw, and each has its own tufts and its own weight.
  claim result.size == lot.draw.size
  claim every i, sack in result {
    sack.number == lot.draw[i]
      and identical(
        sack,
        Sack(sack.number, tufts_in_order(readings, orders, name, sack.number), sack.weight),
      )
  }

  claim every sack in result {
    if lot.weights.is_empty() {
      sack.weight is none
    } else {
      sack.weight == lot.weights.get(sack.number - 1) and sack.weight is not none
    }
  }

  lot.draw.map(
    sack => Sack(sack, tufts_in_order(readings, orders, name, sack), lot.weight_of(sack))
  )
}

fn tufts_in_order(
  readings: Readings,
  orders: TuftOrders,
  name: LotName,
  sack: SackNumber,
) -> List<NumberedTuft> {
  // They're the sack's stored tufts, each just once, in its saved order.
  spec stored = tufts_of(readings, name, sack)
  claim is_permutation(result, stored.entry_list())
  claim result.count(tuft => tuft.value.down >= 100)
    == stored.values().count(tuft => tuft.down >= 100)
  claim result == (orders.row((name, sack)) else TuftOrder()).arrange(stored)

  order = orders.get((name, sack)) else TuftOrder()
  order.arrange(tufts_of(readings, name, sack))
}

// A tuft that several instruments have measured is still one tuft.
fn tufts_of(readings: Readings, name: LotName, sack: SackNumber) -> Map<TuftNumber, Tally> {
  claim adds_up(result, rows_of(readings, name, sack))

  var tufts = Map<TuftNumber, Tally>()
  rows = rows_of(readings, name, sack)
  for done, (key, reading) in rows {
    invariant adds_up(tufts, rows[..done])

    edit tuft = tufts.get_or_insert(key.2, Tally())
    tuft = tuft.plus(reading.tally())
  }

  tufts
}

// Each tuft has the fibers of the readings with its number, and of no others.
spec fn adds_up(tufts: Map<TuftNumber, Tally>, rows: [(ReadingKey, Reading)]) -> Bool {
  every number: TuftNumber {
    tuft = tufts.get(number) else Tally()
    tuft.down == sum_for(number, rows, tally => tally.down)
      and tuft.coarse == sum_for(number, rows, tally => tally.coarse)
      and tuft.rejected == sum_for(number, rows, tally => tally.rejected)
      and tuft.total_width() == sum_for(number, rows, tally => tally.total_width())
  }
}

spec fn sum_for(tuft: TuftNumber, rows: [(ReadingKey, Reading)], amount: fn(Tally) -> Int) -> Int {
  rows.sum(row => if row.0.2 == tuft { amount(row.1.settled) + amount(row.1.unchecked) } else { 0 })
}

fn rows_of(readings: Readings, name: LotName, sack: SackNumber) -> List<(ReadingKey, Reading)> {
  // These are all of the sack's stored readings, each just once.
  claim every (key, reading) in result {
    key.0 == name and key.1 == sack and readings.row(key) == reading
  }

  claim every key: ReadingKey {
    if key.0 == name and key.1 == sack and readings.row(key) is not none {
      result.map(row => row.0).has(key)
    }
  }

  claim every i in 0..result.size {
    every j in 0..i { result[i].0 != result[j].0 }
  }

  readings.all().under((name, sack)).to_list()
}

// One tuft's fibers, checked or waiting, from every instrument.
fn tuft_at(stored: Readings, label: Label) -> Tally {
  readings.combined(stored.all().under((label.lot, label.sack, label.tuft)).values())
}

// ## Grades

// This is private, since a grade that it calls final may not have been saved yet.
fn State.judge(self, name: LotName) -> Verdict {
  if @finals.get(name) is some(saved) { return :final(saved) }
  verdict_on(@readings, @tuft_orders, name, @lot(name))
}

fn State.is_final(self, name: LotName) -> Bool { @finals.has(name) }

// Returns none if the lot has earned a final grade, which `grade` has to save first.
pub fn State.verdict_to_tell(self, name: LotName) -> Verdict? {
  // **Final for good.** Just the saved grade is ever called final, and it always is.
  claim if succeeds and result is some(:final(told)) { @finals.row(name) == told }
  claim if @finals.row(name) is some(saved) { succeeds and result == Verdict.final(saved) }

  verdict = @judge(name)
  if verdict is :final(_) and not @is_final(name) { none } else { verdict }
}

// Judges a lot, and saves its grade if that's final.
pub fn State.grade(edit self, name: LotName) -> Verdict {
  // A lot that exists is always judged, and it has a saved grade just when it's called final.
  claim if (old @lots).row(name) is not none { succeeds }
  claim if succeeds {
    if result is :final(given) { @finals.row(name) == given } else { @finals.row(name) is none }
  }

  claim if (old @finals).row(name) is some(saved) { succeeds and result == :final(saved) }

  // Until then, the verdict is worked out from the lot's stored fibers.
  claim if succeeds and (old @finals).row(name) is none {
    @lots.row(name) is some(lot) and result == verdict_on(@readings, @tuft_orders, name, lot)
  }

  claim identical(@finals, old @finals) or @finals.differs_only_at(old @finals, name)

  verdict = @judge(name)
  if verdict is :final(grade) and not @is_final(name) { @finals.insert(name, grade) }
  verdict
}

// No fiber of the lot is waiting for a check.
spec fn is_all_checked(readings: Readings, name: LotName) -> Bool {
  every key: ReadingKey {
    if key.0 == name and readings.row(key) is some(reading) { reading.unchecked.total() == 0 }
  }
}

fn verdict_on(readings: Readings, orders: TuftOrders, name: LotName, lot: Lot) -> Verdict {
  // What's proved of `judge` holds of the whole stored lot.
  claim result
    == verdicts.judge(sacks_in(readings, orders, name, lot), unchecked_by(readings, name))
  claim if result is :final(_) | :undecided(_) { is_all_checked(readings, name) }

  // **Several sacks.** Each of the first 30 in the draw has two tufts with 100 fibers of down, and
  // so has every sack of a weighed lot.
  claim if result is :final(_) {
    every i in 0..if lot.weights.is_empty() { min(30, lot.draw.size) } else { lot.draw.size } {
      tufts_of(readings, name, lot.draw[i]).values().count(tuft => tuft.down >= 100) >= 2
    }
  }

  // **No tuft left out.** There's no grade, nor any figure, while any sack has a tuft with 50
  // fibers of down that doesn't count.
  claim if result.finding() is not none {
    every sack in lot.draw {
      every _, tuft in tufts_of(readings, name, sack) { tuft.down < 50 or tuft.down >= 100 }
    }
  }

  verdicts.judge(sacks_in(readings, orders, name, lot), unchecked_by(readings, name))
}

fn unchecked_by(readings: Readings, name: LotName) -> List<Text> {
  claim result.is_empty() == is_all_checked(readings, name)

  var names = Set<Text>()
  for row in readings.all().under(name) {
    invariant names.is_empty() or not is_all_checked(readings, name)
    invariant every key: ReadingKey {
      if key.0 == name and readings.row(key) is some(reading) and reading.unchecked.total() > 0 {
        _rest.rows_left().has(key) or not names.is_empty()
      }
    }

    if row.value().unchecked.total() > 0 { names.add(row.key().3) }
  }

  names.keys().sorted()
}

// ## Instruments

pub fn State.instrument(self, name: Str) -> Instrument { @instruments.get(name) else Instrument() }

// Only the latest of an instrument's sessions may send messages. An earlier one may still have some
// on their way, which would take the numbers that the instrument is about to use.
fn State.is_latest(self, session: Session) -> Bool {
  @sign_ins.get(session.instrument) == session.number
}

pub fn State.sign_in(edit self, name: Str) -> Session {
  // The new session replaces all of this instrument's earlier ones, and no other instrument's.
  claim result.instrument == name and @is_latest(result)
  claim result.number > ((old @sign_ins).row(name) else 0)
  claim @sign_ins.differs_only_at(old @sign_ins, name)

  number = (@sign_ins.get(name) else 0) + 1
  @sign_ins.put(name, number)
  Session { instrument: name, number }
}

// Returns how the fibers were counted.
pub fn State.add_fibers(
  edit self,
  session: Session,
  number: Int,
  label: Label,
  widths: [Microns?],
  reference: Reference,
) -> Tally {
  claim if succeeds {
    (old self).is_latest(session)
      and number == (old self).instrument(session.instrument).next_message
      and @instrument(session.instrument).next_message == number + 1
      and @fibers_received == old @fibers_received + widths.size
  }

  // It accepts the next message for any sack that exists, unless the instrument is at its limit.
  claim if (old self).is_latest(session)
      and number == (old self).instrument(session.instrument).next_message
      and old @lots.row(label.lot) is some(lot)
      and label.sack <= lot.draw.size
      and (old @readings).rows_with(it => it.unchecked_by, session.instrument).size() < 10_000 {
    succeeds
  }

  // The fibers go to the tuft on their label, in a sack that the lot has, and to no other.
  spec labeled = key_of(label, session.instrument)
  claim if succeeds {
    @lots.row(label.lot) is some(lot) and label.sack <= lot.draw.size
  }

  claim if succeeds { @readings.differs_only_at(old @readings, labeled) }

  // **The check before.** They're usable only after a pass against the server's reference, and
  // until the lot's grade is saved.
  claim if succeeds {
    @readings.row(labeled) is some(now)
      and now.is_after_fibers(
        (old @readings).row(labeled) else Reading(),
        fibers.tally(widths),
        (old self).instrument(session.instrument).has_passed_against(reference)
          and @finals.row(label.lot) is none,
      )
  }

  // **A tuft's place.** It goes last in its sack as it reaches 100 fibers of down, and otherwise no
  // tuft moves.
  spec in_sack = (label.lot, label.sack)
  claim if succeeds {
    had = tuft_at(old @readings, label).down
    if had < 100 <= had + result.down {
      @tuft_orders.differs_only_at(old @tuft_orders, in_sack)
        and @tuft_orders.row(in_sack) is some(order)
        and order.has_put_last((old @tuft_orders).row(in_sack) else TuftOrder(), label.tuft)
    } else {
      identical(@tuft_orders, old @tuft_orders)
    }
  }

  // Sending fibers is no way to pass a check, or to change what one was against.
  claim every name: Text {
    @instrument(name).passed_last_check == (old self).instrument(name).passed_last_check
      and @instrument(name).checked_against == (old self).instrument(name).checked_against
  }

  if not @is_latest(session) { fail Refusal.replaced }

  sender = session.instrument
  var instrument = @instrument(sender)
  instrument.take_message(number)
  if label.sack > @lot(label.lot).draw.size { fail Refusal.missing }

  key: ReadingKey = (label.lot, label.sack, label.tuft, sender)
  var reading = @readings.get(key) else Reading()
  is_at_limit = @readings.count_by(it => it.unchecked_by, sender) >= max_unchecked_tufts
  if is_at_limit and reading.unchecked.total() == 0 { fail Refusal.check }

  is_usable = instrument.has_passed_against(reference) and not @is_final(label.lot)
  counted = reading.add(fibers.tally(widths), is_usable)
  tuft = tuft_at(@readings, label)
  if not sacks.has_enough_down(tuft) and sacks.has_enough_down(tuft.plus(counted)) {
    var order = @tuft_orders.get((label.lot, label.sack)) else TuftOrder()
    order.put_last(label.tuft)
    @tuft_orders.put((label.lot, label.sack), order)
  }

  @readings.put(key, reading)
  @instruments.put(sender, instrument)
  @fibers_received += widths.size
  counted
}

pub fn State.add_check(
  edit self,
  session: Session,
  number: Int,
  measured: Microns?,
  reference: Reference,
) -> CheckOutcome {
  claim succeeds
    == ((old self).is_latest(session)
      and number == (old self).instrument(session.instrument).next_message)
  claim if succeeds {
    result.has_passed == (measured is some(width) and -10 <= width.units - reference.units <= 10)
      and @instrument(session.instrument).passed_last_check == result.has_passed
      and @instrument(session.instrument).checked_against == reference
      and @instrument(session.instrument).next_message == number + 1
      and @instruments.differs_only_at(old @instruments, session.instrument)
  }

  // **The check after.** It settles all of this instrument's unchecked fibers, in every lot, and
  // leaves all other fibers alone. It confirms them just if it and the check before them both
  // passed against this reference.
  claim if succeeds {
    every key: ReadingKey {
      is_checked(
        (old @readings).row(key),
        @readings.row(key),
        key.3 == session.instrument,
        result.has_passed
          and (old self).instrument(session.instrument).has_passed_against(reference),
      )
    }
  }

  if not @is_latest(session) { fail Refusal.replaced }

  sender = session.instrument
  var instrument = @instrument(sender)
  instrument.take_message(number)
  had_passed = instrument.has_passed_against(reference)
  instrument.record_check(measured, reference)
  has_passed = instrument.passed_last_check
  confirms = had_passed and has_passed
  @instruments.put(sender, instrument)

  var settled = 0
  waiting = @readings.all_with_key(it => it.unchecked_by, sender).keys()
  for done, key in waiting {
    invariant every other: ReadingKey {
      if waiting[..done].has(other) {
        other.3 == sender
          and is_checked((old @readings).row(other), @readings.row(other), true, confirms)
      } else {
        @readings.row(other) == (old @readings).row(other)
      }
    }

    var reading = @readings.get(key) else panic("an index only has the keys of rows")
    settled += reading.unchecked.total()
    reading.settle(confirms)
    @readings.put(key, reading)
  }

  if confirms {
    CheckOutcome { has_passed, confirmed: settled }
  } else {
    CheckOutcome { has_passed, rejected: settled }
  }
}

// What a check does to one reading. `is_own` is true if the checked instrument made it.
spec fn is_checked(was: Reading?, now: Reading?, is_own: Bool, confirms: Bool) -> Bool {
  if is_own and was is some(earlier) and earlier.unchecked.total() > 0 {
    now is some(later) and later.is_after_check(earlier, confirms)
  } else {
    now == was
  }
}
