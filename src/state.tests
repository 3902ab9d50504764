type Sender = east | west

// Each instrument signs in once.
fn Sender.session(self) -> Session { Session { instrument: @name, number: 1 } }

fn State.next_message(self, sender: Sender) -> Int { @instrument(sender.name).next_message }

// These two send an instrument's next message, with a reference of 16.
fn State.send_check(edit self, sender: Sender, width: Microns = 16) -> CheckOutcome {
  @add_check(sender.session(), @next_message(sender), width, 16)
}

fn State.send_fibers(edit self, sender: Sender, label: Label, widths: [Microns?]) -> Tally {
  @add_fibers(sender.session(), @next_message(sender), label, widths, 16)
}

// A State with the lot "bat", in which these instruments have signed in and passed a check.
fn ready_state(sacks: SackNumber, senders: [Sender] = [:east]) -> State {
  var state = State {}
  _ = state.open_lot("saraa", "bat", sacks, 0)
  for sender in senders {
    expect state.sign_in(sender.name) == sender.session()
    _ = state.send_check(sender)
  }

  state
}

fn in_bat(sack: SackNumber, tuft: TuftNumber) -> Label { Label { lot: "bat", sack, tuft } }

// What the stored fibers of "bat" come to, with nothing saved.
fn State.verdict_on_bat(self) -> Verdict {
  judge_stored(@readings, @tuft_orders, "bat", @lot("bat"))
}

test "an instrument can leave only so many tufts unchecked" {
  set_time_limit(120s)
  var state = ready_state(1_000)
  for i in 0..10_000 {
    _ = state.send_fibers(:east, in_bat(1 + i / 100, 1 + i % 100), [15])
  }

  (begun, fresh) = (in_bat(1, 1), in_bat(101, 1))
  next = state.next_message(:east)
  expect state.send_fibers(:east, fresh, [15]) fails :check
  expect state.next_message(:east) == next
  expect state.send_fibers(:east, begun, [15]).down == 1
  expect state.send_check(:east).confirmed == 10_001
  expect state.send_fibers(:east, fresh, [15]).down == 1
}

// Each order is due 1,000 times, give or take 31.
test "every order of a lot's sacks is drawn about as often" {
  var times = Map<List<SackNumber>, Int>(), seeds = random.new(1)
  for _ in 0..24_000 { times.increment(draw_sacks(4, seeds.next())) }
  expect times.size == 24
  expect times.all((_, count) => 850 <= count <= 1_150)
}

type Weights = List<Weight> where 1 <= it.size <= 8

test "a corrected lot is just as if it had been opened with the right weights" (
  typed: Weights,
  corrections: List<(u8, Weight)>,
  seed: u64,
) {
  var state = State {}, right: List<Weight> = copy typed
  _ = state.open_lot("saraa", "bat", typed.size, seed, typed)
  other = state.open_lot("saraa", "bat-2", typed.size, seed, typed)
  for (choice, weight) in corrections {
    place = Int(choice) % typed.size
    right[place] = weight
    var fresh = State {}
    expected = fresh.open_lot("saraa", "bat", typed.size, seed, right)
    expect state.correct_weight("saraa", "bat", place + 1, weight) == expected
    expect state.lot("bat") == expected and state.lot("bat-2") == other
  }
}

// ## Breaking each of `State.rules` on purpose, which the commands never do

const first_tuft: ReadingKey = ("bat", 1, 1, "east")

// "bat" has been sampled enough and checked, but not yet graded.
fn sampled_state() -> State {
  var state = ready_state(1)
  for tuft in 1..=30 { _ = state.send_fibers(:east, in_bat(1, tuft), [14; 100]) }
  _ = state.send_check(:east)
  state
}

// Returns whether the rules allow this edit, starting from a State in which "bat" is final.
fn is_allowed(make_edit: fn(edit State) fails Refusal) -> Bool {
  var before = sampled_state()
  expect before.judge_and_save("bat") is :final(_)
  is_allowed_from(before, make_edit)
}

fn is_allowed_from(before: State, make_edit: fn(edit State) fails Refusal) -> Bool {
  var after = copy before, tx = saved_state.fake_tx("", Moment.epoch())
  make_edit(edit after)
  saved_state.run_rules(before, after, edit tx)
  tx.broken_rule is none
}

fn owned(draw: [SackNumber], weights: [Weight] = []) -> Lot {
  Lot { draw, weights, owner: "saraa" }
}

test "fibers can't be lost or made up" {
  expect is_allowed(state => { _ = state.send_fibers(:east, in_bat(1, 1), [15]) })

  expect not is_allowed(state => {
    state.readings.remove(first_tuft)
    use_number(edit state, "east")
  })

  expect not is_allowed(state => { state.fibers_received += 1 })
}

test "a lot can't be drawn again, and a final grade can't be withdrawn" {
  expect not is_allowed(state => state.lots.put("bat", owned([2, 1])))
  expect not is_allowed(state => state.finals.remove("bat"))
}

test "a grade can't be saved unless it's just what the lot's own fibers come to" {
  before = sampled_state()
  :final(earned) = before.verdict_on_bat() else panic("the lot was sampled enough")
  expect is_allowed_from(before, state => state.finals.put("bat", earned))

  coarser = FinalGrade { ..earned, grade: :third }
  expect not is_allowed_from(before, state => state.finals.put("bat", coarser))
  overstated = FinalGrade { ..earned, finding: verdicts.Finding { ..earned.finding, tufts: 60 } }
  expect not is_allowed_from(before, state => state.finals.put("bat", overstated))

  expect not is_allowed_from(before, state => state.finals.put("nobody", earned))
  expect not is_allowed_from(before, state => {
    _ = state.open_lot("saraa", "dorj", 1, 0)
    state.finals.put("dorj", earned)
  })
}

test "a grade can't be saved while any fiber is waiting for a check" {
  var before = sampled_state()
  :final(earned) = before.verdict_on_bat() else panic("the lot was sampled enough")
  width: Microns? = each(some(Microns.units(1_400)), some(Microns.units(7_000)), none)
  _ = before.send_fibers(:east, in_bat(1, 31), [width])
  expect not is_allowed_from(before, state => state.finals.put("bat", earned))
}

test "a draw can't leave a sack out, or have one twice" {
  expect is_allowed(state => state.lots.put("dorj", owned([2, 3, 1])))
  bad_draws: List<List<SackNumber>> = [[], [2], [1, 1], [1, 3], [2, 2, 1], [3, 2, 3]]
  for draw in bad_draws {
    expect not is_allowed(state => state.lots.put("dorj", owned(draw)))
  }
}

test "a lot's weights can't be given later or taken away, and its draw can't be changed" {
  expect not is_allowed_from(sampled_state(), state => state.lots.put("bat", owned([1], [5])))

  var before = State {}
  plain = before.open_lot("saraa", "bat", 2, 0)
  expect not is_allowed_from(before, state => state.lots.put("bat", Lot {
    ..plain,
    weights: [5, 6],
  }))

  lot = before.open_lot("saraa", "dorj", 2, 0, [5, 6])
  for other in [Lot { ..lot, weights: [] }, Lot { ..lot, draw: lot.draw.reversed() }] {
    expect not is_allowed_from(before, state => state.lots.put("dorj", other))
  }

  expect not is_allowed_from(before, state => state.lots.remove("dorj"))
}

test "a lot's weights can be changed until its first fiber, and not along with it or after" {
  var before = sampled_state()
  lot = before.open_lot("saraa", "dorj", 2, 0, [5, 6])
  label = Label { lot: "dorj", sack: 1, tuft: 1 }
  others: List<List<Weight>> = [[6, 5], [5, 6.01]]
  changed = Lot { ..lot, weights: others[each(0..2)] }
  expect is_allowed_from(before, state => state.lots.put("dorj", changed))
  expect not is_allowed_from(before, state => {
    _ = state.send_fibers(:east, label, [none])
    state.lots.put("dorj", changed)
  })

  _ = before.send_fibers(:east, label, [none])
  expect not is_allowed_from(before, state => state.lots.put("dorj", changed))
}

test "a new lot has to have an owner, and no lot can lose, change or later gain one" {
  expect not is_allowed(state => state.lots.put("dorj", Lot { draw: [1] }))

  owners: List<Text?> = [none, "saraa", "bold"]
  (was, now) = (owners[each(0..3)], owners[each(0..3)])
  var before = State {}
  before.lots.put("dorj", Lot { draw: [1], weights: [5], owner: was })
  corrected = Lot { draw: [1], weights: [6], owner: now }
  expect is_allowed_from(before, state => state.lots.put("dorj", corrected)) == (now == was)
}

test "a lot can't have too few weights, or too many" {
  count = each(0..4)
  lot = owned([2, 1], List<Weight>.filled(count, 5))
  expect is_allowed(state => state.lots.put("dorj", lot)) == (count is 0 | 2)
}

test "down can't be added by an instrument that hasn't passed, or skip the check that follows" {
  expect is_allowed(state => add_down(edit state, "east", is_confirmed: false))
  expect not is_allowed(state => add_down(edit state, "east", is_confirmed: true))
  expect not is_allowed(state => add_down(edit state, "west", is_confirmed: false))
}

test "down can't be confirmed by a pass against another reference than the one before it" {
  var before = sampled_state()
  _ = before.send_fibers(:east, in_bat(1, 1), [15])
  reference: Reference = each(16, 16.01, 17)
  expect (reference == 16) == is_allowed_from(before, state => {
    var instrument = state.instrument("east")
    instrument.take_message(instrument.next_message)
    instrument.record_check(reference, reference)
    state.instruments.put("east", instrument)
    _ = state.readings.update(first_tuft, reading => reading.settle(true))
  })
}

fn add_down(edit state: State, sender: Str, is_confirmed: Bool) {
  var reading = Reading()
  _ = reading.add(fibers.tally([15]), true)
  if is_confirmed { reading.settle(true) }
  state.readings.put(("bat", 1, 99, sender), reading)
  state.fibers_received += 1
  use_number(edit state, sender)
}

fn use_number(edit state: State, sender: Str) {
  var instrument = state.instrument(sender)
  instrument.take_message(instrument.next_message)
  state.instruments.put(sender, instrument)
}

test "an instrument's numbers can't start again" {
  expect is_allowed(state => use_number(edit state, "east"))
  expect not is_allowed(state => state.instruments.remove("east"))
  expect not is_allowed(state => state.instruments.put("east", Instrument()))
}

test "fibers can't be counted without using up a number" {
  expect not is_allowed(state => {
    unchanged = state.instrument("east")
    _ = state.send_fibers(:east, in_bat(1, 1), [15])
    state.instruments.put("east", unchanged)
  })
}

// ## Histories of a lot of three sacks

// Each sack has ten tufts, which are told apart by their widths. The steps only touch four.
type SmallSack = Int where 1 <= it <= 3
type SomeTuft = Int where 0 <= it <= 3

table Amount | fibers: Size {
  one        | 1
  half       | 50
  nearly     | 99
  whole      | 100
}

// After a check that fails, the instrument is set right and passes another.
type Step =
  | down(Sender, SmallSack, SomeTuft, Amount)
  | hair(SmallSack, SomeTuft)
  | check(Sender, Bool)

fn width_of(tuft: Int) -> Microns { Microns.units(1_400 + 150 * tuft) }

// A State, and the numbers that the operator gives to each sack's tufts.
data Bench { state: State, numbers: List<List<TuftNumber>> }

fn Bench.new(numbering: u64) -> Bench {
  var bench = Bench { state: ready_state(3, Sender.all), numbers: [] }, rng = random.new(numbering)
  for _ in 0..3 {
    var numbers = List<TuftNumber>.filled_by(100, i => i + 1)
    rng.shuffle(edit numbers)
    bench.numbers.push(numbers)
  }

  bench
}

fn Bench.send(edit self, sender: Sender, sack: SmallSack, tuft: Int, width: Microns, count: Size) {
  label = in_bat(sack, @numbers[sack - 1][tuft])
  _ = @state.send_fibers(sender, label, List<Microns?>.filled(count, width))
}

fn Bench.take_step(edit self, step: Step) {
  match step {
    :down(sender, sack, tuft, amount) => @send(sender, sack, tuft, width_of(tuft), amount.fibers)
    :hair(sack, tuft) => @send(:east, sack, tuft, 70, 100)
    :check(sender, passes) => {
      if not passes { _ = @state.send_check(sender, 17) }
      _ = @state.send_check(sender)
    }
  }
}

// The verdict, with 1 for the number of any tuft that it names.
fn Bench.unlabeled_verdict(self) -> Verdict {
  verdict = @state.verdict_on_bat()
  if verdict is :finish(sack, _) { :finish(sack, 1) } else { verdict }
}

test "how tufts are numbered changes nothing in a verdict but a tuft's label" (
  steps: List<Step>,
  one: u64,
  other: u64,
) {
  var benches = [Bench(one), Bench(other)]
  for step in steps {
    for edit bench in benches { bench.take_step(step) }
    expect benches[0].unlabeled_verdict() == benches[1].unlabeled_verdict()
  }

  // Filling all of each sack's tufts sees to it that the verdict has figures.
  for edit bench in benches {
    for sack in 1..=3 {
      for tuft in 0..10 { bench.send(:east, sack, tuft, width_of(tuft), 100) }
    }
  }

  expect benches[0].state.verdict_on_bat() == benches[1].state.verdict_on_bat()
}

data Batch { sender: Sender, sack: Int, tuft: Int, fibers: Size, is_waiting: Bool }

// The down that hasn't been rejected, and a line of the tufts that have 100 fibers of it.
data Model { batches: List<Batch> = [], line: List<(Int, Int)> = [] }

fn Model.down(self, sack: Int, tuft: Int) -> Int {
  @batches.filter(batch => (batch.sack, batch.tuft) == (sack, tuft)).sum(it => it.fibers)
}

fn Model.has_enough(self, sack: Int, tuft: Int) -> Bool { @down(sack, tuft) >= 100 }

fn Model.take_step(edit self, step: Step) {
  match step {
    :down(sender, sack, tuft, amount) => {
      @batches.push(Batch { sender, sack, tuft, fibers: amount.fibers, is_waiting: true })
      if @has_enough(sack, tuft) and not @line.has((sack, tuft)) { @line.push((sack, tuft)) }
    }
    :hair(_, _) => {}
    :check(sender, passes) => {
      @batches.retain(batch => passes or batch.sender != sender or not batch.is_waiting)
      for edit batch in @batches {
        if batch.sender == sender { batch.is_waiting = false }
      }

      @line = @line.filter(((sack, tuft)) => @has_enough(sack, tuft))
    }
  }
}

test "a sack's tufts count in the order that they reached 100 fibers of down" (
  steps: List<Step>,
  numbering: u64,
) {
  var bench = Bench(numbering), model = Model {}
  for step in steps {
    bench.take_step(step)
    model.take_step(step)
    for sack in bench.state.sacks_of("bat") {
      in_line = model.line.filter(it => it.0 == sack.number)
      expect sack.tuft_means == in_line.map(it => F64(width_of(it.1)))
    }
  }
}

test "the tuft to finish is the lowest-numbered with 50 to 99 fibers of down, in the first such sack" (
  steps: List<Step>,
  numbering: u64,
) {
  var bench = Bench(numbering), model = Model {}
  for step in steps {
    bench.take_step(step)
    model.take_step(step)
    unfinished = bench.state.lot("bat").draw.flat_map(sack => {
      tufts = [0, 1, 2, 3].filter(tuft => 50 <= model.down(sack, tuft) <= 99)
      tufts.map(tuft => (sack, bench.numbers[sack - 1][tuft])).sorted()
    })

    if unfinished.first() is some((sack, tuft)) {
      expect bench.state.verdict_on_bat() == :finish(sack, tuft)
    } else {
      expect bench.state.verdict_on_bat() is :sample(_, _, none)
    }
  }
}
