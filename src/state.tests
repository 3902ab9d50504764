const east = Session { instrument: "east", number: 1 }

test "an instrument can leave only so many tufts unchecked" {
  set_time_limit(120s)
  var state = State {}
  _ = state.open_lot("bat", 1_000, 0)
  expect state.sign_in("east") == east
  _ = state.add_check(east, 1, 16, 16)
  for i in 0..10_000 {
    label = Label { lot: "bat", sack: 1 + i / 100, tuft: 1 + i % 100 }
    _ = state.add_fibers(east, 2 + i, label, [15])
  }

  (begun, fresh) =
    (Label { lot: "bat", sack: 1, tuft: 1 }, Label { lot: "bat", sack: 101, tuft: 1 })
  expect state.add_fibers(east, 10_002, fresh, [15]) fails :check
  expect state.add_fibers(east, 10_002, begun, [15]).down == 1
  expect state.add_check(east, 10_003, 16, 16).fibers == 10_001
  expect state.add_fibers(east, 10_004, fresh, [15]).down == 1
}

// Each order is due 1,000 times, give or take 31.
test "every order of a lot's sacks is drawn about as often" {
  var times = Map<List<SackNumber>, Int>(), seeds = random.new(1)
  for _ in 0..24_000 { times.increment(draw_sacks(4, seeds.next())) }
  expect times.size == 24
  expect times.all((_, count) => 850 <= count <= 1_150)
}

// ## Breaking each of `State.rules` on purpose, which the commands never do

const first_tuft: ReadingKey = ("bat", 1, 1, "east")

// "bat" has been sampled enough and checked, but not yet graded. East's next message is 9.
fn sampled_state() -> State {
  var state = State {}
  _ = state.open_lot("bat", 1, 0)
  expect state.sign_in("east") == east
  _ = state.add_check(east, 1, 16, 16)
  for tuft in 1..=6 {
    _ = state.add_fibers(east, 1 + tuft, Label { lot: "bat", sack: 1, tuft }, [14; 100])
  }

  _ = state.add_check(east, 8, 16, 16)
  state
}

// Returns whether the rules allow this edit, starting from a State in which "bat" is final.
fn is_allowed(make_edit: fn(edit State) fails Refusal) -> Bool {
  var before = sampled_state()
  expect before.grade("bat") is :final(_)
  is_allowed_from(before, make_edit)
}

fn is_allowed_from(before: State, make_edit: fn(edit State) fails Refusal) -> Bool {
  var after = copy before, tx = saved_state.fake_tx("", Moment.epoch())
  make_edit(edit after)
  saved_state.run_rules(before, after, edit tx)
  tx.broken_rule is none
}

test "fibers can't be lost or made up" {
  expect is_allowed(state => {
    _ = state.add_fibers(east, 9, Label { lot: "bat", sack: 1, tuft: 1 }, [15])
  })

  expect not is_allowed(state => {
    state.readings.remove(first_tuft)
    use_number(edit state, "east")
  })

  expect not is_allowed(state => { state.fibers_received += 1 })
}

test "a lot can't be drawn again, and a final grade can't be withdrawn" {
  expect not is_allowed(state => state.lots.put("bat", Lot { draw: [2, 1] }))
  expect not is_allowed(state => state.finals.remove("bat"))
}

test "a grade can't be saved unless it's just what the lot's own fibers come to" {
  before = sampled_state()
  :final(earned) = before.judge("bat") else panic("the lot was sampled enough")
  expect is_allowed_from(before, state => state.finals.put("bat", earned))

  coarser = FinalGrade { ..earned, grade: :third }
  expect not is_allowed_from(before, state => state.finals.put("bat", coarser))
  overstated = FinalGrade { ..earned, finding: verdicts.Finding { ..earned.finding, tufts: 60 } }
  expect not is_allowed_from(before, state => state.finals.put("bat", overstated))

  expect not is_allowed_from(before, state => state.finals.put("nobody", earned))
  expect not is_allowed_from(before, state => {
    _ = state.open_lot("dorj", 1, 0)
    state.finals.put("dorj", earned)
  })
}

test "a grade can't be saved while any fiber is waiting for a check" {
  var before = sampled_state()
  :final(earned) = before.judge("bat") else panic("the lot was sampled enough")
  width: Microns? = each(some(Microns.units(1_400)), some(Microns.units(7_000)), none)
  _ = before.add_fibers(east, 9, Label { lot: "bat", sack: 1, tuft: 7 }, [width])
  expect not is_allowed_from(before, state => state.finals.put("bat", earned))
}

test "a draw can't leave a sack out, or have one twice" {
  expect is_allowed(state => state.lots.put("dorj", Lot { draw: [2, 3, 1] }))
  bad_draws: List<List<SackNumber>> = [[], [2], [1, 1], [1, 3], [2, 2, 1], [3, 2, 3]]
  for draw in bad_draws {
    expect not is_allowed(state => state.lots.put("dorj", Lot { draw }))
  }
}

test "down can't be added by an instrument that hasn't passed, or skip the check that follows" {
  expect is_allowed(state => add_down(edit state, "east", is_confirmed: false))
  expect not is_allowed(state => add_down(edit state, "east", is_confirmed: true))
  expect not is_allowed(state => add_down(edit state, "west", is_confirmed: false))
}

fn add_down(edit state: State, sender: Str, is_confirmed: Bool) {
  var reading = Reading()
  _ = reading.add(fibers.tally([15]), true)
  if is_confirmed { reading.settle(true) }
  state.readings.put(("bat", 1, 99, sender), reading)
  state.fibers_received += 1
  use_number(edit state, sender)
}

fn use_number(edit state: State, sender: Str) {
  var instrument = state.instrument(sender)
  instrument.take_message(instrument.next_message)
  state.instruments.put(sender, instrument)
}

test "an instrument's numbers can't start again" {
  expect is_allowed(state => use_number(edit state, "east"))
  expect not is_allowed(state => state.instruments.remove("east"))
  expect not is_allowed(state => state.instruments.put("east", Instrument()))
}

test "fibers can't be counted without using up a number" {
  expect not is_allowed(state => {
    unchanged = state.instrument("east")
    _ = state.add_fibers(east, 9, Label { lot: "bat", sack: 1, tuft: 1 }, [15])
    state.instruments.put("east", unchanged)
  })
}
