// Gathers a lot's sacks and tufts from the stored readings.
part of state

pub fn State.readings_of(self, name: LotName) -> List<Reading> {
  if not @lots.has(name) { fail Refusal.missing }
  @readings.all().under(name).values()
}

// Returns all of a lot's sacks, in the order that they were drawn.
pub fn State.sacks_of(self, name: LotName) -> List<Sack> {
  sacks_in(@readings, @tuft_orders, name, @lot(name))
}

fn sacks_in(readings: Readings, orders: TuftOrders, name: LotName, lot: Lot) -> List<Sack> {
  // They're in the order of the draw, and each has its own tufts and its own weight.
  claim result.size == lot.draw.size
  claim every i, sack in result {
    sack.number == lot.draw[i]
      and identical(
        sack,
        Sack(sack.number, tufts_in_order(readings, orders, name, sack.number), sack.weight),
      )
  }

  claim every sack in result {
    if lot.weights.is_empty() {
      sack.weight is none
    } else {
      sack.weight == lot.weights.get(sack.number - 1) and sack.weight is not none
    }
  }

  lot.draw.map(
    sack => Sack(sack, tufts_in_order(readings, orders, name, sack), lot.weight_of(sack))
  )
}

fn tufts_in_order(
  readings: Readings,
  orders: TuftOrders,
  name: LotName,
  sack: SackNumber,
) -> List<NumberedTuft> {
  // They're the sack's stored tufts, each just once, in its saved order.
  spec stored = tufts_of(readings, name, sack)
  claim result == (orders.row((name, sack)) else TuftOrder()).arrange(stored)

  // For the proof of `judge_stored`: arranging them doesn't change how many count.
  claim result.count(tuft => tuft.value.down >= 100)
    == stored.values().count(tuft => tuft.down >= 100)

  order = orders.get((name, sack)) else TuftOrder()
  order.arrange(tufts_of(readings, name, sack))
}

// A tuft that several instruments have measured is still one tuft.
fn tufts_of(readings: Readings, name: LotName, sack: SackNumber) -> Map<TuftNumber, Tally> {
  claim adds_up(result, rows_of(readings, name, sack))

  var tufts = Map<TuftNumber, Tally>()
  rows = rows_of(readings, name, sack)
  for done, (key, reading) in rows {
    invariant adds_up(tufts, rows[..done])

    (_, _, number, _) = key
    edit tuft = tufts.get_or_insert(number, Tally())
    tuft = tuft.plus(reading.tally())
  }

  tufts
}

// Each tuft has the fibers of the readings with its number, and of no others.
spec fn adds_up(tufts: Map<TuftNumber, Tally>, rows: [(ReadingKey, Reading)]) -> Bool {
  every number: TuftNumber {
    tuft = tufts.get(number) else Tally()
    tuft.down == sum_for(number, rows, tally => tally.down)
      and tuft.coarse == sum_for(number, rows, tally => tally.coarse)
      and tuft.rejected == sum_for(number, rows, tally => tally.rejected)
      and tuft.total_width() == sum_for(number, rows, tally => tally.total_width())
  }
}

spec fn sum_for(tuft: TuftNumber, rows: [(ReadingKey, Reading)], amount: fn(Tally) -> Int) -> Int {
  rows.sum(((key, reading)) => {
    if tuft_of(key) == tuft { amount(reading.settled) + amount(reading.unchecked) } else { 0 }
  })
}

fn rows_of(readings: Readings, name: LotName, sack: SackNumber) -> List<(ReadingKey, Reading)> {
  // These are all of the sack's stored readings, each just once.
  claim every (key, reading) in result {
    lot_of(key) == name and sack_of(key) == sack and readings.row(key) == reading
  }

  spec keys = result.map(((key, _)) => key)
  claim every key: ReadingKey {
    if lot_of(key) == name and sack_of(key) == sack and readings.row(key) is not none {
      keys.has(key)
    }
  }

  claim every i in 0..keys.size {
    every j in 0..i { keys[i] != keys[j] }
  }

  readings.all().under((name, sack)).to_list()
}

// One tuft's fibers, checked or waiting, from every instrument.
fn tuft_at(stored: Readings, label: Label) -> Tally {
  readings.combined(stored.all().under((label.lot, label.sack, label.tuft)).values())
}
