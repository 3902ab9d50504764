test "an instrument can leave only so many tufts unchecked" {
  set_time_limit(120s)
  var state = State {}
  _ = state.open_lot("bat", 1_000, 0)
  _ = state.add_check("east", 1, 16, 16)
  for i in 0..10_000 {
    label = Label { lot: "bat", sack: 1 + i / 100, tuft: 1 + i % 100 }
    _ = state.add_fibers("east", 2 + i, label, [15])
  }

  (begun, fresh) =
    (Label { lot: "bat", sack: 1, tuft: 1 }, Label { lot: "bat", sack: 101, tuft: 1 })
  expect state.add_fibers("east", 10_002, fresh, [15]) fails :check
  expect state.add_fibers("east", 10_002, begun, [15]).down == 1
  expect state.add_check("east", 10_003, 16, 16).fibers == 10_001
  expect state.add_fibers("east", 10_004, fresh, [15]).down == 1
}
