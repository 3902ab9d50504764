// Opening a lot: its name, its draw and its weights.
import tasks
import server/scenarios { power_loss, start }
import ./helpers {
  first_grade, open_lot, restart, send, sign_in_buyer, unmeasured, with_instruments, with_server,
}

with scenarios

test "each lot's sacks are drawn in an order of its own" {
  with_server(() => {
    first = open_lot("bat-1", 30)
    second = open_lot("bat-2", 30)
    expect first.sorted() == List.filled_by(30, i => i + 1)
    expect second.sorted() == first.sorted()
    expect first != second
  })
}

test "a draw can't be foreseen by opening the same lot on another server" {
  var draws = List<List<Int>>()
  for _ in 0..2 { with_server(() => draws.push(open_lot("bat", 30))) }
  expect draws[0] != draws[1]
}

test "a lot can't be drawn again, even after a power failure" {
  with_server(() => {
    expect send("buyer", "OPEN bat 1") == "OK draw=1"
    power_loss()
    start([])
    sign_in_buyer("after")
    expect send("after", "OPEN bat 1") == "ERR exists"
  })
}

test "when two buyers open the same lot at once, only one succeeds" {
  with_server(() => {
    for buyer in ["a", "b"] { sign_in_buyer(buyer) }
    replies = simulate(only: [], () => tasks.map(["a", "b"], buyer => send(buyer, "OPEN bat 1")))
    expect replies.sorted() == ["ERR exists", "OK draw=1"]
  })
}

test "a bad argument is refused, and the connection stays open" {
  with_server(() => {
    for request in ["OPEN bat", "OPEN bat 0", "OPEN bat 1001", "OPEN Bat 1", "OPEN bat 1 1 1"] {
      expect send("buyer", request) == "ERR bad"
    }
  })
}

test "a lot's name can have 64 letters, and no more" {
  with_server(() => {
    expect send("buyer", "OPEN {"a".repeat(64)} 1") == "OK draw=1"
    expect send("buyer", "OPEN {"a".repeat(65)} 1") == "ERR bad"
  })
}

// ## Weights

test "a bad weight, or too few or too many, opens nothing" {
  with_server(() => {
    weights = each(
      "5",
      "5 6 7",
      "5 0",
      "5 -1",
      "5 1000.01",
      "5 6.125",
      "5 ?",
      "5 1.000",
      "5 1e2",
      "5 +5",
      "5 .",
    )
    expect send("buyer", "OPEN w 2 {weights}") == "ERR bad"
    expect send("buyer", "COUNT w") == "ERR missing"
  })
}

test "a weight may have a bare point or leading zeros, and a bad one is refused before a taken name" {
  with_server(() => {
    draw = open_lot("w", 3, ".5 5. 007")
    expect send("buyer", "SACKS w") == unmeasured(draw, "0.50 5.00 7.00")
    expect send("buyer", "OPEN w 3 0 5 7") == "ERR bad"
    expect send("buyer", "OPEN w 3 1 5 7") == "ERR exists"
  })
}

test "weights are saved with the lot, and opening it again doesn't change them" {
  with_instruments((_, _) => {
    draw = open_lot("w", 2, "0.01 1000")
    expect send("buyer", "OPEN w 2 5 6") == "ERR exists"
    restart()
    lines = [
      "sack=1 tufts=0 down=0 coarse=0 rejected=0 kg=0.01",
      "sack=2 tufts=0 down=0 coarse=0 rejected=0 kg=1000.00",
    ]
    expect send("buyer", "SACKS w") == "OK 2\n{lines[draw[0] - 1]}\n{lines[draw[1] - 1]}"
  })
}

test "a lot that was opened with no weights can't be given any" {
  with_instruments((east, _) => {
    east.sample_bat()
    expect send("buyer", "OPEN bat 1 5") == "ERR exists"
    _ = east.check("16")
    expect send("buyer", "GRADE bat") == first_grade
  })
}

test "when two buyers weigh the same lot at once, it has the weights of the one who opened it" {
  with_server(() => {
    buyers = ["5", "6"]
    for buyer in buyers { sign_in_buyer(buyer) }
    replies = simulate(only: [], () => tasks.map(buyers, kg => send(kg, "OPEN bat 1 {kg}")))
    expect replies.sorted() == ["ERR exists", "OK draw=1"]
    expect send("buyer", "SACKS bat")
      .ends_with(if replies[0] == "OK draw=1" { " kg=5.00" } else { " kg=6.00" })
  })
}

test "whatever fails, a lot is saved with its weights or not at all" {
  with_instruments((_, _) => {
    told = simulate(() => send("buyer", "OPEN dorj 1 5"))
    expect told is "OK draw=1" | "" | "ERR down"

    restart()
    listed = send("buyer", "SACKS dorj")
    expect listed == "OK 1\nsack=1 tufts=0 down=0 coarse=0 rejected=0 kg=5.00"
      or (listed == "ERR missing" and told != "OK draw=1")
  })
}
