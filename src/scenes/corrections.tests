// Correcting a weight, until the lot is measured.
import tasks
import server/scenarios { set_disk_fault, wait, write_bytes }
import ./helpers {
  numbered, open_lot, restart, send, sign_in_buyer, sorted_clip, unmeasured, with_instruments,
  with_server,
}

with scenarios

test "a lot is sampled and graded by its corrected weight, which is then fixed" {
  with_instruments((east, _) => {
    draw = open_lot("clip", 6, "60 8 35 40 40 25")
    expect send("buyer", "WEIGH clip 1 6") == "OK kg=154.00"
    expect send("buyer", "SACKS clip") == unmeasured(draw, "6.00 8.00 35.00 40.00 40.00 25.00")

    graded = "OK FINAL grade=second mean=16.77 low=16.54 high=17.01 sacks=6 tufts=30 tuft_sd=0.00 sack_sd=1.29 kg=154.00"
    expect east.follow_advice("clip", 6, sorted_clip) == ([2, 2, 7, 7, 7, 5], graded)

    listed = send("buyer", "SACKS clip")
    expect send("buyer", "WEIGH clip 1 60") == "ERR fixed"
    expect send("buyer", "WEIGH clip 1 6") == "ERR fixed"
    expect send("buyer", "WEIGH clip 7 60") == "ERR missing"
    expect send("buyer", "WEIGH clip 1 0") == "ERR bad"
    expect send("buyer", "SACKS clip") == listed
    expect east.checked_grade("clip") == graded
  })
}

test "a correction can make another sack the heaviest, and survives a restart" {
  with_instruments((east, _) => {
    _ = open_lot("clip-2", 2, "4 10")
    expect send("buyer", "WEIGH clip-2 1 40") == "OK kg=50.00"
    restart()
    east.measure("clip-2", [1], numbered(1, 25), "17.00")
    east.measure("clip-2", [2], numbered(1, 6), "14.00")
    expect east.checked_grade("clip-2")
      == "OK SAMPLE sack=2 need=tuft mean=16.40 low=16.17 high=16.63 sacks=2 tufts=30 tuft_sd=0.00 sack_sd=2.12 kg=50.00"
  })
}

test "a buyer can correct a sack again, and a refused correction changes nothing" {
  with_server(() => {
    draw = open_lot("w", 2, "5 6")
    expect send("buyer", "WEIGH w 2 6") == "OK kg=11.00"
    expect send("buyer", "WEIGH w 2 1000") == "OK kg=1005.00"
    for _ in 0..2 { expect send("buyer", "WEIGH w 2 0.01") == "OK kg=5.01" }

    for words in [
      "",
      "w",
      "w 2",
      "w 2 5 6",
      "w 0 5",
      "w 1001 5",
      "w 2 0",
      "w 2 1000.01",
      "w 2 1.000",
      "w 2 ?",
      "W 2 5",
      "nowhere 1 -1",
    ] {
      expect send("buyer", "WEIGH {words}") == "ERR bad"
    }

    for words in ["w 3 5", "w 1000 5", "nowhere 1 5"] {
      expect send("buyer", "WEIGH {words}") == "ERR missing"
    }

    expect send("buyer", "SACKS w") == unmeasured(draw, "5.00 0.01")
  })
}

test "a lot with no weights has none to correct" {
  with_server(() => {
    _ = open_lot("plain", 1)
    expect send("buyer", "WEIGH plain 1 20") == "ERR fixed"
    expect send("buyer", "WEIGH plain 2 20") == "ERR missing"
    expect send("buyer", "SACKS plain") == "OK 1\nsack=1 tufts=0 down=0 coarse=0 rejected=0"
  })
}

// ## What fixes the weights

test "a buyer who has seen a lot's widths can't pick its grade by changing a weight" {
  with_instruments((east, _) => {
    _ = open_lot("clip", 6, "6 8 35 40 40 25")
    east.measure("clip", [1, 2], numbered(1, 7), "14.50")
    east.measure("clip", [3, 4, 5, 6], numbered(1, 7), "17.00")
    expect send("buyer", "WEIGH clip 1 60") == "ERR fixed"
    expect east.checked_grade("clip").starts_with("OK FINAL grade=second mean=16.77 ")
  })
}

test "one fiber of any kind fixes every sack's weight, whatever a check makes of it" {
  with_instruments((east, _) => {
    _ = open_lot("w", 2, "5 6")
    expect east.fibers("w 2 100 {each("15", "70", "?")}").starts_with("OK ")
    if each(false, true) {
      expect east.check(each("16", "?")).starts_with("OK ")
      restart()
    }

    listed = send("buyer", "SACKS w")
    for words in ["1 7", "2 7", "2 6"] { expect send("buyer", "WEIGH w {words}") == "ERR fixed" }
    expect send("buyer", "WEIGH w 3 7") == "ERR missing"
    expect send("buyer", "SACKS w") == listed
  })
}

test "a fiber that's rejected as it arrives fixes the weights" {
  with_instruments((east, _) => {
    _ = open_lot("w", 2, "5 6")
    expect east.check("17") == "OK failed rejected=0"
    expect east.fibers("w 1 1 15") == "OK down=0 coarse=0 rejected=1"
    expect send("buyer", "WEIGH w 1 7") == "ERR fixed"
  })
}

test "other lots' fibers, refused messages, checks and reads fix no weight" {
  with_instruments((east, _) => {
    for lot in ["cli", "clip", "clip-2"] { _ = open_lot(lot, 2, "5 6") }
    expect east.fibers("cli 1 1 15") == "OK down=1 coarse=0 rejected=0"
    expect east.fibers("clip-2 1 1 15") == "OK down=1 coarse=0 rejected=0"
    expect east.fibers("clip 3 1 15") == "ERR missing"
    expect send("east", "FIBERS {east.next + 1} clip 1 1 15") == "ERR gap"
    expect east.check("16") == "OK passed confirmed=2"
    for request in ["COUNT", "SACKS", "GRADE"] {
      expect send("buyer", "{request} clip").starts_with("OK ")
    }

    expect send("buyer", "WEIGH clip 1 7") == "OK kg=13.00"
  })
}

test "a fiber that's still being saved fixes the weights" {
  with_instruments((east, _) => {
    _ = open_lot("w", 1, "5")
    set_disk_fault(:slow(2s))
    expect write_bytes("east", east.message("FIBERS", "w 1 1 15\n"), 500ms).bytes() == ""
    expect send("buyer", "WEIGH w 1 7") == "ERR fixed"
  })
}

// ## Races and faults

test "corrections of different sacks on several connections at once don't undo each other" {
  with_server(() => {
    draw = open_lot("w", 3, "1 1 1")
    sacks = ["1", "2", "3"]
    for sack in sacks { sign_in_buyer(sack) }
    replies = simulate(only: [], () => tasks.map(sacks, sack => send(sack, "WEIGH w {sack} 2")))
    expect replies.sorted() == ["OK kg=4.00", "OK kg=5.00", "OK kg=6.00"]
    expect send("buyer", "SACKS w") == unmeasured(draw, "2.00 2.00 2.00")
  })
}

test "a correction that races the first fiber is either saved before it or refused" {
  with_instruments((east, _) => {
    _ = open_lot("w", 1, "5")
    sign_in_buyer("watcher")
    first_fiber = east.message("FIBERS", "w 1 1 15")
    (told, seen) = simulate(only: [], () => {
      tasks.all(
        () => send("buyer", "WEIGH w 1 7"),
        () => {
          _ = send("east", first_fiber)
          send("watcher", "SACKS w")
        },
      )
    })

    expect told is "OK kg=7.00" | "ERR fixed"
    kg = if told == "ERR fixed" { "5.00" } else { "7.00" }
    expect seen == "OK 1\nsack=1 tufts=0 down=1 coarse=0 rejected=0 kg={kg}"
    expect send("buyer", "SACKS w") == seen
  })
}

// The second buyer's change finds the weight already there, and so has nothing of its own to save.
test "no buyer is told that a weight is corrected until it's on disk" {
  with_server(() => {
    _ = open_lot("w", 1, "5")
    sign_in_buyer("second")
    set_disk_fault(:slow(2s))
    for buyer in ["buyer", "second"] {
      expect write_bytes(buyer, "WEIGH w 1 7\n", 500ms).bytes() == ""
    }

    wait(5s)
    for buyer in ["buyer", "second"] { expect write_bytes(buyer, "", 1s).bytes() == "OK kg=7.00\n" }
  })
}

test "whatever fails, a correction that was answered is kept, and nothing else changes" {
  with_instruments((_, _) => {
    draw = open_lot("w", 3, "60 8 35")
    told = simulate(() => send("buyer", "WEIGH w 1 6"))
    expect told is "OK kg=49.00" | "" | "ERR down"

    restart()
    listed = send("buyer", "SACKS w")
    expect listed == unmeasured(draw, "6.00 8.00 35.00")
      or (listed == unmeasured(draw, "60.00 8.00 35.00") and told != "OK kg=49.00")
  })
}
