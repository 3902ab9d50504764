// The advice and the verdicts for a lot with no weights.
import server/scenarios
import ./helpers { numbered, open_lot, send, widths, with_instruments }

with scenarios

test "a buyer who follows the advice gets a grade from some of the sacks" {
  with_instruments((east, _) => {
    draw = open_lot("dorj", 40)
    for sack in draw[..30] {
      expect send("buyer", "GRADE dorj") == "OK SAMPLE sack={sack} need=start"
      for tuft, width in ["13.9", "14.1"] {
        _ = east.fibers("dorj {sack} {tuft + 1} {widths(width)} 75 ?")
      }
    }

    found = "mean=14.00 low=13.80 high=14.20 sacks=30 tufts=60 tuft_sd=0.14 sack_sd=0.00"
    expect send("buyer", "GRADE dorj") == "OK CHECK instruments=east {found}"
    expect east.check("16.02") == "OK passed confirmed=6120"
    expect send("buyer", "GRADE dorj") == "OK FINAL grade=superfine {found}"
    expect send("buyer", "GRADE nobody") == "ERR missing"
  })
}

// The mean of 14, 15 and 17 is 15.33, and their standard deviation is 1.53.
test "a verdict shows how much the sacks differ" {
  with_instruments((east, west) => {
    _ = open_lot("dorj", 3)
    for i, width in ["14", "15", "17"] {
      west.measure("dorj", [i + 1], [1], width)
      east.measure("dorj", [i + 1], numbered(2, 10), width)
    }

    expect send("buyer", "GRADE dorj").ends_with(
      " need=tuft mean=15.33 low=15.10 high=15.56 sacks=3 tufts=30 tuft_sd=0.00 sack_sd=1.53"
    )
  })
}

test "the advice says when a sack is mostly hair, and when it needs another tuft" {
  with_instruments((east, _) => {
    _ = east.fibers("bat 1 1 {widths("70", 1_000)}")
    expect send("buyer", "GRADE bat") == "OK SAMPLE sack=1 need=down"
    expect east.check("16") == "OK passed confirmed=1000"
    east.measure("bat", [1], [1, 2], "16")
    expect east.checked_grade("bat") == "OK SAMPLE sack=1 need=tuft"
  })
}

// ## How many sacks and tufts a grade needs

test "a mixed lot isn't graded from the fine sacks that were drawn first" {
  with_instruments((east, _) => {
    draw = open_lot("dorj", 10)
    east.measure("dorj", draw[..3], numbered(1, 10), "14.00")
    expect east.checked_grade("dorj") == "OK SAMPLE sack={draw[3]} need=start"

    east.measure("dorj", draw[3..5], [1, 2, 3], "14.00")
    east.measure("dorj", draw[5..], [1, 2, 3], "22.00")
    expect east.checked_grade("dorj")
      == "OK FINAL grade=third mean=18.00 low=17.77 high=18.23 sacks=10 tufts=30 tuft_sd=0.00 sack_sd=4.22"
  })
}

test "a lot of over 30 sacks needs the first 30 drawn" {
  with_instruments((east, _) => {
    draw = open_lot("dorj", 100)
    east.measure("dorj", draw[..29], [1, 2], "14.00")
    expect east.checked_grade("dorj") == "OK SAMPLE sack={draw[29]} need=start"

    east.measure("dorj", [draw[29]], [1, 2], "14.00")
    expect east.checked_grade("dorj")
      == "OK FINAL grade=superfine mean=14.00 low=13.78 high=14.22 sacks=30 tufts=60 tuft_sd=0.00 sack_sd=0.00"
  })
}

test "sacks that are opened out of turn count only once the one that was skipped does" {
  with_instruments((east, _) => {
    draw = open_lot("dorj", 100)
    east.measure("dorj", draw[..30] + draw[31..], [1, 2], "16.3")
    found = "mean=16.30 low=16.08 high=16.52 sacks=30 tufts=60 tuft_sd=0.00 sack_sd=0.00"
    expect east.checked_grade("dorj") == "OK SAMPLE sack={draw[30]} need=start {found}"

    east.measure("dorj", [draw[30]], [1, 2], "16.3")
    expect east.checked_grade("dorj")
      == "OK FINAL grade=first mean=16.30 low=16.15 high=16.45 sacks=100 tufts=200 tuft_sd=0.00 sack_sd=0.00"
  })
}

test "three sacks show no figures until they've given 30 tufts" {
  with_instruments((east, _) => {
    draw = open_lot("dorj", 3)
    for tufts in [numbered(1, 2), numbered(3, 9)] {
      east.measure("dorj", draw, tufts, "14.50")
      expect east.checked_grade("dorj") == "OK SAMPLE sack={draw[0]} need=tuft"
    }

    east.measure("dorj", draw, [10], "14.50")
    expect east.checked_grade("dorj")
      == "OK FINAL grade=superfine mean=14.50 low=14.27 high=14.73 sacks=3 tufts=30 tuft_sd=0.00 sack_sd=0.00"
  })
}

test "a lot with coarse pockets isn't graded from the fine tufts that came first" {
  with_instruments((east, _) => {
    draw = open_lot("dorj", 3)
    for tuft in 1..=10 {
      expect east.checked_grade("dorj").starts_with("OK SAMPLE ")
      east.measure("dorj", draw, [tuft], if tuft % 5 == 0 { "21.00" } else { "14.50" })
    }

    expect east.checked_grade("dorj")
      == "OK SAMPLE sack={draw[0]} need=tuft mean=15.80 low=14.31 high=17.29 sacks=3 tufts=30 tuft_sd=2.74 sack_sd=0.00"
  })
}

// ## Lots on or near a boundary

test "a lot on a boundary is told both grades, and can still be sampled" {
  with_instruments((east, _) => {
    east.measure("bat", [1], numbered(1, 50), "16.5")
    expect east.checked_grade("bat")
      == "OK UNDECIDED grades=first,second mean=16.50 low=16.30 high=16.70 sacks=1 tufts=50 tuft_sd=0.00"
    expect east.fibers("bat 1 51 16") == "OK down=1 coarse=0 rejected=0"
  })
}

test "an undecided lot that's only near a boundary gets its grade from more tufts" {
  with_instruments((east, _) => {
    east.measure("bat", [1], numbered(1, 48), "16.32")
    expect east.checked_grade("bat")
      == "OK UNDECIDED grades=first,second mean=16.32 low=16.12 high=16.52 sacks=1 tufts=48 tuft_sd=0.00"
    east.measure("bat", [1], numbered(49, 73), "16.32")
    expect east.checked_grade("bat").starts_with("OK UNDECIDED ")
    east.measure("bat", [1], [74], "16.32")
    expect east.checked_grade("bat")
      == "OK FINAL grade=first mean=16.32 low=16.14 high=16.50 sacks=1 tufts=74 tuft_sd=0.00"
  })
}

test "a sack that's opened after a lot has earned its grade is asked to catch up" {
  with_instruments((east, _) => {
    draw = open_lot("dorj", 42)
    east.measure("dorj", draw[..30], [1, 2], "15.31")
    east.measure("dorj", draw[..30], [3], "15.29")
    east.measure("dorj", [draw[30]], [1, 2], "15.29")
    asked = "OK SAMPLE sack={draw[30]} need=tuft mean=15.31 low=15.11 high=15.51 sacks=31 tufts=62 tuft_sd=0.00 sack_sd=0.00"
    expect send("buyer", "GRADE dorj") == asked
    expect east.checked_grade("dorj") == asked

    east.measure("dorj", [draw[30]], [3], "15.29")
    expect east.checked_grade("dorj")
      == "OK FINAL grade=superfine mean=15.30 low=15.11 high=15.50 sacks=31 tufts=93 tuft_sd=0.01 sack_sd=0.00"
  })
}

test "a lot on a boundary is undecided only once a later sack has caught up" {
  with_instruments((east, _) => {
    draw = open_lot("dorj", 42)
    east.measure("dorj", draw[..30], [1, 2, 3], "15.50")
    east.measure("dorj", [draw[30]], [1, 2], "15.50")
    expect east.checked_grade("dorj").starts_with("OK SAMPLE sack={draw[30]} need=tuft mean=")

    east.measure("dorj", [draw[30]], [3], "15.50")
    expect east.checked_grade("dorj")
      == "OK UNDECIDED grades=superfine,first mean=15.50 low=15.31 high=15.69 sacks=31 tufts=93 tuft_sd=0.00 sack_sd=0.00"
  })
}
