// The advice and the verdicts for a weighed lot.
import server/scenarios
import ./helpers { first_grade, numbered, open_lot, restart, send, sorted_clip, with_instruments }

with scenarios

test "a sack's line and a verdict end with the weight, after all that they had" {
  with_instruments((east, _) => {
    _ = open_lot("dorj", 1, "7.5")
    east.measure("dorj", [1], numbered(1, 30), "16")
    expect send("buyer", "SACKS dorj")
      == "OK 1\nsack=1 tufts=30 down=3000 coarse=0 rejected=0 mean=16.00 tuft_sd=0.00 fiber_sd=0.00 kg=7.50"
    expect send("buyer", "GRADE dorj")
      == "OK CHECK instruments=east mean=16.00 low=15.77 high=16.23 sacks=1 tufts=30 tuft_sd=0.00 kg=7.50"
    expect east.checked_grade("dorj") == "{first_grade} kg=7.50"
  })
}

test "small sacks of fine down count only for their weight" {
  with_instruments((east, _) => {
    _ = open_lot("clip", 6, "6 8 35 40 40 25")
    graded = "OK FINAL grade=second mean=16.77 low=16.54 high=17.01 sacks=6 tufts=30 tuft_sd=0.00 sack_sd=1.29 kg=154.00"
    expect east.follow_advice("clip", 6, sorted_clip) == ([2, 2, 7, 7, 7, 5], graded)
    restart()
    expect east.checked_grade("clip") == graded

    _ = open_lot("plain", 6)
    expect east.follow_advice("plain", 6, sorted_clip).1
      == "OK FINAL grade=first mean=16.17 low=15.93 high=16.40 sacks=6 tufts=30 tuft_sd=0.00 sack_sd=1.29"
  })
}

test "sacks of one weight count equally" {
  with_instruments((east, _) => {
    draw = open_lot("dorj", 10, "12.5 ".repeat(10))
    east.measure("dorj", draw[..5], [1, 2, 3], "14.00")
    east.measure("dorj", draw[5..], [1, 2, 3], "22.00")
    expect east.checked_grade("dorj")
      == "OK FINAL grade=third mean=18.00 low=17.77 high=18.23 sacks=10 tufts=30 tuft_sd=0.00 sack_sd=4.22 kg=125.00"
  })
}

// ## Rounds

test "a heavier sack is asked for more tufts, round by round" {
  with_instruments((east, _) => {
    draw = open_lot("pair", 2, "40 10")
    east.measure("pair", [1], numbered(1, 23), "17.00")
    east.measure("pair", [2], numbered(1, 6), "14.00")
    expect east.checked_grade("pair") == "OK SAMPLE sack=1 need=tuft"

    // Both sacks are short of round 25.
    rest = "tuft_sd=0.00 sack_sd=2.12 kg=50.00"
    east.measure("pair", [1], [24], "17.00")
    expect east.checked_grade("pair")
      == "OK SAMPLE sack={draw[0]} need=tuft mean=16.40 low=16.17 high=16.63 sacks=2 tufts=30 {rest}"

    east.measure("pair", [1], [25], "17.00")
    expect east.checked_grade("pair")
      == "OK SAMPLE sack=2 need=tuft mean=16.40 low=16.17 high=16.63 sacks=2 tufts=30 {rest}"

    east.measure("pair", [2], [7], "14.00")
    expect east.checked_grade("pair")
      == "OK SAMPLE sack=1 need=tuft mean=16.40 low=16.17 high=16.63 sacks=2 tufts=32 {rest}"
  })
}

test "going back to a light sack only widens the range" {
  with_instruments((east, _) => {
    _ = open_lot("back", 2, "40 10")
    east.measure("back", [1], numbered(1, 24), "17.00")
    east.measure("back", [2], numbered(1, 6), "14.00")
    east.measure("back", [2], numbered(7, 24), "12.00")
    expect east.checked_grade("back")
      == "OK SAMPLE sack=1 need=tuft mean=16.40 low=15.70 high=16.63 sacks=2 tufts=30 tuft_sd=0.00 sack_sd=2.12 kg=50.00"
  })
}

test "a weighed lot of over 30 sacks waits for its last, and one can outweigh the rest" {
  with_instruments((east, _) => {
    draw = open_lot("dorj", 40, "{"1 ".repeat(39)}161")
    for sack in draw {
      expect east.checked_grade("dorj") == "OK SAMPLE sack={sack} need=start"
      east.measure("dorj", [sack], [1, 2], if sack == 40 { "22.00" } else { "14.00" })
    }

    expect east.checked_grade("dorj")
      == "OK SAMPLE sack=40 need=tuft mean=20.44 low=11.27 high=29.61 sacks=40 tufts=80 tuft_sd=0.00 sack_sd=1.26 kg=200.00"
    east.measure("dorj", [40], [3], "22.00")
    expect east.checked_grade("dorj")
      == "OK FINAL grade=ungraded mean=20.44 low=19.18 high=21.70 sacks=40 tufts=81 tuft_sd=0.00 sack_sd=1.26 kg=200.00"
  })
}

test "the 30 tufts are counted over the whole lot, so a heavy sack may give only four" {
  with_instruments((east, _) => {
    _ = open_lot("dorj", 40, "{"1 ".repeat(39)}161")
    (given, verdict) = east.follow_advice("dorj", 40, (_, _) => "14.50")
    expect given == List.filled(39, 2) + [4]
    expect verdict
      == "OK FINAL grade=superfine mean=14.50 low=13.81 high=15.19 sacks=40 tufts=82 tuft_sd=0.00 sack_sd=0.00 kg=200.00"
  })
}

fn on_the_edge(sack: Int, tuft: Int) -> Text {
  if sack == 2 { "16.50" } else if tuft % 2 == 1 { "15.50" } else { "17.50" }
}

test "a weighed lot that fits no grade is undecided once round 100 is complete" {
  with_instruments((east, _) => {
    _ = open_lot("edge", 2, "50 1")
    (given, verdict) = east.follow_advice("edge", 2, on_the_edge)
    expect given == [100, 2]
    expect verdict
      == "OK UNDECIDED grades=first,second mean=16.50 low=16.12 high=16.88 sacks=2 tufts=102 tuft_sd=1.00 sack_sd=0.00 kg=51.00"
  })
}

test "the rounds go on past 100 if extra tufts are all that keep a lot from its grade" {
  with_instruments((east, _) => {
    _ = open_lot("late", 3, "50 1 1")
    east.measure("late", [1], numbered(1, 100), "16.20")
    east.measure("late", [2, 3], [1, 2], "16.20")
    east.measure("late", [3], numbered(3, 10), "28.00")
    expect east.checked_grade("late")
      == "OK SAMPLE sack=2 need=tuft mean=16.20 low=15.89 high=16.88 sacks=3 tufts=104 tuft_sd=0.00 sack_sd=0.00 kg=52.00"
  })
}
