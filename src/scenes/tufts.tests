// Which of a sack's tufts count, and in what order.
import tasks
import server/scenarios
import ./helpers { numbered, open_lot, restart, send, widths, with_instruments }

with scenarios

test "the sacks are listed as they were drawn, and a tuft on two instruments is one tuft" {
  with_instruments((east, west) => {
    [first, second] = open_lot("dorj", 2)[..] else panic("the lot has two sacks")
    _ = east.fibers("dorj {first} 1 {widths("15", 50)} 70")
    _ = west.fibers("dorj {first} 1 {widths("17", 50)} ?")
    _ = east.fibers("dorj {first} 2 {widths("17")}")
    _ = east.fibers("dorj {second} 1 {widths("15")}")
    _ = west.fibers("dorj {second} 1 {widths("15")}")
    expect send("buyer", "SACKS dorj").lines() == [
      "OK 2",
      "sack={first} tufts=2 down=200 coarse=1 rejected=1 mean=16.50 tuft_sd=0.71 fiber_sd=0.87",
      "sack={second} tufts=1 down=200 coarse=0 rejected=0",
    ]
    expect send("buyer", "SACKS nobody") == "ERR missing"
  })
}

// ## The order in which tufts count

// The tuft that's left over is sent last, and has the lowest number.
test "a sack that's ahead of the others counts its earliest tufts" {
  with_instruments((east, west) => {
    _ = open_lot("dorj", 3)
    east.measure("dorj", [1, 2, 3], numbered(9, 17), "14")
    west.measure("dorj", [1, 2, 3], [2], "14")
    east.measure("dorj", [1], [1], "14.3")
    expect send("buyer", "GRADE dorj")
      == "OK CHECK instruments=east,west mean=14.00 low=13.77 high=14.24 sacks=3 tufts=30 tuft_sd=0.00 sack_sd=0.00"
  })
}

test "going back to the fine sacks with lower tuft numbers doesn't move the mean" {
  with_instruments((east, _) => {
    draw = open_lot("dorj", 100)
    sacks = draw.sorted()
    east.measure("dorj", sacks[..50], [3, 4], "15.85")
    east.measure("dorj", sacks[50..], [3, 4], "17.05")
    east.measure("dorj", sacks[..50], [1, 2], "17.05")

    behind = draw.filter(sack => sack > 50)[0]
    found = "mean=16.45 low=16.30 high=16.96 sacks=100 tufts=200 tuft_sd=0.00 sack_sd=0.60"
    expect east.checked_grade("dorj") == "OK SAMPLE sack={behind} need=tuft {found}"
    restart()
    expect east.checked_grade("dorj") == "OK SAMPLE sack={behind} need=tuft {found}"
  })
}

// The verdict on three sacks that each have ten tufts of 15 µm, if sack 1 then has one of 22.
fn with_coarse_tuft_last(draw: [Int]) -> Text {
  found = "mean=15.00 low=14.31 high=16.11 sacks=3 tufts=30 tuft_sd=0.00 sack_sd=0.00"
  "OK SAMPLE sack={draw.filter(sack => sack != 1)[0]} need=tuft {found}"
}

test "a tuft takes its place when its hundredth fiber of down arrives, from any instrument" {
  with_instruments((east, west) => {
    draw = open_lot("dorj", 3)
    _ = east.fibers("dorj 1 1 {widths("22.00", 99)}")
    east.measure("dorj", draw, numbered(2, 11), "15.00")
    _ = west.fibers("dorj 1 1 22.00")
    expect west.check("16") == "OK passed confirmed=1"
    expect east.checked_grade("dorj") == with_coarse_tuft_last(draw)
  })
}

test "a tuft that a check rejects goes last when it's measured again" {
  with_instruments((east, _) => {
    draw = open_lot("dorj", 3)
    _ = east.fibers("dorj 1 1 {widths("22.00")}")
    expect east.check("17") == "OK failed rejected=100"
    expect east.check("16") == "OK passed confirmed=0"
    east.measure("dorj", draw, numbered(2, 11), "15.00")
    east.measure("dorj", [1], [1], "22.00")
    expect east.checked_grade("dorj") == with_coarse_tuft_last(draw)
  })
}

test "a tuft that's rejected for a change of reference goes last when it's measured again" {
  with_instruments((east, _) => {
    draw = open_lot("dorj", 3)
    restart("17.00")
    expect east.check("17") == "OK passed confirmed=0"
    _ = east.fibers("dorj 1 1 {widths("22.00")}")

    restart("16.00")
    expect east.check("16") == "OK passed confirmed=0 rejected=100"
    east.measure("dorj", draw, numbered(2, 11), "15.00")
    east.measure("dorj", [1], [1], "22.00")
    expect east.checked_grade("dorj") == with_coarse_tuft_last(draw)
  })
}

test "a tuft that two instruments fill at the same time goes last" {
  with_instruments((east, west) => {
    draw = open_lot("dorj", 3)
    east.measure("dorj", draw, numbered(2, 11), "15.00")
    half = "dorj 1 1 {widths("22.00", 50)}"
    (from_east, from_west) = (east.message("FIBERS", half), west.message("FIBERS", half))
    _ = simulate(only: [], () => {
      tasks.all(() => send("east", from_east), () => send("west", from_west))
    })

    expect send("buyer", "GRADE dorj") == with_coarse_tuft_last(draw)
  })
}

test "whatever fails, a tuft's place is saved with its fibers" {
  with_instruments((east, _) => {
    draw = open_lot("dorj", 3)
    east.measure("dorj", draw, numbered(2, 11), "15.00")
    message = east.message("FIBERS", "dorj 1 1 {widths("22.00")}")
    _ = simulate(() => send("east", message))

    restart()
    expect send("east", message) is "ERR repeat" | "OK down=100 coarse=0 rejected=0"
    expect send("buyer", "GRADE dorj") == with_coarse_tuft_last(draw)
  })
}

// ## Tufts that are short of counting

test "tufts that are one fiber short have to be finished, by the draw and then by number" {
  with_instruments((east, _) => {
    draw = open_lot("dorj", 3)
    east.measure("dorj", draw, numbered(1, 10), "14.50")
    for sack in 1..=3 {
      for tuft in reverse 11..=20 {
        _ = east.fibers("dorj {sack} {tuft} {widths("19.00", 99)} 60.00")
      }
    }

    for sack in draw {
      for tuft in 11..=20 {
        expect east.checked_grade("dorj") == "OK SAMPLE sack={sack} need=finish tuft={tuft}"
        _ = east.fibers("dorj {sack} {tuft} 19.00")
      }
    }

    expect east.checked_grade("dorj")
      == "OK SAMPLE sack={draw[0]} need=tuft mean=16.75 low=15.83 high=17.67 sacks=3 tufts=60 tuft_sd=2.31 sack_sd=0.00"
  })
}

test "a tuft is unfinished from its 50th fiber of down, from any instrument, until that's rejected" {
  with_instruments((east, west) => {
    draw = open_lot("dorj", 3, each("", "5 6 7"))
    _ = east.fibers("dorj {draw[2]} 7 {widths("14.50", 49)}")
    expect east.checked_grade("dorj") == "OK SAMPLE sack={draw[0]} need=start"

    _ = west.fibers("dorj {draw[2]} 7 14.50")
    expect east.checked_grade("dorj") == "OK SAMPLE sack={draw[2]} need=finish tuft=7"
    restart()
    expect east.checked_grade("dorj") == "OK SAMPLE sack={draw[2]} need=finish tuft=7"

    expect west.check("17") == "OK failed rejected=1"
    expect east.checked_grade("dorj") == "OK SAMPLE sack={draw[0]} need=start"
  })
}

test "a sack of hair has to finish its tuft first, and is called hair only until it counts" {
  with_instruments((east, _) => {
    _ = east.fibers("bat 1 1 {widths("70.00", 1_000)}")
    for need in ["finish tuft=1", "down"] {
      _ = east.fibers("bat 1 1 {widths("16.00", 50)}")
      expect east.checked_grade("bat") == "OK SAMPLE sack=1 need={need}"
    }

    east.measure("bat", [1], [2], "16.00")
    expect east.checked_grade("bat") == "OK SAMPLE sack=1 need=tuft"
  })
}
