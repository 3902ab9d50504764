// Reference checks, and what they confirm and reject.
import server/scenarios { power_loss, start }
import ./helpers {
  Client, first_grade, numbered, open_lot, restart, send, sign_in_buyer, sign_in_instrument, widths,
  with_instruments, with_server,
}

with scenarios

test "a failed check rejects what that instrument has measured since it last passed, and no more" {
  with_instruments((east, west) => {
    _ = east.fibers("bat 1 1 15 70")
    expect east.check("16.10") == "OK passed confirmed=2"
    _ = east.fibers("bat 1 1 15 15 70")
    _ = west.fibers("bat 1 1 15")
    expect send("buyer", "COUNT bat") == "OK down=4 coarse=2 rejected=0 unchecked=4"

    expect east.check(each("16.11", "15.89", "?")) == "OK failed rejected=3"
    expect send("buyer", "COUNT bat") == "OK down=2 coarse=1 rejected=3 unchecked=1"
  })
}

test "fibers are rejected for good unless the check before them passed" {
  with_server(() => {
    expect send("buyer", "OPEN bat 1") == "OK draw=1"
    var east = Client("east")
    expect east.fibers("bat 1 1 15 70") == "OK down=0 coarse=0 rejected=2"
    expect east.check("17") == "OK failed rejected=0"
    expect east.fibers("bat 1 1 15") == "OK down=0 coarse=0 rejected=1"
    expect east.check("15.90") == "OK passed confirmed=0"
    expect east.fibers("bat 1 1 15") == "OK down=1 coarse=0 rejected=0"
    expect send("buyer", "COUNT bat") == "OK down=1 coarse=0 rejected=3 unchecked=1"
  })
}

test "a malformed check settles nothing, and can be sent again under its number" {
  with_instruments((east, _) => {
    _ = east.fibers("bat 1 1 {widths("16.00")}")
    expect east.check("14.503") == "ERR bad"
    expect send("buyer", "COUNT bat") == "OK down=100 coarse=0 rejected=0 unchecked=100"
    expect east.check("14.50") == "OK failed rejected=100"
    expect send("buyer", "COUNT bat") == "OK down=0 coarse=0 rejected=100 unchecked=0"
  })
}

test "after a failed check, the sack has to be sampled again" {
  with_instruments((east, _) => {
    east.sample_bat()
    expect east.check("16.40") == "OK failed rejected=3000"
    expect send("buyer", "GRADE bat") == "OK SAMPLE sack=1 need=start"
  })
}

test "whatever fails, a failed check rejects its fibers in every lot or in none" {
  with_instruments((east, _) => {
    expect send("buyer", "OPEN dorj 1") == "OK draw=1"
    _ = east.fibers("bat 1 1 15")
    _ = east.fibers("dorj 1 1 15")
    check = east.message("CHECK", "17")
    told = simulate(() => send("east", check))
    expect told is "OK failed rejected=2" | "" | "ERR down"

    power_loss()
    start([])
    sign_in_buyer("after")
    is_saved = sign_in_instrument("again", "east") == "OK next={east.next + 1}"
    expect is_saved or told != "OK failed rejected=2"
    for lot in ["bat", "dorj"] {
      expect send("after", "COUNT {lot}")
        == if is_saved {
          "OK down=0 coarse=0 rejected=1 unchecked=0"
        } else {
          "OK down=1 coarse=0 rejected=0 unchecked=1"
        }
    }
  })
}

// ## A grade that waits for checks

test "a grade waits for every instrument that has measured the lot, and for no other" {
  with_instruments((east, west) => {
    east.sample_bat()
    _ = west.fibers("bat 1 1 16")
    expect send("buyer", "GRADE bat").starts_with("OK CHECK instruments=east,west mean=")
    _ = east.check("16")
    expect send("buyer", "GRADE bat").starts_with("OK CHECK instruments=west mean=")
    _ = west.check("16")
    expect send("buyer", "OPEN bat-2 1") == "OK draw=1"
    _ = west.fibers("bat-2 1 1 16")
    expect send("buyer", "GRADE bat") == first_grade
  })
}

test "the instruments that owe a check are listed by name" {
  with_instruments((east, west) => {
    west.sample_bat()
    _ = east.fibers("bat 1 31 ?")
    expect send("buyer", "GRADE bat").starts_with("OK CHECK instruments=east,west mean=")
  })
}

// ## The reference

test "a check is held to the reference that the server was started with" {
  with_server(reference: "21.50", scenario: () => {
    var east = Client("east")
    expect east.check("16") == "OK failed rejected=0"
    expect east.check("21.60") == "OK passed confirmed=0"
  })
}

test "a pass against a mistyped reference confirms nothing once that's put right" {
  with_server(reference: "17.00", scenario: () => {
    var east = Client("east")
    _ = sign_in_instrument("west", "west")
    expect east.check("17.00") == "OK passed confirmed=0"
    draw = open_lot("dorj", 3)
    east.measure("dorj", draw, [1, 2], "20.00")

    restart("16.00")
    tuft = "dorj 1 3 {widths("20.00")}"
    expect east.fibers(tuft) == "OK down=0 coarse=0 rejected=100"
    expect east.check("16.00") == "OK passed confirmed=0 rejected=600"
    expect send("buyer", "COUNT dorj") == "OK down=0 coarse=0 rejected=700 unchecked=0"
    expect send("buyer", "GRADE dorj") == "OK SAMPLE sack={draw[0]} need=start"
    expect east.fibers(tuft) == "OK down=100 coarse=0 rejected=0"
  })
}

test "a restart with another reference rejects nothing by itself" {
  with_instruments((east, _) => {
    draw = open_lot("dorj", 3)
    east.measure("dorj", draw, numbered(1, 10), "20.00")

    restart("17.00")
    restart("16.00")
    expect east.check("16.00") == "OK passed confirmed=3000"
    expect send("buyer", "GRADE dorj")
      == "OK FINAL grade=ungraded mean=20.00 low=19.77 high=20.23 sacks=3 tufts=30 tuft_sd=0.00 sack_sd=0.00"
  })
}
