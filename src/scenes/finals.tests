// Saving a final grade, through races and faults.
import tasks
import server/scenarios { set_disk_fault, wait, write_bytes }
import ./helpers { first_grade, restart, send, sign_in_buyer, widths, with_instruments }

with scenarios

// The second buyer's change finds the grade already there, and so has nothing of its own to save.
test "no buyer is told that a grade is final until it's on disk" {
  with_instruments((east, _) => {
    east.sample_bat()
    _ = east.check("16")
    sign_in_buyer("second")
    set_disk_fault(:slow(2s))
    for buyer in ["buyer", "second"] {
      expect write_bytes(buyer, "GRADE bat\n", 500ms).bytes() == ""
    }

    wait(5s)
    for buyer in ["buyer", "second"] {
      expect write_bytes(buyer, "", 1s).bytes() == "{first_grade}\n"
    }
  })
}

test "fibers that arrive as a grade is read either hold it up or are rejected" {
  with_instruments((east, west) => {
    east.sample_bat()
    _ = east.check("16")
    late = west.message("FIBERS", "bat 1 31 25")
    (graded, counted) = simulate(only: [], () => {
      tasks.all(() => send("buyer", "GRADE bat"), () => send("west", late))
    })

    if graded == first_grade {
      expect counted == "OK down=0 coarse=0 rejected=1"
    } else {
      expect graded.starts_with("OK CHECK instruments=west ")
      expect counted == "OK down=1 coarse=0 rejected=0"
    }
  })
}

test "half a tuft that arrives as a grade is read either has to be finished or is rejected" {
  with_instruments((east, west) => {
    east.sample_bat()
    _ = east.check("16")
    half = west.message("FIBERS", "bat 1 31 {widths("25", 50)}")
    replies = simulate(only: [], () => {
      tasks.all(() => send("buyer", "GRADE bat"), () => send("west", half))
    })

    expect replies == (first_grade, "OK down=0 coarse=0 rejected=50")
      or replies == ("OK SAMPLE sack=1 need=finish tuft=31", "OK down=50 coarse=0 rejected=0")
  })
}

test "whatever fails, a grade that was called final stays final" {
  with_instruments((east, _) => {
    east.sample_bat()
    _ = east.check("16")
    told = simulate(() => send("buyer", "GRADE bat"))
    expect told == first_grade or told is "" | "ERR down"

    restart()
    late = east.fibers("bat 1 31 {widths("25")}")
    if told == first_grade {
      expect late == "OK down=0 coarse=0 rejected=100"
      _ = east.check("?")
      expect send("buyer", "GRADE bat") == first_grade
      expect send("buyer", "COUNT bat") == "OK down=3000 coarse=0 rejected=100 unchecked=0"
    }
  })
}
