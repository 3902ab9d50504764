// Data that past releases wrote, each with a reference of 16.00. Each folder is named for something
// that its release didn't have yet.
import server/scenarios
import ./helpers { Client, numbered, restart, send, sign_in_buyer, unmeasured, with_server }

with scenarios

// The files of an embedded folder, as the server's data.
fn with_data(folder: [(Str, [u8])], scenario: fn()) {
  paths = folder.map(((name, _)) => "data/{name}")
  with_server(
    files: List.filled_by(folder.size, i => (paths[i][..], folder[i].1)),
    scenario: scenario,
  )
}

// The same, with both instruments signed in. `next` has the numbers that they should be told.
fn with_data_and_instruments(
  folder: [(Str, [u8])],
  next: (Int, Int),
  scenario: fn(edit Client, edit Client),
) {
  with_data(folder, () => {
    var east = Client("east"), west = Client("west")
    expect (east.next, west.next) == next
    scenario(edit east, edit west)
  })
}

// ## From before the order of tufts, or the reference of a check, was saved

// East's latest check passed. West has passed one, and then sent a tuft of "waiting".
// - "graded" and "open" each have 10 sacks, and two tufts of 14 µm from the first three drawn. Only
//   the grade of "graded" was read. The fourth sack drawn of "open" is 7.
// - "uneven" has 3 sacks, drawn in order, each with tufts 5 and 9 of 14 µm. Before those, sack 1
//   got tuft 10 of 22 µm, and after them, 99 fibers of 22 µm for tuft 1.
const before_tuft_order = embed "../../test/data-before-tuft-order/"

test "a grade that was saved from three sacks of ten stands, and a lot that was open needs all ten" {
  with_data_and_instruments(before_tuft_order, (23, 3), (east, _) => {
    expect send("buyer", "GRADE graded")
      == "OK FINAL grade=superfine mean=14.00 low=12.65 high=15.35 sacks=3 tufts=6 tuft_sd=0.00 sack_sd=0.00"
    expect send("buyer", "GRADE open") == "OK SAMPLE sack=7 need=start"
    east.measure("open", [7], [1], "14.00")
  })
}

test "tufts that counted before their order was saved stay ahead of any that count later" {
  with_data_and_instruments(before_tuft_order, (23, 3), (east, _) => {
    expect send("buyer", "GRADE uneven") == "OK SAMPLE sack=1 need=finish tuft=1"

    // Tuft 1 now counts, but as sack 1's eleventh. More fibers don't move tuft 5.
    east.measure("uneven", [1, 2, 3], numbered(11, 17), "14.00")
    east.measure("uneven", [1], [1], "30.00")
    east.measure("uneven", [1], [5], "14.00")

    // This is the mean of one tuft of 22 and 29 of 14.
    east.measure("uneven", [2, 3], [1], "14.00")
    expect send("buyer", "GRADE uneven").contains(" mean=14.27 ")
    restart()
    expect east.checked_grade("uneven").contains(" mean=14.27 ")
  })
}

test "a pass that was saved with no reference is trusted until that instrument's next check" {
  with_data_and_instruments(before_tuft_order, (23, 3), (east, west) => {
    reference = each("16.00", "17.00")
    restart(reference)
    expect west.fibers("waiting 1 1 14") == "OK down=1 coarse=0 rejected=0"
    expect west.check(reference) == "OK passed confirmed=101"

    restart("18.00")
    expect west.fibers("waiting 1 1 14") == "OK down=0 coarse=0 rejected=1"
    expect east.fibers("waiting 1 1 14") == "OK down=1 coarse=0 rejected=0"
  })
}

// ## From before a weight could be corrected

// That release opened "clip 6 60 8 35 40 40 25" and "begun 2 5 6", and took one fiber for sack 2 of
// "begun".
const before_corrections = embed "../../test/data-before-corrections/"

test "weights that were saved before WEIGH existed can be corrected, unless their lot was measured" {
  with_data_and_instruments(before_corrections, (3, 1), (_, _) => {
    expect send("buyer", "WEIGH clip 1 6") == "OK kg=154.00"
    expect send("buyer", "WEIGH begun 1 6") == "ERR fixed"
    restart()
    expect send("buyer", "SACKS clip")
      == unmeasured([2, 4, 6, 1, 5, 3], "6.00 8.00 35.00 40.00 40.00 25.00")
  })
}

// ## From before a lot's owner was saved, when six tufts were enough for a grade

// - "read" and "unread" each have 3 sacks, with two checked tufts of 14.50 µm from each. Only the
//   grade of "read" was read. The first sack drawn of "unread" is 1.
// - Saraa opened "old 2 60 8".
const before_owners = embed "../../test/data-before-owners/"

test "a grade that was saved from six tufts stands, and one that was never read needs 30" {
  with_data(before_owners, () => {
    expect send("buyer", "GRADE read")
      == "OK FINAL grade=superfine mean=14.50 low=13.80 high=15.20 sacks=3 tufts=6 tuft_sd=0.00 sack_sd=0.00"
    expect send("buyer", "GRADE unread") == "OK SAMPLE sack=1 need=tuft"
  })
}

test "any buyer can correct a lot that was saved with no owner, and that doesn't make it his" {
  with_data(before_owners, () => {
    sign_in_buyer("other", :other)
    expect send("other", "WEIGH old 1 6") == "OK kg=14.00"
    expect send("buyer", "WEIGH old 2 9") == "OK kg=15.00"
    expect send("other", "WEIGH old 1 7") == "OK kg=16.00"
  })
}
