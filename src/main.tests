import tasks
import server/scenarios { close, set_disk_fault, start, wait, write_bytes }
import ./scenes/helpers {
  Login, buyers_setting, first_grade, numbered, open_lot, restart, restart_for_buyer, send,
  sign_in_buyer, sign_in_instrument, unmeasured, widths, with_server,
}

with scenarios

// ## Counting fibers

// Opens the lot "bat", of one sack, and signs in both instruments on connections of their names.
// Each passes a check, so its next message is number 2.
fn with_instruments(scenario: fn()) {
  with_server(() => {
    expect send("buyer", "OPEN bat 1") == "OK draw=1"
    for name in ["east", "west"] {
      expect sign_in_instrument(name, name) == "OK next=1"
      expect send(name, "CHECK 1 16.00") == "OK passed confirmed=0"
    }

    scenario()
  })
}

// ## Grades

// Has east measure 30 tufts of "bat", which is enough for `first_grade`. Its next message is 32.
fn sample_bat() {
  for tuft in 1..=30 {
    reply = send("east", "FIBERS {tuft + 1} bat 1 {tuft} {widths("16")}")
    expect reply == "OK down=100 coarse=0 rejected=0"
  }
}

// ## How many sacks a grade needs

// Has east measure these tufts of each sack, with 100 fibers of one width in each. `number` is that
// of its next message.
fn measure(edit number: Int, lot: Str, sacks: [Int], tufts: [Int], width: Str) {
  for sack in sacks {
    for tuft in tufts {
      reply = send("east", "FIBERS {number} {lot} {sack} {tuft} {widths(width)}")
      expect reply == "OK down=100 coarse=0 rejected=0"
      number += 1
    }
  }
}

// Has east pass a check, and then asks for the lot's grade.
fn checked_grade(edit number: Int, lot: Str) -> Text {
  expect send("east", "CHECK {number} 16").starts_with("OK passed ")
  number += 1
  send("buyer", "GRADE {lot}")
}

// ## Data from the release that saved no order of tufts, and no reference

// That release wrote these files, with a reference of 16.00. East's next message is 23, and its
// latest check passed. West has passed one and then sent a tuft of "waiting", so its next is 3.
// - "graded" and "open" each have 10 sacks, and two tufts of 14 µm from the first three drawn. Only
//   the grade of "graded" was read. The fourth sack drawn of "open" is 7.
// - "uneven" has 3 sacks, drawn in order, each with tufts 5 and 9 of 14 µm. Before those, sack 1
//   got tuft 10 of 22 µm, and after them, 99 fibers of 22 µm for tuft 1.
const earlier_data: List<(Str, [u8])> = [
  ("data/state.0", earlier_0),
  ("data/state.1", earlier_1),
  ("data/state.end", earlier_end),
]

const earlier_0: [u8] = embed "../test/earlier-data/state.0"
const earlier_1: [u8] = embed "../test/earlier-data/state.1"
const earlier_end: [u8] = embed "../test/earlier-data/state.end"

fn with_earlier_data(scenario: fn()) {
  with_server(files: earlier_data, scenario: () => {
    expect sign_in_instrument("east", "east") == "OK next=23"
    expect sign_in_instrument("west", "west") == "OK next=3"
    scenario()
  })
}

test "an earlier release's grades stand, and its open lots are judged the new way" {
  with_earlier_data(() => {
    expect send("buyer", "GRADE graded")
      == "OK FINAL grade=superfine mean=14.00 low=12.65 high=15.35 sacks=3 tufts=6 tuft_sd=0.00 sack_sd=0.00"
    expect send("buyer", "GRADE open") == "OK SAMPLE sack=7 need=start"
    expect send("east", "FIBERS 23 open 7 1 {widths("14.00")}") == "OK down=100 coarse=0 rejected=0"
  })
}

test "its tufts stay ahead of any that count later" {
  with_earlier_data(() => {
    expect send("buyer", "GRADE uneven") == "OK SAMPLE sack=1 need=finish tuft=1"

    // Tuft 1 now counts, but as sack 1's eleventh. More fibers don't move tuft 5.
    var number = 23
    measure(edit number, "uneven", [1, 2, 3], numbered(11, 17), "14.00")
    measure(edit number, "uneven", [1], [1], "30.00")
    measure(edit number, "uneven", [1], [5], "14.00")

    // This is the mean of one tuft of 22 and 29 of 14.
    measure(edit number, "uneven", [2, 3], [1], "14.00")
    expect send("buyer", "GRADE uneven").contains(" mean=14.27 ")
    restart()
    expect checked_grade(edit number, "uneven").contains(" mean=14.27 ")
  })
}

test "its passes are trusted until each instrument's next check, and no longer" {
  with_earlier_data(() => {
    reference = each("16.00", "17.00")
    restart(reference)
    expect send("west", "FIBERS 3 waiting 1 1 14") == "OK down=1 coarse=0 rejected=0"
    expect send("west", "CHECK 4 {reference}") == "OK passed confirmed=101"

    restart("18.00")
    expect send("west", "FIBERS 5 waiting 1 1 14") == "OK down=0 coarse=0 rejected=1"
    expect send("east", "FIBERS 23 waiting 1 1 14") == "OK down=1 coarse=0 rejected=0"
  })
}

// ## Weighing a lot

test "a sack's line and a verdict end with the weight, after all that they had" {
  with_instruments(() => {
    _ = open_lot("dorj", 1, "7.5")
    var number = 2
    measure(edit number, "dorj", [1], numbered(1, 30), "16")
    expect send("buyer", "SACKS dorj")
      == "OK 1\nsack=1 tufts=30 down=3000 coarse=0 rejected=0 mean=16.00 tuft_sd=0.00 fiber_sd=0.00 kg=7.50"
    expect send("buyer", "GRADE dorj")
      == "OK CHECK instruments=east mean=16.00 low=15.77 high=16.23 sacks=1 tufts=30 tuft_sd=0.00 kg=7.50"
    expect checked_grade(edit number, "dorj") == "{first_grade} kg=7.50"
  })
}

// ## Grading by weight

// Sends one tuft for the sack that GRADE names, until it names none. `width` is given the sack and
// the tuft's number. Returns how many tufts each sack gave, and the last verdict.
fn follow_advice(
  edit number: Int,
  lot: Str,
  sacks: Size,
  width: fn(Int, Int) -> Text,
) -> (List<Int>, Text) {
  var given = List.filled(sacks, 0)
  loop {
    verdict = checked_grade(edit number, lot)
    advice = verdict.strip_prefix("OK SAMPLE sack=") else return (given, verdict)
    expect not verdict.contains(" mean=") or given.sum() >= 30
    sack = advice.cut(' ').0.to_int() else panic("a sack isn't a number")
    given[sack - 1] += 1
    measure(edit number, lot, [sack], [given[sack - 1]], width(sack, given[sack - 1]))
  }
}

fn sorted_clip(sack: Int, _tuft: Int) -> Text {
  if sack <= 2 { "14.50" } else { "17.00" }
}

test "small sacks of fine down count only for their weight" {
  with_instruments(() => {
    _ = open_lot("clip", 6, "6 8 35 40 40 25")
    var number = 2
    graded = "OK FINAL grade=second mean=16.77 low=16.54 high=17.01 sacks=6 tufts=30 tuft_sd=0.00 sack_sd=1.29 kg=154.00"
    expect follow_advice(edit number, "clip", 6, sorted_clip) == ([2, 2, 7, 7, 7, 5], graded)
    restart()
    expect checked_grade(edit number, "clip") == graded

    _ = open_lot("plain", 6)
    expect follow_advice(edit number, "plain", 6, sorted_clip).1
      == "OK FINAL grade=first mean=16.17 low=15.93 high=16.40 sacks=6 tufts=30 tuft_sd=0.00 sack_sd=1.29"
  })
}

test "sacks of one weight count equally" {
  with_instruments(() => {
    draw = open_lot("dorj", 10, "12.5 ".repeat(10))
    var number = 2
    measure(edit number, "dorj", draw[..5], [1, 2, 3], "14.00")
    measure(edit number, "dorj", draw[5..], [1, 2, 3], "22.00")
    expect checked_grade(edit number, "dorj")
      == "OK FINAL grade=third mean=18.00 low=17.77 high=18.23 sacks=10 tufts=30 tuft_sd=0.00 sack_sd=4.22 kg=125.00"
  })
}

test "a heavier sack is asked for more tufts, round by round" {
  with_instruments(() => {
    draw = open_lot("pair", 2, "40 10")
    var number = 2
    measure(edit number, "pair", [1], numbered(1, 23), "17.00")
    measure(edit number, "pair", [2], numbered(1, 6), "14.00")
    expect checked_grade(edit number, "pair") == "OK SAMPLE sack=1 need=tuft"

    // Both sacks are short of round 25.
    rest = "tuft_sd=0.00 sack_sd=2.12 kg=50.00"
    measure(edit number, "pair", [1], [24], "17.00")
    expect checked_grade(edit number, "pair")
      == "OK SAMPLE sack={draw[0]} need=tuft mean=16.40 low=16.17 high=16.63 sacks=2 tufts=30 {rest}"

    measure(edit number, "pair", [1], [25], "17.00")
    expect checked_grade(edit number, "pair")
      == "OK SAMPLE sack=2 need=tuft mean=16.40 low=16.17 high=16.63 sacks=2 tufts=30 {rest}"

    measure(edit number, "pair", [2], [7], "14.00")
    expect checked_grade(edit number, "pair")
      == "OK SAMPLE sack=1 need=tuft mean=16.40 low=16.17 high=16.63 sacks=2 tufts=32 {rest}"
  })
}

test "going back to a light sack only widens the range" {
  with_instruments(() => {
    _ = open_lot("back", 2, "40 10")
    var number = 2
    measure(edit number, "back", [1], numbered(1, 24), "17.00")
    measure(edit number, "back", [2], numbered(1, 6), "14.00")
    measure(edit number, "back", [2], numbered(7, 24), "12.00")
    expect checked_grade(edit number, "back")
      == "OK SAMPLE sack=1 need=tuft mean=16.40 low=15.70 high=16.63 sacks=2 tufts=30 tuft_sd=0.00 sack_sd=2.12 kg=50.00"
  })
}

test "a weighed lot of over 30 sacks waits for its last, and one can outweigh the rest" {
  with_instruments(() => {
    draw = open_lot("dorj", 40, "{"1 ".repeat(39)}161")
    var number = 2
    for sack in draw {
      expect checked_grade(edit number, "dorj") == "OK SAMPLE sack={sack} need=start"
      measure(edit number, "dorj", [sack], [1, 2], if sack == 40 { "22.00" } else { "14.00" })
    }

    expect checked_grade(edit number, "dorj")
      == "OK SAMPLE sack=40 need=tuft mean=20.44 low=11.27 high=29.61 sacks=40 tufts=80 tuft_sd=0.00 sack_sd=1.26 kg=200.00"
    measure(edit number, "dorj", [40], [3], "22.00")
    expect checked_grade(edit number, "dorj")
      == "OK FINAL grade=ungraded mean=20.44 low=19.18 high=21.70 sacks=40 tufts=81 tuft_sd=0.00 sack_sd=1.26 kg=200.00"
  })
}

test "the 30 tufts are counted over the whole lot, so a heavy sack may give only four" {
  with_instruments(() => {
    _ = open_lot("dorj", 40, "{"1 ".repeat(39)}161")
    var number = 2
    (given, verdict) = follow_advice(edit number, "dorj", 40, (_, _) => "14.50")
    expect given == List.filled(39, 2) + [4]
    expect verdict
      == "OK FINAL grade=superfine mean=14.50 low=13.81 high=15.19 sacks=40 tufts=82 tuft_sd=0.00 sack_sd=0.00 kg=200.00"
  })
}

fn on_the_edge(sack: Int, tuft: Int) -> Text {
  if sack == 2 { "16.50" } else if tuft % 2 == 1 { "15.50" } else { "17.50" }
}

test "a weighed lot that fits no grade is undecided once round 100 is complete" {
  with_instruments(() => {
    _ = open_lot("edge", 2, "50 1")
    var number = 2
    (given, verdict) = follow_advice(edit number, "edge", 2, on_the_edge)
    expect given == [100, 2]
    expect verdict
      == "OK UNDECIDED grades=first,second mean=16.50 low=16.12 high=16.88 sacks=2 tufts=102 tuft_sd=1.00 sack_sd=0.00 kg=51.00"
  })
}

test "the rounds go on past 100 if extra tufts are all that keep a lot from its grade" {
  with_instruments(() => {
    _ = open_lot("late", 3, "50 1 1")
    var number = 2
    measure(edit number, "late", [1], numbered(1, 100), "16.20")
    measure(edit number, "late", [2, 3], [1, 2], "16.20")
    measure(edit number, "late", [3], numbered(3, 10), "28.00")
    expect checked_grade(edit number, "late")
      == "OK SAMPLE sack=2 need=tuft mean=16.20 low=15.89 high=16.88 sacks=3 tufts=104 tuft_sd=0.00 sack_sd=0.00 kg=52.00"
  })
}

// ## Correcting a weight

test "a lot is sampled and graded by its corrected weight, which is then fixed" {
  with_instruments(() => {
    draw = open_lot("clip", 6, "60 8 35 40 40 25")
    expect send("buyer", "WEIGH clip 1 6") == "OK kg=154.00"
    expect send("buyer", "SACKS clip") == unmeasured(draw, "6.00 8.00 35.00 40.00 40.00 25.00")

    var number = 2
    graded = "OK FINAL grade=second mean=16.77 low=16.54 high=17.01 sacks=6 tufts=30 tuft_sd=0.00 sack_sd=1.29 kg=154.00"
    expect follow_advice(edit number, "clip", 6, sorted_clip) == ([2, 2, 7, 7, 7, 5], graded)

    listed = send("buyer", "SACKS clip")
    expect send("buyer", "WEIGH clip 1 60") == "ERR fixed"
    expect send("buyer", "WEIGH clip 1 6") == "ERR fixed"
    expect send("buyer", "WEIGH clip 7 60") == "ERR missing"
    expect send("buyer", "WEIGH clip 1 0") == "ERR bad"
    expect send("buyer", "SACKS clip") == listed
    expect checked_grade(edit number, "clip") == graded
  })
}

test "a correction can make another sack the heaviest, and survives a restart" {
  with_instruments(() => {
    _ = open_lot("clip-2", 2, "4 10")
    expect send("buyer", "WEIGH clip-2 1 40") == "OK kg=50.00"
    restart()
    var number = 2
    measure(edit number, "clip-2", [1], numbered(1, 25), "17.00")
    measure(edit number, "clip-2", [2], numbered(1, 6), "14.00")
    expect checked_grade(edit number, "clip-2")
      == "OK SAMPLE sack=2 need=tuft mean=16.40 low=16.17 high=16.63 sacks=2 tufts=30 tuft_sd=0.00 sack_sd=2.12 kg=50.00"
  })
}

test "a buyer can correct a sack again, and a refused correction changes nothing" {
  with_server(() => {
    draw = open_lot("w", 2, "5 6")
    expect send("buyer", "WEIGH w 2 6") == "OK kg=11.00"
    expect send("buyer", "WEIGH w 2 1000") == "OK kg=1005.00"
    for _ in 0..2 { expect send("buyer", "WEIGH w 2 0.01") == "OK kg=5.01" }

    for words in [
      "",
      "w",
      "w 2",
      "w 2 5 6",
      "w 0 5",
      "w 1001 5",
      "w 2 0",
      "w 2 1000.01",
      "w 2 1.000",
      "w 2 ?",
      "W 2 5",
      "nowhere 1 -1",
    ] {
      expect send("buyer", "WEIGH {words}") == "ERR bad"
    }

    for words in ["w 3 5", "w 1000 5", "nowhere 1 5"] {
      expect send("buyer", "WEIGH {words}") == "ERR missing"
    }

    expect send("buyer", "SACKS w") == unmeasured(draw, "5.00 0.01")
  })
}

test "a lot with no weights has none to correct" {
  with_server(() => {
    _ = open_lot("plain", 1)
    expect send("buyer", "WEIGH plain 1 20") == "ERR fixed"
    expect send("buyer", "WEIGH plain 2 20") == "ERR missing"
    expect send("buyer", "SACKS plain") == "OK 1\nsack=1 tufts=0 down=0 coarse=0 rejected=0"
  })
}

test "a buyer who has seen a lot's widths can't pick its grade by changing a weight" {
  with_instruments(() => {
    _ = open_lot("clip", 6, "6 8 35 40 40 25")
    var number = 2
    measure(edit number, "clip", [1, 2], numbered(1, 7), "14.50")
    measure(edit number, "clip", [3, 4, 5, 6], numbered(1, 7), "17.00")
    expect send("buyer", "WEIGH clip 1 60") == "ERR fixed"
    expect checked_grade(edit number, "clip").starts_with("OK FINAL grade=second mean=16.77 ")
  })
}

test "one fiber of any kind fixes every sack's weight, whatever a check makes of it" {
  with_instruments(() => {
    _ = open_lot("w", 2, "5 6")
    expect send("east", "FIBERS 2 w 2 100 {each("15", "70", "?")}").starts_with("OK ")
    if each(false, true) {
      expect send("east", "CHECK 3 {each("16", "?")}").starts_with("OK ")
      restart()
    }

    listed = send("buyer", "SACKS w")
    for words in ["1 7", "2 7", "2 6"] { expect send("buyer", "WEIGH w {words}") == "ERR fixed" }
    expect send("buyer", "WEIGH w 3 7") == "ERR missing"
    expect send("buyer", "SACKS w") == listed
  })
}

test "so does a fiber that's rejected as it arrives" {
  with_instruments(() => {
    _ = open_lot("w", 2, "5 6")
    expect send("east", "CHECK 2 17") == "OK failed rejected=0"
    expect send("east", "FIBERS 3 w 1 1 15") == "OK down=0 coarse=0 rejected=1"
    expect send("buyer", "WEIGH w 1 7") == "ERR fixed"
  })
}

test "other lots' fibers, refused messages, checks and reads fix no weight" {
  with_instruments(() => {
    for lot in ["cli", "clip", "clip-2"] { _ = open_lot(lot, 2, "5 6") }
    expect send("east", "FIBERS 2 cli 1 1 15") == "OK down=1 coarse=0 rejected=0"
    expect send("east", "FIBERS 3 clip-2 1 1 15") == "OK down=1 coarse=0 rejected=0"
    expect send("east", "FIBERS 4 clip 3 1 15") == "ERR missing"
    expect send("east", "FIBERS 5 clip 1 1 15") == "ERR gap"
    expect send("east", "CHECK 4 16") == "OK passed confirmed=2"
    for request in ["COUNT", "SACKS", "GRADE"] {
      expect send("buyer", "{request} clip").starts_with("OK ")
    }

    expect send("buyer", "WEIGH clip 1 7") == "OK kg=13.00"
  })
}

test "corrections of different sacks on several connections at once don't undo each other" {
  with_server(() => {
    draw = open_lot("w", 3, "1 1 1")
    sacks = ["1", "2", "3"]
    for sack in sacks { sign_in_buyer(sack) }
    replies = simulate(only: [], () => tasks.map(sacks, sack => send(sack, "WEIGH w {sack} 2")))
    expect replies.sorted() == ["OK kg=4.00", "OK kg=5.00", "OK kg=6.00"]
    expect send("buyer", "SACKS w") == unmeasured(draw, "2.00 2.00 2.00")
  })
}

test "a correction that races the first fiber is either saved before it or refused" {
  with_instruments(() => {
    _ = open_lot("w", 1, "5")
    sign_in_buyer("watcher")
    (told, seen) = simulate(only: [], () => {
      tasks.all(
        () => send("buyer", "WEIGH w 1 7"),
        () => {
          _ = send("east", "FIBERS 2 w 1 1 15")
          send("watcher", "SACKS w")
        },
      )
    })

    expect told is "OK kg=7.00" | "ERR fixed"
    kg = if told == "ERR fixed" { "5.00" } else { "7.00" }
    expect seen == "OK 1\nsack=1 tufts=0 down=1 coarse=0 rejected=0 kg={kg}"
    expect send("buyer", "SACKS w") == seen
  })
}

test "a fiber that's still being saved fixes the weights too" {
  with_instruments(() => {
    _ = open_lot("w", 1, "5")
    set_disk_fault(:slow(2s))
    expect write_bytes("east", "FIBERS 2 w 1 1 15\n", 500ms).bytes() == ""
    expect send("buyer", "WEIGH w 1 7") == "ERR fixed"
  })
}

// The second buyer's change finds the weight already there, and so has nothing of its own to save.
test "no buyer is told that a weight is corrected until it's on disk" {
  with_server(() => {
    _ = open_lot("w", 1, "5")
    sign_in_buyer("second")
    set_disk_fault(:slow(2s))
    for buyer in ["buyer", "second"] {
      expect write_bytes(buyer, "WEIGH w 1 7\n", 500ms).bytes() == ""
    }

    wait(5s)
    for buyer in ["buyer", "second"] { expect write_bytes(buyer, "", 1s).bytes() == "OK kg=7.00\n" }
  })
}

test "whatever fails, a correction that was answered is kept, and nothing else changes" {
  with_instruments(() => {
    draw = open_lot("w", 3, "60 8 35")
    told = simulate(() => send("buyer", "WEIGH w 1 6"))
    expect told is "OK kg=49.00" | "" | "ERR down"

    restart()
    listed = send("buyer", "SACKS w")
    expect listed == unmeasured(draw, "6.00 8.00 35.00")
      or (listed == unmeasured(draw, "60.00 8.00 35.00") and told != "OK kg=49.00")
  })
}

// The release before WEIGH wrote these files. It opened "clip 6 60 8 35 40 40 25" and
// "begun 2 5 6", and took one fiber for sack 2 of "begun".
const weighed_data: List<(Str, [u8])> = [
  ("data/state.0", weighed_0),
  ("data/state.1", weighed_1),
  ("data/state.end", weighed_end),
]

const weighed_0: [u8] = embed "../test/weighed-data/state.0"
const weighed_1: [u8] = embed "../test/weighed-data/state.1"
const weighed_end: [u8] = embed "../test/weighed-data/state.end"

test "an earlier release's weights can be corrected, unless their lot has been measured" {
  with_server(files: weighed_data, scenario: () => {
    expect sign_in_instrument("east", "east") == "OK next=3"
    expect sign_in_instrument("west", "west") == "OK next=1"
    expect send("buyer", "WEIGH clip 1 6") == "OK kg=154.00"
    expect send("buyer", "WEIGH begun 1 6") == "ERR fixed"
    restart()
    expect send("buyer", "SACKS clip")
      == unmeasured([2, 4, 6, 1, 5, 3], "6.00 8.00 35.00 40.00 40.00 25.00")
  })
}

// ## How many tufts a grade needs

// The last release that graded from six tufts wrote these files. East's next message is 15.
// - "read" and "unread" each have 3 sacks, with two checked tufts of 14.50 µm from each. Only the
//   grade of "read" was read. The first sack drawn of "unread" is 1.
// - Saraa opened "old 2 60 8".
const six_tuft_data: List<(Str, [u8])> = [
  ("data/state.0", six_tuft_0),
  ("data/state.1", six_tuft_1),
  ("data/state.end", six_tuft_end),
]

const six_tuft_0: [u8] = embed "../test/six-tuft-data/state.0"
const six_tuft_1: [u8] = embed "../test/six-tuft-data/state.1"
const six_tuft_end: [u8] = embed "../test/six-tuft-data/state.end"

test "a grade that was saved from six tufts stands, and one that was never read needs 30" {
  with_server(files: six_tuft_data, scenario: () => {
    expect send("buyer", "GRADE read")
      == "OK FINAL grade=superfine mean=14.50 low=13.80 high=15.20 sacks=3 tufts=6 tuft_sd=0.00 sack_sd=0.00"
    expect send("buyer", "GRADE unread") == "OK SAMPLE sack=1 need=tuft"
  })
}

// ## Who may correct a lot

test "only the buyer who opened a lot can correct it, with any of her tokens, even after a restart" {
  with_instruments(() => {
    draw = open_lot("mine", 6, "60 8 35 40 40 25")
    restart()
    sign_in_buyer("other", :other)
    expect send("other", "WEIGH mine 1 0") == "ERR bad"
    expect send("other", "WEIGH mine 7 6") == "ERR missing"
    expect send("other", "WEIGH mine 1 6") == "ERR owner"
    expect send("other", "SACKS mine") == unmeasured(draw, "60.00 8.00 35.00 40.00 40.00 25.00")
    expect send("other", "GRADE mine") == "OK SAMPLE sack={draw[0]} need=start"

    sign_in_buyer("spare", :spare)
    expect send("spare", "WEIGH mine 1 6") == "OK kg=154.00"

    _ = send("east", "FIBERS 2 mine 1 1 15")
    expect send("spare", "WEIGH mine 1 6") == "ERR fixed"
    expect send("other", "WEIGH mine 1 6") == "ERR owner"
  })
}

test "a lot belongs to its buyer's name as it was spelled, and not to her token" {
  with_server(() => {
    _ = open_lot("mine", 2, "60 8")
    for (name, reply) in [("Saraa", "ERR owner"), ("saraa", "OK kg=14.00")] {
      start(["BUYERS={name}:{Login.first.token}"])
      sign_in_buyer(name)
      expect send(name, "WEIGH mine 1 6") == reply
    }
  })
}

test "another buyer can save a lot's grade, and is still told that the lot isn't his" {
  with_instruments(() => {
    sign_in_buyer("other", :other)
    expect send("other", "WEIGH bat 1 6") == "ERR owner"
    sample_bat()
    _ = send("east", "CHECK 32 16")
    expect send("other", "GRADE bat") == first_grade
    expect send("other", "WEIGH bat 1 6") == "ERR owner"
  })
}

test "when two buyers open the same lot at once, it belongs to the one who succeeded" {
  with_server(() => {
    sign_in_buyer("other", :other)
    buyers = ["buyer", "other"]
    opened = simulate(only: [], () => tasks.map(buyers, buyer => send(buyer, "OPEN bat 1 5")))
    corrected = buyers.map(buyer => send(buyer, "WEIGH bat 1 7"))
    expect opened.sorted() == ["ERR exists", "OK draw=1"]
    for i, reply in opened {
      expect corrected[i] == if reply == "OK draw=1" { "OK kg=7.00" } else { "ERR owner" }
    }
  })
}

test "any buyer can correct an earlier release's lot, and that doesn't make it his" {
  with_server(files: six_tuft_data, scenario: () => {
    sign_in_buyer("other", :other)
    expect send("other", "WEIGH old 1 6") == "OK kg=14.00"
    expect send("buyer", "WEIGH old 2 9") == "OK kg=15.00"
    expect send("other", "WEIGH old 1 7") == "OK kg=16.00"
  })
}

type WholeKilograms = Int where 1 <= it <= 9
type Deal = open(Login, WholeKilograms) | weigh(Login, WholeKilograms) | grade(Login) | restart
type Deals = List<Deal> where it.size <= 8

test "whatever buyers ask for, a lot has the weight that its opener last gave it" (
  opener: Login,
  deals: Deals,
) {
  with_instruments(() => {
    for login in Login.all { sign_in_buyer(login.name, login) }
    expect send(opener.name, "OPEN w 1 10") == "OK draw=1"
    var given = 10
    for deal in deals {
      match deal {
        :open(login, kg) => _ = send(login.name, "OPEN w 1 {kg}")
        :weigh(login, kg) => {
          _ = send(login.name, "WEIGH w 1 {kg}")
          if login.buyer == opener.buyer { given = kg }
        }
        :grade(login) => _ = send(login.name, "GRADE w")
        :restart => {
          for login in Login.all { close(login.name) }
          restart()
          for login in Login.all { sign_in_buyer(login.name, login) }
        }
      }

      expect send("buyer", "SACKS w") == unmeasured([1], "{given}.00")
    }
  })
}

// ## Starting the server

// Starts the server on a folder that doesn't exist. Returns its standard error if it refuses these
// settings, and none if it starts. `listed` is the value of INSTRUMENTS.
fn refusal_of(listed: Str = "east:token-of-instrument-east", reference: Str = "16.00") -> Text? {
  var refusal: Text? = none
  settings = [buyers_setting(), "INSTRUMENTS={listed}"]
  scenarios.run(main, autostart: false, settings: settings, () => {
    server = scenarios.start_command("--listen 127.0.0.1:8090 --reference {reference} --data lots")
    if server.wait_for_exit(5s) is some(code) {
      expect code == 2
      expect scenarios.main_host()
        .edit_disk(disk => disk.files.is_empty() and not disk.folders.has("lots"))
      refusal = server.stderr()
    } else {
      sign_in_buyer("buyer")
    }
  })

  refusal
}

test "the server starts only with a reference from 5 to 30" {
  for reference in ["4.99", "30.01"] { expect refusal_of(reference: reference) is not none }
  for reference in ["5", "30"] { expect refusal_of(reference: reference) is none }
}

test "a second server on the same data exits with code 3, and the first goes on answering" {
  with_server(() => {
    second = scenarios.start_command("--listen 127.0.0.1:8091 --reference 16.00")
    expect second.wait_for_exit(60s) == 3
    expect send("buyer", "OPEN bat 1") == "OK draw=1"
  })
}

test "the server won't start with two instruments of one name, and shows it but no token" {
  expect refusal_of("east:first-secret-token,west:second-secret-token") is none
  expect refusal_of("east:first-secret-token,east:second-secret-token") is some(told)
    and told.contains("east")
    and not told.contains("secret")
}

table Device | label: Str {
  plain      | "east"
  longer     | "east-2"
  capital    | "East"
  mongolian  | "зүүн"
}

type Devices = List<Device> where 1 <= it.size <= 5

// The setting can be pairs or JSON, and a token can have a colon in it, or in JSON a comma.
test "however instruments are listed, the server starts just if each has a name of its own" (
  devices: Devices,
  is_json: Bool,
) {
  names = devices.map(device => device.label)
  listed = if is_json {
    members = List.filled_by(names.size, i => "\"long-secret-{i},east:x\": \"{names[i]}\"")
    " \{{members.join(", ")}}"
  } else {
    List.filled_by(names.size, i => "{names[i]}:long-secret-{i}:east").join(",")
  }

  repeated = names.filter(name => names.count(other => other == name) > 1)
  if refusal_of(listed) is some(told) {
    expect repeated.any(name => told.contains(name)) and not told.contains("secret")
  } else {
    expect repeated.is_empty()
  }
}

// ## The server against a plain list of fibers

type Sender = east | west

table Sent | word: Str {
  down     | "16"
  coarse   | "70"
  rejected | "?"
}

// The last two are within the tolerance of each other, and still aren't the same.
table Certified | width: Str {
  mistyped      | "17.00"
  right         | "16.00"
  close         | "16.01"
}

type Step =
  | fiber(Sender, Sent)
  | check(Sender, passes: Bool)
  | resend(Sender)
  | grade
  | power_loss
  | restart_with(Certified)

type Steps = List<Step> where it.size <= 16

data ModelFiber { sender: Sender, counts_as: Sent, is_unchecked: Bool, measured_with: Certified }

// This begins as `sample_bat` leaves things.
data Model {
  fibers: List<ModelFiber> = List.filled(3_000, ModelFiber {
    sender: :east,
    counts_as: :down,
    is_unchecked: true,
    measured_with: :right,
  }),
  reference: Certified = :right,
  passed_against: [Certified?; 2] = [:right, :right],  // This is none after a failed check.
  last_number: [Int; 2] = [31, 1],
  is_final: Bool = false,
}

fn Model.next_number(edit self, sender: Sender) -> Int {
  @last_number[Int(sender)] += 1
  @last_number[Int(sender)]
}

fn Model.count(self) -> Text {
  counts = Sent.all.map(kind => "{kind.name}={@fibers.count(fiber => fiber.counts_as == kind)}")
  "OK {counts.join(" ")} unchecked={@fibers.count(fiber => fiber.is_unchecked)}"
}

fn take_step(edit model: Model, step: Step) {
  match step {
    :fiber(sender, sent) => {
      _ = send(sender.name, "FIBERS {model.next_number(sender)} bat 1 1 {sent.word}")
      is_used = model.passed_against[Int(sender)] == model.reference and not model.is_final
      counts_as: Sent = if is_used { sent } else { :rejected }
      model.fibers.push(ModelFiber {
        sender,
        counts_as,
        is_unchecked: is_used,
        measured_with: model.reference,
      })
    }
    :check(sender, passes) => {
      measured = if passes { model.reference.width } else { "18" }
      reply = send(sender.name, "CHECK {model.next_number(sender)} {measured}")
      model.passed_against[Int(sender)] = if passes { model.reference } else { none }
      var confirmed = 0, rejected = 0
      for edit fiber in model.fibers {
        if fiber.sender != sender or not fiber.is_unchecked { continue }
        fiber.is_unchecked = false
        if passes and fiber.measured_with == model.reference {
          confirmed += 1
        } else {
          rejected += 1
          fiber.counts_as = :rejected
        }
      }

      expect reply == match (passes, rejected) {
        (true, 0) => "OK passed confirmed={confirmed}"
        (true, _) => "OK passed confirmed={confirmed} rejected={rejected}"
        (false, _) => "OK failed rejected={rejected}"
      }
    }
    :resend(sender) => {
      number = model.last_number[Int(sender)]
      expect send(sender.name, "FIBERS {number} bat 1 1 16") == "ERR repeat"
    }
    :grade => {
      has_sample = model.fibers[0].counts_as == :down
      model.is_final = has_sample and not model.fibers.any(fiber => fiber.is_unchecked)
      expect (send("buyer", "GRADE bat") == first_grade) == model.is_final
    }
    :power_loss => model.restart()
    :restart_with(reference) => {
      model.reference = reference
      model.restart()
    }
  }
}

fn Model.restart(self) {
  restart_for_buyer(@reference.width)
  for sender in Sender.all {
    expect sign_in_instrument(sender.name, sender.name) == "OK next={@last_number[Int(sender)] + 1}"
  }
}

test "the server agrees with a plain list of fibers" (steps: Steps) {
  with_instruments(() => {
    sample_bat()
    var model = Model {}
    for step in steps {
      take_step(edit model, step)
      expect send("buyer", "COUNT bat") == model.count()
    }
  })
}
