import server/scenarios
import ./scenes/helpers {
  buyers_setting, first_grade, numbered, restart, restart_for_buyer, send, sign_in_buyer,
  sign_in_instrument, unmeasured, widths, with_server,
}

with scenarios

// ## Counting fibers

// Opens the lot "bat", of one sack, and signs in both instruments on connections of their names.
// Each passes a check, so its next message is number 2.
fn with_instruments(scenario: fn()) {
  with_server(() => {
    expect send("buyer", "OPEN bat 1") == "OK draw=1"
    for name in ["east", "west"] {
      expect sign_in_instrument(name, name) == "OK next=1"
      expect send(name, "CHECK 1 16.00") == "OK passed confirmed=0"
    }

    scenario()
  })
}

// ## Grades

// Has east measure 30 tufts of "bat", which is enough for `first_grade`. Its next message is 32.
fn sample_bat() {
  for tuft in 1..=30 {
    reply = send("east", "FIBERS {tuft + 1} bat 1 {tuft} {widths("16")}")
    expect reply == "OK down=100 coarse=0 rejected=0"
  }
}

// ## How many sacks a grade needs

// Has east measure these tufts of each sack, with 100 fibers of one width in each. `number` is that
// of its next message.
fn measure(edit number: Int, lot: Str, sacks: [Int], tufts: [Int], width: Str) {
  for sack in sacks {
    for tuft in tufts {
      reply = send("east", "FIBERS {number} {lot} {sack} {tuft} {widths(width)}")
      expect reply == "OK down=100 coarse=0 rejected=0"
      number += 1
    }
  }
}

// Has east pass a check, and then asks for the lot's grade.
fn checked_grade(edit number: Int, lot: Str) -> Text {
  expect send("east", "CHECK {number} 16").starts_with("OK passed ")
  number += 1
  send("buyer", "GRADE {lot}")
}

// ## Data from the release that saved no order of tufts, and no reference

// That release wrote these files, with a reference of 16.00. East's next message is 23, and its
// latest check passed. West has passed one and then sent a tuft of "waiting", so its next is 3.
// - "graded" and "open" each have 10 sacks, and two tufts of 14 µm from the first three drawn. Only
//   the grade of "graded" was read. The fourth sack drawn of "open" is 7.
// - "uneven" has 3 sacks, drawn in order, each with tufts 5 and 9 of 14 µm. Before those, sack 1
//   got tuft 10 of 22 µm, and after them, 99 fibers of 22 µm for tuft 1.
const earlier_data: List<(Str, [u8])> = [
  ("data/state.0", earlier_0),
  ("data/state.1", earlier_1),
  ("data/state.end", earlier_end),
]

const earlier_0: [u8] = embed "../test/earlier-data/state.0"
const earlier_1: [u8] = embed "../test/earlier-data/state.1"
const earlier_end: [u8] = embed "../test/earlier-data/state.end"

fn with_earlier_data(scenario: fn()) {
  with_server(files: earlier_data, scenario: () => {
    expect sign_in_instrument("east", "east") == "OK next=23"
    expect sign_in_instrument("west", "west") == "OK next=3"
    scenario()
  })
}

test "an earlier release's grades stand, and its open lots are judged the new way" {
  with_earlier_data(() => {
    expect send("buyer", "GRADE graded")
      == "OK FINAL grade=superfine mean=14.00 low=12.65 high=15.35 sacks=3 tufts=6 tuft_sd=0.00 sack_sd=0.00"
    expect send("buyer", "GRADE open") == "OK SAMPLE sack=7 need=start"
    expect send("east", "FIBERS 23 open 7 1 {widths("14.00")}") == "OK down=100 coarse=0 rejected=0"
  })
}

test "its tufts stay ahead of any that count later" {
  with_earlier_data(() => {
    expect send("buyer", "GRADE uneven") == "OK SAMPLE sack=1 need=finish tuft=1"

    // Tuft 1 now counts, but as sack 1's eleventh. More fibers don't move tuft 5.
    var number = 23
    measure(edit number, "uneven", [1, 2, 3], numbered(11, 17), "14.00")
    measure(edit number, "uneven", [1], [1], "30.00")
    measure(edit number, "uneven", [1], [5], "14.00")

    // This is the mean of one tuft of 22 and 29 of 14.
    measure(edit number, "uneven", [2, 3], [1], "14.00")
    expect send("buyer", "GRADE uneven").contains(" mean=14.27 ")
    restart()
    expect checked_grade(edit number, "uneven").contains(" mean=14.27 ")
  })
}

test "its passes are trusted until each instrument's next check, and no longer" {
  with_earlier_data(() => {
    reference = each("16.00", "17.00")
    restart(reference)
    expect send("west", "FIBERS 3 waiting 1 1 14") == "OK down=1 coarse=0 rejected=0"
    expect send("west", "CHECK 4 {reference}") == "OK passed confirmed=101"

    restart("18.00")
    expect send("west", "FIBERS 5 waiting 1 1 14") == "OK down=0 coarse=0 rejected=1"
    expect send("east", "FIBERS 23 waiting 1 1 14") == "OK down=1 coarse=0 rejected=0"
  })
}

// ## Correcting a weight

// The release before WEIGH wrote these files. It opened "clip 6 60 8 35 40 40 25" and
// "begun 2 5 6", and took one fiber for sack 2 of "begun".
const weighed_data: List<(Str, [u8])> = [
  ("data/state.0", weighed_0),
  ("data/state.1", weighed_1),
  ("data/state.end", weighed_end),
]

const weighed_0: [u8] = embed "../test/weighed-data/state.0"
const weighed_1: [u8] = embed "../test/weighed-data/state.1"
const weighed_end: [u8] = embed "../test/weighed-data/state.end"

test "an earlier release's weights can be corrected, unless their lot has been measured" {
  with_server(files: weighed_data, scenario: () => {
    expect sign_in_instrument("east", "east") == "OK next=3"
    expect sign_in_instrument("west", "west") == "OK next=1"
    expect send("buyer", "WEIGH clip 1 6") == "OK kg=154.00"
    expect send("buyer", "WEIGH begun 1 6") == "ERR fixed"
    restart()
    expect send("buyer", "SACKS clip")
      == unmeasured([2, 4, 6, 1, 5, 3], "6.00 8.00 35.00 40.00 40.00 25.00")
  })
}

// ## How many tufts a grade needs

// The last release that graded from six tufts wrote these files. East's next message is 15.
// - "read" and "unread" each have 3 sacks, with two checked tufts of 14.50 µm from each. Only the
//   grade of "read" was read. The first sack drawn of "unread" is 1.
// - Saraa opened "old 2 60 8".
const six_tuft_data: List<(Str, [u8])> = [
  ("data/state.0", six_tuft_0),
  ("data/state.1", six_tuft_1),
  ("data/state.end", six_tuft_end),
]

const six_tuft_0: [u8] = embed "../test/six-tuft-data/state.0"
const six_tuft_1: [u8] = embed "../test/six-tuft-data/state.1"
const six_tuft_end: [u8] = embed "../test/six-tuft-data/state.end"

test "a grade that was saved from six tufts stands, and one that was never read needs 30" {
  with_server(files: six_tuft_data, scenario: () => {
    expect send("buyer", "GRADE read")
      == "OK FINAL grade=superfine mean=14.50 low=13.80 high=15.20 sacks=3 tufts=6 tuft_sd=0.00 sack_sd=0.00"
    expect send("buyer", "GRADE unread") == "OK SAMPLE sack=1 need=tuft"
  })
}

// ## Who may correct a lot

test "any buyer can correct an earlier release's lot, and that doesn't make it his" {
  with_server(files: six_tuft_data, scenario: () => {
    sign_in_buyer("other", :other)
    expect send("other", "WEIGH old 1 6") == "OK kg=14.00"
    expect send("buyer", "WEIGH old 2 9") == "OK kg=15.00"
    expect send("other", "WEIGH old 1 7") == "OK kg=16.00"
  })
}

// ## Starting the server

// Starts the server on a folder that doesn't exist. Returns its standard error if it refuses these
// settings, and none if it starts. `listed` is the value of INSTRUMENTS.
fn refusal_of(listed: Str = "east:token-of-instrument-east", reference: Str = "16.00") -> Text? {
  var refusal: Text? = none
  settings = [buyers_setting(), "INSTRUMENTS={listed}"]
  scenarios.run(main, autostart: false, settings: settings, () => {
    server = scenarios.start_command("--listen 127.0.0.1:8090 --reference {reference} --data lots")
    if server.wait_for_exit(5s) is some(code) {
      expect code == 2
      expect scenarios.main_host()
        .edit_disk(disk => disk.files.is_empty() and not disk.folders.has("lots"))
      refusal = server.stderr()
    } else {
      sign_in_buyer("buyer")
    }
  })

  refusal
}

test "the server starts only with a reference from 5 to 30" {
  for reference in ["4.99", "30.01"] { expect refusal_of(reference: reference) is not none }
  for reference in ["5", "30"] { expect refusal_of(reference: reference) is none }
}

test "a second server on the same data exits with code 3, and the first goes on answering" {
  with_server(() => {
    second = scenarios.start_command("--listen 127.0.0.1:8091 --reference 16.00")
    expect second.wait_for_exit(60s) == 3
    expect send("buyer", "OPEN bat 1") == "OK draw=1"
  })
}

test "the server won't start with two instruments of one name, and shows it but no token" {
  expect refusal_of("east:first-secret-token,west:second-secret-token") is none
  expect refusal_of("east:first-secret-token,east:second-secret-token") is some(told)
    and told.contains("east")
    and not told.contains("secret")
}

table Device | label: Str {
  plain      | "east"
  longer     | "east-2"
  capital    | "East"
  mongolian  | "зүүн"
}

type Devices = List<Device> where 1 <= it.size <= 5

// The setting can be pairs or JSON, and a token can have a colon in it, or in JSON a comma.
test "however instruments are listed, the server starts just if each has a name of its own" (
  devices: Devices,
  is_json: Bool,
) {
  names = devices.map(device => device.label)
  listed = if is_json {
    members = List.filled_by(names.size, i => "\"long-secret-{i},east:x\": \"{names[i]}\"")
    " \{{members.join(", ")}}"
  } else {
    List.filled_by(names.size, i => "{names[i]}:long-secret-{i}:east").join(",")
  }

  repeated = names.filter(name => names.count(other => other == name) > 1)
  if refusal_of(listed) is some(told) {
    expect repeated.any(name => told.contains(name)) and not told.contains("secret")
  } else {
    expect repeated.is_empty()
  }
}

// ## The server against a plain list of fibers

type Sender = east | west

table Sent | word: Str {
  down     | "16"
  coarse   | "70"
  rejected | "?"
}

// The last two are within the tolerance of each other, and still aren't the same.
table Certified | width: Str {
  mistyped      | "17.00"
  right         | "16.00"
  close         | "16.01"
}

type Step =
  | fiber(Sender, Sent)
  | check(Sender, passes: Bool)
  | resend(Sender)
  | grade
  | power_loss
  | restart_with(Certified)

type Steps = List<Step> where it.size <= 16

data ModelFiber { sender: Sender, counts_as: Sent, is_unchecked: Bool, measured_with: Certified }

// This begins as `sample_bat` leaves things.
data Model {
  fibers: List<ModelFiber> = List.filled(3_000, ModelFiber {
    sender: :east,
    counts_as: :down,
    is_unchecked: true,
    measured_with: :right,
  }),
  reference: Certified = :right,
  passed_against: [Certified?; 2] = [:right, :right],  // This is none after a failed check.
  last_number: [Int; 2] = [31, 1],
  is_final: Bool = false,
}

fn Model.next_number(edit self, sender: Sender) -> Int {
  @last_number[Int(sender)] += 1
  @last_number[Int(sender)]
}

fn Model.count(self) -> Text {
  counts = Sent.all.map(kind => "{kind.name}={@fibers.count(fiber => fiber.counts_as == kind)}")
  "OK {counts.join(" ")} unchecked={@fibers.count(fiber => fiber.is_unchecked)}"
}

fn take_step(edit model: Model, step: Step) {
  match step {
    :fiber(sender, sent) => {
      _ = send(sender.name, "FIBERS {model.next_number(sender)} bat 1 1 {sent.word}")
      is_used = model.passed_against[Int(sender)] == model.reference and not model.is_final
      counts_as: Sent = if is_used { sent } else { :rejected }
      model.fibers.push(ModelFiber {
        sender,
        counts_as,
        is_unchecked: is_used,
        measured_with: model.reference,
      })
    }
    :check(sender, passes) => {
      measured = if passes { model.reference.width } else { "18" }
      reply = send(sender.name, "CHECK {model.next_number(sender)} {measured}")
      model.passed_against[Int(sender)] = if passes { model.reference } else { none }
      var confirmed = 0, rejected = 0
      for edit fiber in model.fibers {
        if fiber.sender != sender or not fiber.is_unchecked { continue }
        fiber.is_unchecked = false
        if passes and fiber.measured_with == model.reference {
          confirmed += 1
        } else {
          rejected += 1
          fiber.counts_as = :rejected
        }
      }

      expect reply == match (passes, rejected) {
        (true, 0) => "OK passed confirmed={confirmed}"
        (true, _) => "OK passed confirmed={confirmed} rejected={rejected}"
        (false, _) => "OK failed rejected={rejected}"
      }
    }
    :resend(sender) => {
      number = model.last_number[Int(sender)]
      expect send(sender.name, "FIBERS {number} bat 1 1 16") == "ERR repeat"
    }
    :grade => {
      has_sample = model.fibers[0].counts_as == :down
      model.is_final = has_sample and not model.fibers.any(fiber => fiber.is_unchecked)
      expect (send("buyer", "GRADE bat") == first_grade) == model.is_final
    }
    :power_loss => model.restart()
    :restart_with(reference) => {
      model.reference = reference
      model.restart()
    }
  }
}

fn Model.restart(self) {
  restart_for_buyer(@reference.width)
  for sender in Sender.all {
    expect sign_in_instrument(sender.name, sender.name) == "OK next={@last_number[Int(sender)] + 1}"
  }
}

test "the server agrees with a plain list of fibers" (steps: Steps) {
  with_instruments(() => {
    sample_bat()
    var model = Model {}
    for step in steps {
      take_step(edit model, step)
      expect send("buyer", "COUNT bat") == model.count()
    }
  })
}
