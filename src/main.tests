import server/scenarios
import ./scenes/helpers {
  buyers_setting, first_grade, restart_for_buyer, send, sign_in_buyer, sign_in_instrument, widths,
  with_server,
}

with scenarios

// ## Counting fibers

// Opens the lot "bat", of one sack, and signs in both instruments on connections of their names.
// Each passes a check, so its next message is number 2.
fn with_instruments(scenario: fn()) {
  with_server(() => {
    expect send("buyer", "OPEN bat 1") == "OK draw=1"
    for name in ["east", "west"] {
      expect sign_in_instrument(name, name) == "OK next=1"
      expect send(name, "CHECK 1 16.00") == "OK passed confirmed=0"
    }

    scenario()
  })
}

// ## Grades

// Has east measure 30 tufts of "bat", which is enough for `first_grade`. Its next message is 32.
fn sample_bat() {
  for tuft in 1..=30 {
    reply = send("east", "FIBERS {tuft + 1} bat 1 {tuft} {widths("16")}")
    expect reply == "OK down=100 coarse=0 rejected=0"
  }
}

// ## How many sacks a grade needs

// Has east measure these tufts of each sack, with 100 fibers of one width in each. `number` is that
// of its next message.
fn measure(edit number: Int, lot: Str, sacks: [Int], tufts: [Int], width: Str) {
  for sack in sacks {
    for tuft in tufts {
      reply = send("east", "FIBERS {number} {lot} {sack} {tuft} {widths(width)}")
      expect reply == "OK down=100 coarse=0 rejected=0"
      number += 1
    }
  }
}

// Has east pass a check, and then asks for the lot's grade.
fn checked_grade(edit number: Int, lot: Str) -> Text {
  expect send("east", "CHECK {number} 16").starts_with("OK passed ")
  number += 1
  send("buyer", "GRADE {lot}")
}

// ## Starting the server

// Starts the server on a folder that doesn't exist. Returns its standard error if it refuses these
// settings, and none if it starts. `listed` is the value of INSTRUMENTS.
fn refusal_of(listed: Str = "east:token-of-instrument-east", reference: Str = "16.00") -> Text? {
  var refusal: Text? = none
  settings = [buyers_setting(), "INSTRUMENTS={listed}"]
  scenarios.run(main, autostart: false, settings: settings, () => {
    server = scenarios.start_command("--listen 127.0.0.1:8090 --reference {reference} --data lots")
    if server.wait_for_exit(5s) is some(code) {
      expect code == 2
      expect scenarios.main_host()
        .edit_disk(disk => disk.files.is_empty() and not disk.folders.has("lots"))
      refusal = server.stderr()
    } else {
      sign_in_buyer("buyer")
    }
  })

  refusal
}

test "the server starts only with a reference from 5 to 30" {
  for reference in ["4.99", "30.01"] { expect refusal_of(reference: reference) is not none }
  for reference in ["5", "30"] { expect refusal_of(reference: reference) is none }
}

test "a second server on the same data exits with code 3, and the first goes on answering" {
  with_server(() => {
    second = scenarios.start_command("--listen 127.0.0.1:8091 --reference 16.00")
    expect second.wait_for_exit(60s) == 3
    expect send("buyer", "OPEN bat 1") == "OK draw=1"
  })
}

test "the server won't start with two instruments of one name, and shows it but no token" {
  expect refusal_of("east:first-secret-token,west:second-secret-token") is none
  expect refusal_of("east:first-secret-token,east:second-secret-token") is some(told)
    and told.contains("east")
    and not told.contains("secret")
}

table Device | label: Str {
  plain      | "east"
  longer     | "east-2"
  capital    | "East"
  mongolian  | "зүүн"
}

type Devices = List<Device> where 1 <= it.size <= 5

// The setting can be pairs or JSON, and a token can have a colon in it, or in JSON a comma.
test "however instruments are listed, the server starts just if each has a name of its own" (
  devices: Devices,
  is_json: Bool,
) {
  names = devices.map(device => device.label)
  listed = if is_json {
    members = List.filled_by(names.size, i => "\"long-secret-{i},east:x\": \"{names[i]}\"")
    " \{{members.join(", ")}}"
  } else {
    List.filled_by(names.size, i => "{names[i]}:long-secret-{i}:east").join(",")
  }

  repeated = names.filter(name => names.count(other => other == name) > 1)
  if refusal_of(listed) is some(told) {
    expect repeated.any(name => told.contains(name)) and not told.contains("secret")
  } else {
    expect repeated.is_empty()
  }
}

// ## The server against a plain list of fibers

type Sender = east | west

table Sent | word: Str {
  down     | "16"
  coarse   | "70"
  rejected | "?"
}

// The last two are within the tolerance of each other, and still aren't the same.
table Certified | width: Str {
  mistyped      | "17.00"
  right         | "16.00"
  close         | "16.01"
}

type Step =
  | fiber(Sender, Sent)
  | check(Sender, passes: Bool)
  | resend(Sender)
  | grade
  | power_loss
  | restart_with(Certified)

type Steps = List<Step> where it.size <= 16

data ModelFiber { sender: Sender, counts_as: Sent, is_unchecked: Bool, measured_with: Certified }

// This begins as `sample_bat` leaves things.
data Model {
  fibers: List<ModelFiber> = List.filled(3_000, ModelFiber {
    sender: :east,
    counts_as: :down,
    is_unchecked: true,
    measured_with: :right,
  }),
  reference: Certified = :right,
  passed_against: [Certified?; 2] = [:right, :right],  // This is none after a failed check.
  last_number: [Int; 2] = [31, 1],
  is_final: Bool = false,
}

fn Model.next_number(edit self, sender: Sender) -> Int {
  @last_number[Int(sender)] += 1
  @last_number[Int(sender)]
}

fn Model.count(self) -> Text {
  counts = Sent.all.map(kind => "{kind.name}={@fibers.count(fiber => fiber.counts_as == kind)}")
  "OK {counts.join(" ")} unchecked={@fibers.count(fiber => fiber.is_unchecked)}"
}

fn take_step(edit model: Model, step: Step) {
  match step {
    :fiber(sender, sent) => {
      _ = send(sender.name, "FIBERS {model.next_number(sender)} bat 1 1 {sent.word}")
      is_used = model.passed_against[Int(sender)] == model.reference and not model.is_final
      counts_as: Sent = if is_used { sent } else { :rejected }
      model.fibers.push(ModelFiber {
        sender,
        counts_as,
        is_unchecked: is_used,
        measured_with: model.reference,
      })
    }
    :check(sender, passes) => {
      measured = if passes { model.reference.width } else { "18" }
      reply = send(sender.name, "CHECK {model.next_number(sender)} {measured}")
      model.passed_against[Int(sender)] = if passes { model.reference } else { none }
      var confirmed = 0, rejected = 0
      for edit fiber in model.fibers {
        if fiber.sender != sender or not fiber.is_unchecked { continue }
        fiber.is_unchecked = false
        if passes and fiber.measured_with == model.reference {
          confirmed += 1
        } else {
          rejected += 1
          fiber.counts_as = :rejected
        }
      }

      expect reply == match (passes, rejected) {
        (true, 0) => "OK passed confirmed={confirmed}"
        (true, _) => "OK passed confirmed={confirmed} rejected={rejected}"
        (false, _) => "OK failed rejected={rejected}"
      }
    }
    :resend(sender) => {
      number = model.last_number[Int(sender)]
      expect send(sender.name, "FIBERS {number} bat 1 1 16") == "ERR repeat"
    }
    :grade => {
      has_sample = model.fibers[0].counts_as == :down
      model.is_final = has_sample and not model.fibers.any(fiber => fiber.is_unchecked)
      expect (send("buyer", "GRADE bat") == first_grade) == model.is_final
    }
    :power_loss => model.restart()
    :restart_with(reference) => {
      model.reference = reference
      model.restart()
    }
  }
}

fn Model.restart(self) {
  restart_for_buyer(@reference.width)
  for sender in Sender.all {
    expect sign_in_instrument(sender.name, sender.name) == "OK next={@last_number[Int(sender)] + 1}"
  }
}

test "the server agrees with a plain list of fibers" (steps: Steps) {
  with_instruments(() => {
    sample_bat()
    var model = Model {}
    for step in steps {
      take_step(edit model, step)
      expect send("buyer", "COUNT bat") == model.count()
    }
  })
}
