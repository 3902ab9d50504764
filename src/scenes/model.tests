// The server against a plain list of fibers. The model keeps its own count of each instrument's
// messages, to check the server's after a restart.
import server/scenarios
import ./helpers { first_grade, restart_for_buyer, send, sign_in_instrument, with_instruments }

with scenarios

type Sender = east | west

table Sent | word: Str {
  down     | "16"
  coarse   | "70"
  rejected | "?"
}

// The last two are within the tolerance of each other, and still aren't the same.
table Certified | width: Str {
  mistyped      | "17.00"
  right         | "16.00"
  close         | "16.01"
}

type Step =
  | fiber(Sender, Sent)
  | check(Sender, passes: Bool)
  | resend(Sender)
  | grade
  | power_loss
  | restart_with(Certified)

type Steps = List<Step> where it.size <= 16

data ModelFiber { sender: Sender, counts_as: Sent, is_unchecked: Bool, measured_with: Certified }

// This begins as `Client.sample_bat` leaves things.
data Model {
  fibers: List<ModelFiber> = List.filled(3_000, ModelFiber {
    sender: :east,
    counts_as: :down,
    is_unchecked: true,
    measured_with: :right,
  }),
  reference: Certified = :right,
  passed_against: [Certified?; 2] = [:right, :right],  // This is none after a failed check.
  last_number: [Int; 2] = [31, 1],
  is_final: Bool = false,
}

fn Model.next_number(edit self, sender: Sender) -> Int {
  @last_number[Int(sender)] += 1
  @last_number[Int(sender)]
}

fn Model.count(self) -> Text {
  counts = Sent.all.map(kind => "{kind.name}={@fibers.count(fiber => fiber.counts_as == kind)}")
  "OK {counts.join(" ")} unchecked={@fibers.count(fiber => fiber.is_unchecked)}"
}

fn take_step(edit model: Model, step: Step) {
  match step {
    :fiber(sender, sent) => {
      _ = send(sender.name, "FIBERS {model.next_number(sender)} bat 1 1 {sent.word}")
      is_used = model.passed_against[Int(sender)] == model.reference and not model.is_final
      counts_as: Sent = if is_used { sent } else { :rejected }
      model.fibers.push(ModelFiber {
        sender,
        counts_as,
        is_unchecked: is_used,
        measured_with: model.reference,
      })
    }
    :check(sender, passes) => {
      measured = if passes { model.reference.width } else { "18" }
      reply = send(sender.name, "CHECK {model.next_number(sender)} {measured}")
      model.passed_against[Int(sender)] = if passes { model.reference } else { none }
      var confirmed = 0, rejected = 0
      for edit fiber in model.fibers {
        if fiber.sender != sender or not fiber.is_unchecked { continue }
        fiber.is_unchecked = false
        if passes and fiber.measured_with == model.reference {
          confirmed += 1
        } else {
          rejected += 1
          fiber.counts_as = :rejected
        }
      }

      expect reply == match (passes, rejected) {
        (true, 0) => "OK passed confirmed={confirmed}"
        (true, _) => "OK passed confirmed={confirmed} rejected={rejected}"
        (false, _) => "OK failed rejected={rejected}"
      }
    }
    :resend(sender) => {
      number = model.last_number[Int(sender)]
      expect send(sender.name, "FIBERS {number} bat 1 1 16") == "ERR repeat"
    }
    :grade => {
      has_sample = model.fibers[0].counts_as == :down
      model.is_final = has_sample and not model.fibers.any(fiber => fiber.is_unchecked)
      expect (send("buyer", "GRADE bat") == first_grade) == model.is_final
    }
    :power_loss => model.restart()
    :restart_with(reference) => {
      model.reference = reference
      model.restart()
    }
  }
}

fn Model.restart(self) {
  restart_for_buyer(@reference.width)
  for sender in Sender.all {
    expect sign_in_instrument(sender.name, sender.name) == "OK next={@last_number[Int(sender)] + 1}"
  }
}

test "the server agrees with a plain list of fibers" (steps: Steps) {
  with_instruments((east, _) => {
    east.sample_bat()
    var model = Model {}
    for step in steps {
      take_step(edit model, step)
      expect send("buyer", "COUNT bat") == model.count()
    }
  })
}
