// An instrument's messages, each counted once. Most of these scenes are about a message's number,
// so they spell it out. An instrument's first check has used number 1.
import tasks
import server/scenarios { close, power_loss, set_disk_fault, start, wait, write_bytes }
import ./helpers {
  next_number, restart, send, sign_in_buyer, sign_in_instrument, with_instruments, with_server,
}

with scenarios

test "a lot's count has the fibers of every instrument, and of no other lot" {
  with_instruments((east, west) => {
    expect send("buyer", "OPEN bat-2 1") == "OK draw=1"
    expect east.fibers("bat 1 1 15.2 16 71.5 ? 0.4") == "OK down=2 coarse=1 rejected=2"
    expect west.fibers("bat 1 1 14.75") == "OK down=1 coarse=0 rejected=0"
    expect west.fibers("bat-2 1 1 15") == "OK down=1 coarse=0 rejected=0"
    expect send("buyer", "COUNT bat") == "OK down=3 coarse=1 rejected=2 unchecked=6"
    expect send("buyer", "COUNT dorj") == "ERR missing"
  })
}

test "a refused message counts none of its fibers, and doesn't use up its number" {
  with_instruments((_, _) => {
    for (message, refusal) in [
      ("FIBERS 2 bat 1 1", "bad"),
      ("FIBERS 2 bat 1 1 15 1b", "bad"),
      ("FIBERS 2 bat 1 1 15 15.123", "bad"),
      ("FIBERS 2 bat 1 101 15", "bad"),
      ("FIBERS 2 bat 1 0 15", "bad"),
      ("FIBERS 2 bat one 1 15", "bad"),
      ("FIBERS 2 bat 1 1 15 NaN", "bad"),
      ("FIBERS 99999999999999999999 bat 1 1 15", "bad"),
      ("FIBERS 0 bat 1 1 15", "bad"),
      ("FIBERS 3 bat 1 1 15", "gap"),
      ("CHECK 2", "bad"),
      ("CHECK 1 16", "repeat"),
      ("FIBERS 2 bat 2 1 15", "missing"),
      ("FIBERS 2 dorj 1 1 15", "missing"),
    ] {
      expect send("east", message) == "ERR {refusal}"
    }

    expect send("east", "FIBERS 2 bat 1 1 15") == "OK down=1 coarse=0 rejected=0"
    expect send("buyer", "COUNT bat") == "OK down=1 coarse=0 rejected=0 unchecked=1"
  })
}

// ## Messages that are sent again

test "a message that arrives on three connections at once is counted once" {
  with_instruments((_, _) => {
    connections = ["a", "b", "c"]
    for connection in connections { _ = sign_in_instrument(connection, "east") }
    answers =
      simulate(only: [], () => tasks.map(connections, it => send(it, "FIBERS 2 bat 1 1 15")))
    expect answers == ["ERR replaced", "ERR replaced", "OK down=1 coarse=0 rejected=0"]
    expect send("buyer", "COUNT bat") == "OK down=1 coarse=0 rejected=0 unchecked=1"
  })
}

test "a message that three connections each sign in to send is counted once" {
  with_instruments((_, _) => {
    lines = "INSTRUMENT token-of-instrument-east\nFIBERS 2 bat 1 1 15"
    _ = simulate(only: [], () => tasks.map(["a", "b", "c"], it => send(it, lines)))
    expect send("buyer", "COUNT bat") == "OK down=1 coarse=0 rejected=0 unchecked=1"
  })
}

// An instrument takes "ERR repeat" to mean that it can forget the message.
test "a message isn't called a repeat until it's on disk" {
  with_instruments((_, _) => {
    set_disk_fault(:slow(2s))
    message = "FIBERS 2 bat 1 1 15\n"
    expect write_bytes("east", message, 500ms).bytes() == ""
    expect write_bytes("again", "INSTRUMENT token-of-instrument-east\n{message}", 500ms).bytes()
      == ""

    wait(10s)
    expect write_bytes("again", "", 1s).bytes() == "OK next=3\nERR repeat\n"
  })
}

// This runs many times, each with a different fault: a crash, a power loss, a full disk or a failed
// sync, at each write and sync in turn.
test "whatever fails, a message that's sent again is counted once" {
  with_instruments((_, _) => {
    message = "FIBERS 2 bat 1 1 15 70 ?"
    accepted = "OK down=1 coarse=1 rejected=1"
    first = simulate(() => send("east", message))

    _ = sign_in_instrument("again", "east")
    second = send("again", message)
    expect second == "ERR repeat" or (second == accepted and first != accepted)

    power_loss()
    start([])
    sign_in_buyer("after")
    expect send("after", "COUNT bat") == "{accepted} unchecked=3"
    expect sign_in_instrument("restarted", "east") == "OK next=3"
  })
}

// ## An instrument that signs in again

test "signing in ends that instrument's earlier connection, and no other's" {
  with_instruments((_, _) => {
    expect sign_in_instrument("again", "east") == "OK next=2"
    reply = write_bytes("east", "{each("FIBERS 2 bat 1 1 15", "CHECK 2 17", "CHECK 1 16")}\n", 1s)
    expect reply.bytes() == "ERR replaced\n"
    expect reply.is_closed()
    for connection in ["again", "west"] {
      expect send(connection, "FIBERS 2 bat 1 1 15") == "OK down=1 coarse=0 rejected=0"
    }
  })
}

test "whatever fails, a sign-in is either refused or ends the earlier connection" {
  with_instruments((_, _) => {
    told = simulate(() => sign_in_instrument("again", "east"))
    expect told is "OK next=2" | "" | "ERR down"
    if told == "OK next=2" { expect send("east", "CHECK 2 16") is "ERR replaced" | "" }
  })
}

test "an instrument that restarts while its messages are being saved is told the right number" {
  with_instruments((_, _) => {
    set_disk_fault(:slow(2s))
    _ = write_bytes("east", "FIBERS 2 bat 1 1 15\nFIBERS 3 bat 1 1 15\n", 500ms)
    close("east")

    next = next_number(sign_in_instrument("restarted", "east"))
    expect send("restarted", "FIBERS {next} bat 1 2 70") == "OK down=0 coarse=1 rejected=0"
    expect send("restarted", "CHECK {next + 1} 17") == "OK failed rejected={next - 1}"
  })
}

// It restarts with this many messages unanswered, or one more message gets through on a connection
// that it has left, or it sends a new one and waits for the reply.
type Unanswered = Int where 0 <= it <= 3
type Mishap = restart(Unanswered) | late_message(connection: u8) | new_fiber | new_check
type Mishaps = List<Mishap> where it.size <= 8

fn send_and_forget(edit next_on: List<Int>, connection: Int) {
  _ = write_bytes("{connection}", "FIBERS {next_on[connection]} bat 1 1 15\n", 10ms)
  next_on[connection] += 1
}

// Only the new fibers are coarse, so that they can be told from the rest.
test "whatever its old connections do, an instrument's new messages are all counted" (
  mishaps: Mishaps,
) {
  with_server(() => {
    expect send("buyer", "OPEN bat 1") == "OK draw=1"
    expect sign_in_instrument("0", "east") == "OK next=1"
    expect send("0", "CHECK 1 16") == "OK passed confirmed=0"
    set_disk_fault(:slow(500ms))

    var next_on: List<Int> = [2]  // by connection
    for mishap in mishaps {
      latest = next_on.size - 1
      match mishap {
        :restart(unanswered) => {
          for _ in 0..unanswered { send_and_forget(edit next_on, latest) }
          next_on.push(next_number(sign_in_instrument("{latest + 1}", "east")))
        }
        :late_message(connection) if latest > 0 =>
          send_and_forget(edit next_on, Int(connection) % latest)
        :late_message(_) => {}
        :new_fiber => {
          reply = send("{latest}", "FIBERS {next_on[latest]} bat 1 1 70")
          expect reply == "OK down=0 coarse=1 rejected=0"
          next_on[latest] += 1
        }
        :new_check => {
          expect send("{latest}", "CHECK {next_on[latest]} 16").starts_with("OK passed ")
          next_on[latest] += 1
        }
      }
    }

    expect send("buyer", "COUNT bat").contains(" coarse={mishaps.count(it => it is :new_fiber)} ")
  })
}
