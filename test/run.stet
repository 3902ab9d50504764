// Runs the built server on the largest lot, with and without weights, and on the longest line. Many
// instruments send at once, and the grade has to survive a kill. Tests of behavior, races and
// failures are in src/scenes/.
//
// This starts in an empty folder, with the program's path in PROGRAM and a free port in PORT.
import exec
import net
import settings
import tasks
import server/listener

const instruments = 50
const sacks_each = 20
const tufts_per_sack = 100

type Kilograms = Decimal(2)

fn token(name: Str) -> Text { "{name}:token-that-belongs-to-{name}" }

fn start_server(port: net.Port, data: Str) -> exec.Child {
  program = Env.get("PROGRAM") else panic("PROGRAM isn't set")
  command =
    exec.any_program(program, ["--listen", "127.0.0.1:{port}", "--reference", "16", "--data", data])
  instrument_tokens = List.filled_by(instruments, i => token("scope-{i}")).join(",")
  variables = [
    exec.Variable { name: "BUYERS", value: token("buyer") },
    exec.Variable { name: "INSTRUMENTS", value: instrument_tokens },
  ]
  how = exec.Start { output: :pipe, error: :inherit, env: variables }
  :started(server) = exec.start(command, how) else panic("the server didn't start")
  if Exec.stream(server, :output)?.next() is none { panic("the server didn't start") }
  server
}

// Signs in, and runs `talk` on the connection.
fn as_caller<E>(
  port: net.Port,
  role: Str,
  name: Str,
  talk: concurrent fn(edit listener.Connection) fails E,
) {
  socket = net.connect("127.0.0.1", port)
  var connection = listener.wrap_outgoing(socket.id(), 60s)
  ask(edit connection, "{role} token-that-belongs-to-{name}", "OK")
  talk(edit connection)
}

// Panics unless the reply begins with `expected`.
fn ask(edit connection: listener.Connection, request: Str, expected: Str) {
  connection.send("{request}\n")
  reply = connection.read_line(10_000).utf8_lossy()
  if not reply.starts_with(expected) {
    Console.print("{request.first_bytes(60)}: expected {expected}, but got {reply}")
    panic("wrong reply")
  }
}

// Odd tufts are 15.5 µm and even ones 16.5, and each has a hair and something unreadable.
fn measure_sacks(edit connection: listener.Connection, first_sack: Int) {
  ask(edit connection, "CHECK 1 16", "OK passed confirmed=0")
  var number = 2
  for sack in first_sack..first_sack + sacks_each {
    for tuft in 1..=tufts_per_sack {
      down = (if tuft % 2 == 1 { " 15.5" } else { " 16.5" }).repeat(100)
      message = "FIBERS {number} big {sack} {tuft}{down} 75 ?"
      ask(edit connection, message, "OK down=100 coarse=1 rejected=1")
      number += 1
    }
  }

  ask(edit connection, "CHECK {number} 16", "OK passed confirmed=204000")
}

// `opening` has the buyer's requests before any fibers, each with how its reply begins.
fn grade_largest_lot(port: net.Port, data: Str, opening: [(Text, Text)], grade: Str) {
  first = start_server(port, data)
  as_caller(port, "BUYER", "buyer", buyer => {
    for (request, reply) in opening { ask(edit buyer, request, reply) }
  })

  _ = tasks.map_index(instruments, i => {
    as_caller(
      port,
      "INSTRUMENT",
      "scope-{i}",
      scope => measure_sacks(edit scope, 1 + i * sacks_each),
    )
  })

  as_caller(port, "BUYER", "buyer", buyer => {
    ask(edit buyer, "WEIGH big 1000 5", "ERR fixed")
    ask(edit buyer, "GRADE big", grade)
  })

  _ = exec.stop(first, :kill, 10s)

  second = start_server(port, data)
  as_caller(port, "INSTRUMENT", "scope-0", scope => {
    // This is 65,535 bytes. Its fibers come after the grade, so they're rejected.
    longest = "FIBERS 2003 big 1 1{" 5".repeat(32_758)}"
    ask(edit scope, longest, "OK down=0 coarse=0 rejected=32758")
    ask(edit scope, "{longest} 5", "ERR long")
  })

  as_caller(port, "BUYER", "buyer", buyer => {
    ask(edit buyer, "GRADE big", grade)
    ask(edit buyer, "COUNT big", "OK down=10000000 coarse=100000 rejected=132758 unchecked=0")
    ask(edit buyer, "SACKS big", "OK 1000")
  })

  if exec.stop(second, :term, 10s) is not :exited(0) { panic("the server didn't stop cleanly") }
}

fn main() {
  port = settings.port("PORT") else panic("PORT isn't set")
  grade = "OK FINAL grade=first mean=16.00 low=15.89 high=16.11 sacks=1000 tufts=100000"
  grade_largest_lot(port, "plain", [("OPEN big 1000", "OK draw=")], grade)

  // The lightest sacks beside the heaviest take the most rounds, so every other one is corrected.
  var opening: List<(Text, Text)> = [
    ("OPEN big 1000{" 1000.00".repeat(1_000)}", "OK draw="),
    ("WEIGH big 1000 1000", "OK kg=1000000.00"),
  ]
  var total: Kilograms = 1_000_000
  for sack in 2..=1_000 by 2 {
    total -= 999.99
    opening.push(("WEIGH big {sack} 0.01", "OK kg={total}"))
  }

  grade_largest_lot(port, "weighed", opening, "{grade} tuft_sd=0.50 sack_sd=0.00 kg=500005.00")
}
