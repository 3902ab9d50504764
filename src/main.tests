// These tests run the real main on a simulated network, disk and clock.
import tasks
import server/scenarios { power_loss, start, write_bytes }

with scenarios

// Starts the server, and signs in on the connection "buyer".
fn with_server(scenario: fn()) {
  settings = ["--listen", "127.0.0.1:8090", "BUYERS=saraa:token-of-the-buyer"]
  scenarios.run(main, settings: settings, () => {
    sign_in_buyer("buyer")
    scenario()
  })
}

fn sign_in_buyer(connection: Str) { expect send(connection, "BUYER token-of-the-buyer") == "OK" }

// Sends a request on the named connection, which stays open. Returns the reply, which is empty if
// there wasn't one.
fn send(connection: Str, request: Str) -> Text {
  write_bytes(connection, "{request}\n", 10s).bytes().utf8_lossy().trim_end()
}

// Opens a lot, and returns its sacks in the order that they were drawn.
fn open_lot(connection: Str, lot: Str, sacks: Int) -> List<Int> {
  reply = send(connection, "OPEN {lot} {sacks}")
  draw = reply.strip_prefix("OK draw=") else panic("the lot wasn't opened")
  draw.split(',').map(sack => sack.to_int() else panic("a sack isn't a number"))
}

test "each lot's sacks are drawn in an order of its own" {
  with_server(() => {
    first = open_lot("buyer", "bat-1", 30)
    second = open_lot("buyer", "bat-2", 30)
    expect first.sorted() == List.filled_by(30, i => i + 1)
    expect second.sorted() == first.sorted()
    expect first != second
  })
}

test "a lot can't be drawn again, even after a power failure" {
  with_server(() => {
    expect send("buyer", "OPEN bat 1") == "OK draw=1"
    power_loss()
    start([])
    sign_in_buyer("after")
    expect send("after", "OPEN bat 1") == "ERR exists"
  })
}

test "when two buyers open the same lot at once, only one succeeds" {
  with_server(() => {
    for buyer in ["a", "b"] { sign_in_buyer(buyer) }
    replies = simulate(only: [], () => tasks.map(["a", "b"], buyer => send(buyer, "OPEN bat 1")))
    expect replies.sorted() == ["ERR exists", "OK draw=1"]
  })
}

test "a bad argument is refused, and the connection stays open" {
  with_server(() => {
    for request in ["OPEN bat", "OPEN bat 0", "OPEN bat 1001", "OPEN Bat 1", "OPEN bat 1 1"] {
      expect send("buyer", request) == "ERR bad"
    }
  })
}

test "a line that isn't a command closes the connection, and the lines after it aren't run" {
  with_server(() => {
    sign_in_buyer("stranger")
    reply = write_bytes("stranger", "HELLO\nOPEN bat 1\n", 1s)
    expect reply.bytes() == "ERR unknown\n"
    expect reply.is_closed()
    expect send("buyer", "OPEN bat 1") == "OK draw=1"
  })
}

test "nothing is run without a valid token" {
  with_server(() => {
    first_line = each("OPEN bat 1", "BUYER", "BUYER guess", "BUYER saraa", "")
    reply = write_bytes("stranger", "{first_line}\nOPEN bat 1\n", 1s)
    expect reply.bytes() == "ERR token\n"
    expect reply.is_closed()
    expect send("buyer", "OPEN bat 1") == "OK draw=1"
  })
}
