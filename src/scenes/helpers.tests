// Helpers for the scenes, which run the real main on a simulated network, disk and clock.
import server/scenarios { close, power_loss, start, write_bytes }
import ../main

// ## The server

// Starts the server, and signs in on the connection "buyer".
pub fn with_server(scenario: fn(), reference: Str = "16.00", files: [(Str, [u8])] = []) {
  settings = [
    "--listen",
    "127.0.0.1:8090",
    "--reference",
    reference,
    buyers_setting(),
    "INSTRUMENTS=east:token-of-instrument-east,west:token-of-instrument-west",
  ]
  scenarios.run(main.main, settings: settings, files: files, () => {
    sign_in_buyer("buyer")
    scenario()
  })
}

// Sends a request on the named connection, which stays open. Returns the reply, which is empty if
// there wasn't one.
pub fn send(connection: Str, request: Str) -> Text {
  write_bytes(connection, "{request}\n", 10s).bytes().utf8_lossy().trim_end()
}

// Cuts the power, starts the server with this reference, and signs in "buyer" again. That
// connection, "east" and "west" all have to be open.
pub fn restart_for_buyer(reference: Str = "16.00") {
  power_loss()
  start(["--listen", "127.0.0.1:8090", "--reference", reference])
  for connection in ["buyer", "east", "west"] { close(connection) }
  sign_in_buyer("buyer")
}

// The same, and signs in both instruments too.
pub fn restart(reference: Str = "16.00") {
  restart_for_buyer(reference)
  for name in ["east", "west"] {
    expect sign_in_instrument(name, name).starts_with("OK next=")
  }
}

// ## Buyers

pub table Login | buyer: Str | token: Str {
  first         | "saraa"    | "token-of-the-buyer"
  other         | "bold"     | "token-of-another-buyer"
  spare         | "saraa"    | "spare-token-of-the-buyer"
}

pub fn buyers_setting() -> Text {
  "BUYERS={Login.all.map(login => "{login.buyer}:{login.token}").join(",")}"
}

pub fn sign_in_buyer(connection: Str, login: Login = :first) {
  expect send(connection, "BUYER {login.token}") == "OK"
}

// Has "buyer" open a lot, and returns its sacks in the order that they were drawn.
pub fn open_lot(lot: Str, sacks: Int, weights: Str = "") -> List<Int> {
  reply = send("buyer", "OPEN {lot} {sacks} {weights}".trim_end())
  draw = reply.strip_prefix("OK draw=") else panic("the lot wasn't opened")
  draw.split(',').map(sack => sack.to_int() else panic("a sack isn't a number"))
}

// What SACKS says of a lot that has no fibers. `weights` are in the order of the sacks' numbers.
pub fn unmeasured(draw: [Int], weights: Str) -> Text {
  kg = weights.words().list()
  lines = draw.map(sack => "sack={sack} tufts=0 down=0 coarse=0 rejected=0 kg={kg[sack - 1]}")
  "OK {draw.size}\n{lines.join("\n")}"
}

// ## Instruments

// Returns the server's greeting.
pub fn sign_in_instrument(connection: Str, name: Str) -> Text {
  send(connection, "INSTRUMENT token-of-instrument-{name}")
}

pub fn next_number(greeting: Str) -> Int {
  greeting.strip_prefix("OK next=")?.to_int() else panic("the instrument didn't sign in")
}

// An instrument that numbers its own messages, and talks on the connection of its name. A scene
// spells out a message's number only if that's what it's about.
pub data Client { name: Text, next: Int }

// Signs in.
pub fn Client.new(name: Str) -> Client {
  Client { name, next: next_number(sign_in_instrument(name, name)) }
}

// Opens the lot "bat", of one sack, and gives the scenario east and west, which have each passed a
// check.
pub fn with_instruments(scenario: fn(edit Client, edit Client)) {
  with_server(() => {
    expect send("buyer", "OPEN bat 1") == "OK draw=1"
    var east = Client("east"), west = Client("west")
    expect (east.next, west.next) == (1, 1)
    expect east.check("16.00") == "OK passed confirmed=0"
    expect west.check("16.00") == "OK passed confirmed=0"
    scenario(edit east, edit west)
  })
}

// Its next message, for a scene that has to send that some other way.
pub fn Client.message(self, command: Str, words: Str) -> Text { "{command} {@next} {words}" }

fn Client.send_next(edit self, command: Str, words: Str) -> Text {
  reply = send(@name, @message(command, words))
  if reply.starts_with("OK ") { @next += 1 }
  reply
}

// `words` are the lot, the sack, the tuft and the widths.
pub fn Client.fibers(edit self, words: Str) -> Text { @send_next("FIBERS", words) }

pub fn Client.check(edit self, width: Str) -> Text { @send_next("CHECK", width) }

// Measures these tufts of each sack, with 100 fibers of one width in each.
pub fn Client.measure(edit self, lot: Str, sacks: [Int], tufts: [Int], width: Str) {
  for sack in sacks {
    for tuft in tufts {
      expect @fibers("{lot} {sack} {tuft} {widths(width)}") == "OK down=100 coarse=0 rejected=0"
    }
  }
}

// Passes a check, and then has "buyer" ask for the lot's grade.
pub fn Client.checked_grade(edit self, lot: Str) -> Text {
  expect @check("16").starts_with("OK passed ")
  send("buyer", "GRADE {lot}")
}

// Sends one tuft for the sack that GRADE names, until it names none. `width` is given the sack and
// the tuft's number. Returns how many tufts each sack gave, and the last verdict.
pub fn Client.follow_advice(
  edit self,
  lot: Str,
  sacks: Size,
  width: fn(Int, Int) -> Text,
) -> (List<Int>, Text) {
  var given = List.filled(sacks, 0)
  loop {
    verdict = @checked_grade(lot)
    advice = verdict.strip_prefix("OK SAMPLE sack=") else return (given, verdict)
    expect not verdict.contains(" mean=") or given.sum() >= 30
    sack = advice.cut(' ').0.to_int() else panic("a sack isn't a number")
    given[sack - 1] += 1
    @measure(lot, [sack], [given[sack - 1]], width(sack, given[sack - 1]))
  }
}

// The widths of a lot whose first two sacks have the finest down.
pub fn sorted_clip(sack: Int, _tuft: Int) -> Text {
  if sack <= 2 { "14.50" } else { "17.00" }
}

// Measures just enough of "bat" that a check earns it `first_grade`.
pub fn Client.sample_bat(edit self) { @measure("bat", [1], numbered(1, 30), "16") }

pub const first_grade =
  "OK FINAL grade=first mean=16.00 low=15.77 high=16.23 sacks=1 tufts=30 tuft_sd=0.00"

// The widths of a tuft, as an instrument sends them.
pub fn widths(width: Str, count: Size = 100) -> Text { " {width}".repeat(count).trim() }

pub fn numbered(first: Int, last: Int) -> List<Int> {
  List.filled_by(last - first + 1, i => first + i)
}
