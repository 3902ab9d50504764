// Handles one connection. A write gets its reply only once it's safely on disk, and a read sees
// only what's on disk.
import error
import net
import server/auth_throttle
import server/config
import server/listener
import server/rules
import ./protocol
import ./refusal { Refusal }
import ./state { database, State }

const max_line_size = 256

pub const options: listener.Options = listener.Options {
  idle_timeout: 30m,
  request_read_timeout: 60s,
  shutdown_timeout: 4s,
  files_per_connection: 0,
}

// Who may sign in, in each role.
pub data Tokens { buyers: config.Tokens }

// Who a connection has signed in as. Tokens can't change while the server runs.
type Caller = buyer

pub fn handle_connection(edit connection: listener.Connection, tokens: Tokens) {
  first_line = read_request(edit connection)
  caller = sign_in(connection.socket, first_line, tokens) else return connection.send("ERR token\n")
  connection.send("{greeting(caller)}\n")

  loop {
    line = read_request(edit connection)
    reply = answer(caller, line) catch e {
      match e {
        // The client may be speaking another protocol, so its later lines mustn't run as commands.
        Refusal(:unknown) => return connection.send("ERR unknown\n")
        Refusal(reason) => "ERR {reason.name}"
        error.Error(failure) => {
          Log.line("can't save a change: {failure}")
          return connection.send("ERR down\n")
        }
      }
    }

    connection.send("{reply}\n")
  }
}

pub fn send_goodbye(socket: net.Conn, reason: listener.EndReason) {
  match reason {
    :full => _ = Net.write(socket, "ERR busy\n")
    :too_long => _ = Net.write(socket, "ERR long\n")
    :draining | :idle | :stopped(_) | :closed | :aborted => {}
  }
}

fn read_request(edit connection: listener.Connection) -> Text {
  connection.mark_idle()  // A shutdown doesn't wait for a connection that is between requests.
  connection.read_line(max_line_size).utf8_lossy()
}

fn sign_in(socket: net.Conn, line: Str, tokens: Tokens) -> Caller? {
  match line.words().list()[..] {
    ["BUYER", token] => owner_of(socket, token, tokens.buyers).map(_ => Caller.buyer)
    else => none
  }
}

fn owner_of(socket: net.Conn, token: Str, tokens: config.Tokens) -> Text? {
  match auth_throttle.verify_token_text(socket, token, tokens) {
    :valid(name) => name
    :invalid | :try_later => none
  }
}

fn greeting(caller: Caller) -> Text {
  match caller {
    :buyer => "OK"
  }
}

fn answer(caller: Caller, line: Str) -> Text {
  match caller {
    :buyer => answer_buyer(line)
  }
}

fn answer_buyer(line: Str) -> Text {
  match protocol.parse_buyer_request(line) {
    :open(name, sacks) => {
      seed = Random.bytes(8).load_le64(0)
      lot = change(state => state.open_lot(name, sacks, seed))
      "OK draw={lot.draw.map(sack => "{sack}").join(",")}"
    }
  }
}

// Runs `apply` on a draft of the State, and waits until its edits are on disk. If it fails, they're
// discarded.
fn change<T: Copy + Owned>(apply: pure fn(edit State) -> T fails Refusal uses nothing) -> T {
  database.change(rules.no_caller(), (state, _) => apply(edit state))
}
