// Handles one connection. A write gets its reply only once it's safely on disk, and a read sees
// only what's on disk.
import error
import net
import server/auth_throttle
import server/config
import server/listener
import server/rules
import ./instruments { Reference }
import ./labels { LotName }
import ./protocol
import ./refusal { Refusal }
import ./replies
import ./state { database, Session, State }
import ./verdicts { Verdict }

const max_sign_in_size = 1_024
const max_line_size = 65_536  // enough for some 10,000 widths

pub const options: listener.Options = listener.Options {
  idle_timeout: 30m,
  request_read_timeout: 60s,
  shutdown_timeout: 4s,
  files_per_connection: 0,
  memory_per_connection: 16 * max_line_size,
}

// Who may sign in, in each role.
pub data Tokens { buyers: config.Tokens, instruments: config.Tokens }

// Who a connection has signed in as. Tokens can't change while the server runs.
type Caller = buyer(name: Text) | instrument(Session)

pub fn handle_connection(
  edit connection: listener.Connection,
  tokens: Tokens,
  reference: Reference,
) {
  first_line = read_request(edit connection, max_sign_in_size)
  signed_in = sign_in(connection.socket, first_line, tokens) catch error.Error(failure) {
    return report_down(edit connection, failure)
  }

  caller = signed_in else return connection.send("ERR token\n")
  connection.send("{greeting(caller)}\n")

  loop {
    line = read_request(edit connection, max_line_size)
    reply = answer(caller, line, reference) catch e {
      match e {
        // The client may be speaking another protocol, so its later lines mustn't run as commands.
        Refusal(:unknown) => return connection.send("ERR unknown\n")
        Refusal(:replaced) => return connection.send("ERR replaced\n")
        Refusal(reason) => "ERR {reason.name}"
        error.Error(failure) => return report_down(edit connection, failure)
      }
    }

    connection.send("{reply}\n")
  }
}

fn report_down(edit connection: listener.Connection, failure: error.Error) {
  Log.line("can't save a change: {failure}")
  connection.send("ERR down\n")
}

pub fn send_goodbye(socket: net.Conn, reason: listener.EndReason) {
  match reason {
    :full => _ = Net.write(socket, "ERR busy\n")
    :too_long => _ = Net.write(socket, "ERR long\n")
    :draining | :idle | :stopped(_) | :closed | :aborted => {}
  }
}

fn read_request(edit connection: listener.Connection, max_size: Int) -> Text {
  connection.mark_idle()  // A shutdown doesn't wait for a connection that is between requests.
  connection.read_line(max_size).utf8_lossy()
}

fn sign_in(socket: net.Conn, line: Str, tokens: Tokens) -> Caller? {
  match line.words().list()[..] {
    ["BUYER", token] => owner_of(socket, token, tokens.buyers).map(name => Caller.buyer(name))
    ["INSTRUMENT", token] => {
      name = try owner_of(socket, token, tokens.instruments)
      :instrument(change(state => state.sign_in(name)))
    }
    else => none
  }
}

fn owner_of(socket: net.Conn, token: Str, tokens: config.Tokens) -> Text? {
  match auth_throttle.verify_token_text(socket, token, tokens) {
    :valid(name) => name
    :invalid | :try_later => none
  }
}

fn greeting(caller: Caller) -> Text {
  match caller {
    :buyer(_) => "OK"
    :instrument(session) => "OK next={database.state().instrument(session.instrument).next_message}"
  }
}

fn answer(caller: Caller, line: Str, reference: Reference) -> Text {
  match caller {
    :buyer(name) => answer_buyer(name, line)
    :instrument(session) => answer_instrument(session, line, reference)
  }
}

fn answer_buyer(buyer: Str, line: Str) -> Text {
  match protocol.parse_buyer_request(line) {
    :open(name, sacks, weights) => {
      seed = Random.bytes(8).load_le64(0)
      replies.opened(change(state => state.open_lot(buyer, name, sacks, seed, weights)))
    }
    :weigh(name, sack, weight) =>
      replies.corrected(change(state => state.correct_weight(buyer, name, sack, weight)))
    :count(name) => replies.lot_count(database.state().readings_of(name))
    :sacks(name) => replies.sack_list(database.state().sacks_of(name))
    :grade(name) => replies.verdict(grade(name))
  }
}

// Only the first final answer has to be saved. Fibers may arrive before its change gets a turn, so
// the lot is judged again there.
fn grade(name: LotName) -> Verdict {
  database.state().verdict_without_saving(name) else change(state => state.judge_and_save(name))
}

fn answer_instrument(session: Session, line: Str, reference: Reference) -> Text {
  match protocol.parse_instrument_message(line) {
    :fibers(number, label, widths) =>
      replies.counted(change(state => state.add_fibers(session, number, label, widths, reference)))
    :check(number, measured) =>
      replies.checked(change(state => state.add_check(session, number, measured, reference)))
  }
}

// Runs `apply` on a draft of the State, and waits until its edits are on disk. If it fails, they're
// discarded.
fn change<T: Copy + Owned, E: Copy + Owned>(
  apply: pure fn(edit State) -> T fails E uses nothing,
) -> T {
  database.change(rules.no_caller(), (state, _) => apply(edit state))
}
