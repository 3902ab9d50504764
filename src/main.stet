// cashmere --listen HOST:PORT --reference MICRONS [--data DIR]
//
// Collects fiber widths from instruments, and grades lots of cashmere. README.md has the protocol.
// BUYERS and INSTRUMENTS list who may sign in, as comma-separated `name:token` pairs.
import cli
import json
import net
import settings
import system
import tasks
import server/config
import server/listener
import server/saved_state
import ./instruments { Reference }
import ./orders
import ./readings
import ./state { database }
import ./talk

// Nothing but a check can pass an instrument or confirm its fibers, and only a message adds any.
claim never uses instruments.Instrument.record_check except [state.State.add_check]
claim never uses readings.Reading.settle except [state.State.add_check]
claim never uses readings.Reading.add except [state.State.add_fibers]

// Nothing else moves a tuft, either.
claim never uses orders.TuftOrder.put_last except [state.State.add_fibers]

data Options is cli.Cli {
  listen: net.Address,   // where instruments and buyers connect
  reference: Reference,  // the reference sample's certified mean width, in microns
  data: cli.File?,       // the folder that holds the lots (data by default)
}

// An instrument's checks are kept under its name, so two devices with one name would confirm each
// other's fibers.
fn read_instruments() -> config.Tokens {
  tokens = config.tokens_from_env("INSTRUMENTS")

  // `tokens` gives each name just once, so repeats are counted in the setting itself.
  setting = settings.secret("INSTRUMENTS") else panic("the tokens were read from it")
  listed = names_in(setting.expose())
  for name in tokens.names() {
    if listed.count(other => other == name) > 1 {
      fail config.invalid(
        "INSTRUMENTS",
        "{name} is listed more than once. Give each device its own name",
      )
    }
  }

  tokens
}

// The name of each token, in either form that `config.tokens_from_env` accepts.
fn names_in(setting: Str) -> List<Text> {
  if json.try_decode<Map<Text, Text>>(setting) is some(by_token) { return by_token.values() }
  setting.split(',').map(pair => pair.cut(':').0)
}

fn run_listener(address: net.Address, tokens: talk.Tokens, reference: Reference) {
  has_listened = listener.serve(
    address.host,
    address.port,
    talk.options,
    port => Console.line("listening on {address.line_with_port(port)}"),
    connection => talk.handle_connection(edit connection, tokens, reference),
    talk.send_goodbye,
  )
  if not has_listened { tasks.quit(1) }
}

// The exit code is 2 for a bad setting, 3 if the data is in use, 4 if it's damaged, and 1 for any
// other failure.
fn main() {
  system.private_file_modes()  // so that this machine's other users can't read what it saves
  options = cli.read<Options>("cashmere")
  tokens = talk.Tokens { buyers: config.tokens_from_env("BUYERS"), instruments: read_instruments() }

  data: Path = options.data?.path() else "data"
  with saved_state.Store = database.open_in(data, saved_state.Options {}) {
    database.upkeep().run(() => run_listener(options.listen, tokens, options.reference))
  }
}
