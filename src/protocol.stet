// Parses a line into a request. README.md lists the commands.
import ./fibers { Microns }
import ./labels { Label, LotName, SackNumber, TuftNumber }
import ./refusal { Refusal }

pub type BuyerRequest =
  | open(lot: LotName, sacks: SackNumber)
  | count(lot: LotName)
  | sacks(lot: LotName)
  | grade(lot: LotName)

pub type InstrumentMessage =
  | fibers(number: Int, label: Label, widths: List<Microns?>)
  | check(number: Int, measured: Microns?)

pub fn parse_buyer_request(line: Str) -> BuyerRequest {
  match line.words().list()[..] {
    ["OPEN", lot, sacks] => :open(parse_lot(lot), parse_sack(sacks))
    ["COUNT", lot] => :count(parse_lot(lot))
    ["SACKS", lot] => :sacks(parse_lot(lot))
    ["GRADE", lot] => :grade(parse_lot(lot))
    ["OPEN" | "COUNT" | "SACKS" | "GRADE", ..] => fail Refusal.bad
    else => fail Refusal.unknown
  }
}

pub fn parse_instrument_message(line: Str) -> InstrumentMessage {
  words = line.words().list()
  match words[..] {
    ["FIBERS", number, lot, sack, tuft, _, ..] => {
      label = Label { lot: parse_lot(lot), sack: parse_sack(sack), tuft: parse_tuft(tuft) }
      :fibers(parse_message_number(number), label, words[5..].map(word => parse_width(word)))
    }
    ["CHECK", number, width] => :check(parse_message_number(number), parse_width(width))
    ["FIBERS" | "CHECK", ..] => fail Refusal.bad
    else => fail Refusal.unknown
  }
}

fn parse_number(word: Str) -> Int { word.parse_digits(10) else fail Refusal.bad }

fn parse_lot(word: Str) -> LotName { LotName.of(word) else fail Refusal.bad }

fn parse_sack(word: Str) -> SackNumber { SackNumber.of(parse_number(word)) else fail Refusal.bad }

fn parse_tuft(word: Str) -> TuftNumber { TuftNumber.of(parse_number(word)) else fail Refusal.bad }

fn parse_message_number(word: Str) -> Int {
  number = parse_number(word)
  if number < 1 { fail Refusal.bad }
  number
}

// An instrument sends "?" for something that it couldn't measure.
fn parse_width(word: Str) -> Microns? {
  if word == "?" { return none }
  Microns.read(word) else fail Refusal.bad
}
