// Parses a line into a request. README.md lists the commands.
import ./fibers { Microns }
import ./labels { Label, LotName, SackNumber, TuftNumber }
import ./refusal { Refusal }
import ./sacks { Kilograms, Weight }

pub type BuyerRequest =
  | open(lot: LotName, sacks: SackNumber, weights: List<Weight>)
  | weigh(lot: LotName, sack: SackNumber, weight: Weight)
  | count(lot: LotName)
  | sacks(lot: LotName)
  | grade(lot: LotName)

pub type InstrumentMessage =
  | fibers(number: Int, label: Label, widths: List<Microns?>)
  | check(number: Int, measured: Microns?)

pub fn parse_buyer_request(line: Str) -> BuyerRequest {
  words = line.words().list()
  match words[..] {
    ["OPEN", lot, count, ..] => {
      size = parse_sack(count)
      weights = words[3..].map(word => parse_weight(word))
      if not weights.is_empty() and weights.size != size { fail Refusal.bad }
      :open(parse_lot(lot), size, weights)
    }
    ["WEIGH", lot, sack, weight] => :weigh(parse_lot(lot), parse_sack(sack), parse_weight(weight))
    ["COUNT", lot] => :count(parse_lot(lot))
    ["SACKS", lot] => :sacks(parse_lot(lot))
    ["GRADE", lot] => :grade(parse_lot(lot))
    ["OPEN" | "WEIGH" | "COUNT" | "SACKS" | "GRADE", ..] => fail Refusal.bad
    else => fail Refusal.unknown
  }
}

pub fn parse_instrument_message(line: Str) -> InstrumentMessage {
  words = line.words().list()
  match words[..] {
    ["FIBERS", number, lot, sack, tuft, _, ..] => {
      label = Label { lot: parse_lot(lot), sack: parse_sack(sack), tuft: parse_tuft(tuft) }
      :fibers(parse_message_number(number), label, words[5..].map(word => parse_width(word)))
    }
    ["CHECK", number, width] => :check(parse_message_number(number), parse_width(width))
    ["FIBERS" | "CHECK", ..] => fail Refusal.bad
    else => fail Refusal.unknown
  }
}

fn parse_number(word: Str) -> Int { word.parse_digits(10) else fail Refusal.bad }

fn parse_lot(word: Str) -> LotName { LotName.of(word) else fail Refusal.bad }

fn parse_sack(word: Str) -> SackNumber { SackNumber.of(parse_number(word)) else fail Refusal.bad }

fn parse_tuft(word: Str) -> TuftNumber { TuftNumber.of(parse_number(word)) else fail Refusal.bad }

fn parse_message_number(word: Str) -> Int {
  number = parse_number(word)
  if number < 1 { fail Refusal.bad }
  number
}

// A weight can decide a grade, so one like "1.000", which may mean a thousand, isn't guessed at.
fn parse_weight(word: Str) -> Weight {
  if not word.bytes.all(c => c is '0'..='9' | '.') { fail Refusal.bad }
  if word.cut('.').1 is some(decimals) and decimals.size > 2 { fail Refusal.bad }
  Weight.of(Kilograms.read(word) else fail Refusal.bad) else fail Refusal.bad
}

// An instrument sends "?" for something that it couldn't measure.
fn parse_width(word: Str) -> Microns? {
  if word == "?" { return none }
  Microns.read(word) else fail Refusal.bad
}
