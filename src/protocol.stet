// Parses a line into a request. README.md lists the commands.
import ./labels { LotName, SackNumber }
import ./refusal { Refusal }

pub type BuyerRequest = open(lot: LotName, sacks: SackNumber)

pub fn parse_buyer_request(line: Str) -> BuyerRequest {
  match line.words().list()[..] {
    ["OPEN", lot, sacks] => :open(parse_lot(lot), parse_sack(sacks))
    ["OPEN", ..] => fail Refusal.bad
    else => fail Refusal.unknown
  }
}

fn parse_number(word: Str) -> Int { word.parse_digits(10) else fail Refusal.bad }

fn parse_lot(word: Str) -> LotName { LotName.of(word) else fail Refusal.bad }

fn parse_sack(word: Str) -> SackNumber { SackNumber.of(parse_number(word)) else fail Refusal.bad }
