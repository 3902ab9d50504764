// The labels on a measurement. Each one's range is part of its type, so it's checked once, where
// it's read from a request or from the disk.

pub const max_sacks = 1_000
pub const max_tufts = 100  // in each sack

// Only lower case is allowed, so that one lot can't go by two spellings.
pub type LotName = Text where is_lot_name(it)

// A lot's sacks are numbered from 1, so this is also the type of how many there are.
pub type SackNumber = Int where 1 <= it <= max_sacks

pub type TuftNumber = Int where 1 <= it <= max_tufts

// Where some fibers came from.
pub data Label { lot: LotName, sack: SackNumber, tuft: TuftNumber }

fn is_lot_name(text: Str) -> Bool {
  1 <= text.size <= 64 and text.bytes.all(c => c is 'a'..='z' | '0'..='9' | '-')
}
