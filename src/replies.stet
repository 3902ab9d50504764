// Words the replies. README.md explains each field.
import ./fibers { Tally }
import ./readings { Reading }
import ./state { CheckOutcome, Lot }

pub fn opened(lot: Lot) -> Text { "OK draw={lot.draw.map(sack => "{sack}").join(",")}" }

pub fn counted(tally: Tally) -> Text { "OK {counts(tally)}" }

pub fn checked(outcome: CheckOutcome) -> Text {
  if outcome.has_passed {
    "OK passed confirmed={outcome.fibers}"
  } else {
    "OK failed rejected={outcome.fibers}"
  }
}

pub fn lot_count(all: [Reading]) -> Text {
  "OK {counts(readings.combined(all))} unchecked={all.sum(reading => reading.unchecked.total())}"
}

fn counts(tally: Tally) -> Text {
  "down={tally.down} coarse={tally.coarse} rejected={tally.rejected}"
}
