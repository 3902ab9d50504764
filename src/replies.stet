// Words the replies. README.md explains each field.
import ./fibers { Tally }
import ./state { Lot }

pub fn opened(lot: Lot) -> Text { "OK draw={lot.draw.map(sack => "{sack}").join(",")}" }

pub fn counted(tally: Tally) -> Text { "OK {counts(tally)}" }

fn counts(tally: Tally) -> Text {
  "down={tally.down} coarse={tally.coarse} rejected={tally.rejected}"
}
