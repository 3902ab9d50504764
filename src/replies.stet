// Words the replies. README.md explains each field.
import ./fibers { Tally }
import ./readings { Reading }
import ./sacks { Sack }
import ./state { CheckOutcome, Lot }
import ./verdicts { FinalGrade, Finding, Verdict }

pub fn opened(lot: Lot) -> Text { "OK draw={lot.draw.map(sack => "{sack}").join(",")}" }

pub fn corrected(lot: Lot) -> Text { "OK kg={lot.weights.sum()}" }

pub fn counted(tally: Tally) -> Text { "OK {counts(tally)}" }

pub fn checked(outcome: CheckOutcome) -> Text {
  if not outcome.has_passed { return "OK failed rejected={outcome.rejected}" }

  var reply = "OK passed confirmed={outcome.confirmed}"
  if outcome.rejected > 0 { reply.add(" rejected={outcome.rejected}") }
  reply
}

pub fn lot_count(all: [Reading]) -> Text {
  "OK {counts(readings.combined(all))} unchecked={all.sum(reading => reading.unchecked.total())}"
}

pub fn sack_list(all: [Sack]) -> Text {
  "OK {all.size}\n{all.map(sack => sack_line(sack)).join("\n")}"
}

fn sack_line(sack: Sack) -> Text {
  var line = "sack={sack.number} tufts={sack.tufts()} {counts(sack.tally)}"
  if sack.is_sampled() {
    line.add(" mean={sack.mean().to_fixed(2)} tuft_sd={sack.variance().sqrt().to_fixed(2)}")
    line.add(" fiber_sd={sack.tally.deviation().to_fixed(2)}")
  }

  if sack.weight is some(weight) { line.add(" kg={weight}") }
  line
}

pub fn verdict(reached: Verdict) -> Text {
  match reached {
    :final(FinalGrade { grade, finding }) => "OK FINAL grade={grade.name} {fields(finding)}"
    :finish(sack, tuft) => "OK SAMPLE sack={sack} need=finish tuft={tuft}"
    :sample(sack, need, none) => "OK SAMPLE sack={sack} need={need.name}"
    :sample(sack, need, some(so_far)) => "OK SAMPLE sack={sack} need={need.name} {fields(so_far)}"
    :check(instruments, so_far) => "OK CHECK instruments={instruments.join(",")} {fields(so_far)}"
    :undecided(finding) => {
      grades = finding.range.possible_grades().map(grade => grade.name)
      "OK UNDECIDED grades={grades.join(",")} {fields(finding)}"
    }
  }
}

fn fields(finding: Finding) -> Text {
  var text = "mean={finding.mean} low={finding.range.low} high={finding.range.high}"
  text.add(" sacks={finding.sacks} tufts={finding.tufts} tuft_sd={finding.within_deviation}")
  if finding.between_deviation is some(between) { text.add(" sack_sd={between}") }
  if finding.weight is some(weight) { text.add(" kg={weight}") }
  text
}

fn counts(tally: Tally) -> Text {
  "down={tally.down} coarse={tally.coarse} rejected={tally.rejected}"
}
