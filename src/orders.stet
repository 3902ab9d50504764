// The order in which one sack's tufts count, which is that in which they reached enough down. The
// operator chooses their numbers, so those can't be allowed to decide it.
import server/store
import ./fibers { Tally }
import ./labels { TuftNumber }

pub type TuftOrder {
  // A tuft that a check has left too small stays here. It doesn't count, so its place has no
  // effect, and it's moved to the end if it grows again.
  reached: List<TuftNumber> = [],
}

pub TuftOrder is store.Row

pub fn TuftOrder.new() -> TuftOrder { TuftOrder {} }

// A tuft that counts but isn't listed was saved by a release that kept no order of tufts, and went
// by number. It comes before all that are listed.
fn TuftOrder.place(self, tuft: TuftNumber) -> (Int, Int) { (@reached.find(tuft) else -1, tuft) }

pub spec fn TuftOrder.is_ahead(self, one: TuftNumber, other: TuftNumber) -> Bool {
  @place(one) < @place(other)
}

// This is `was` with one tuft behind all the others, and those in the same order as before.
pub spec fn TuftOrder.has_put_last(self, was: TuftOrder, tuft: TuftNumber) -> Bool {
  every one: TuftNumber {
    every other: TuftNumber {
      if one != tuft {
        @is_ahead(one, other) == (other == tuft or was.is_ahead(one, other))
      }
    }
  }
}

pub fn TuftOrder.put_last(edit self, tuft: TuftNumber) {
  claim @has_put_last(old self, tuft)

  @reached.retain(other => other != tuft)
  @reached.push(tuft)
}

pub fn TuftOrder.arrange(self, tufts: Map<TuftNumber, Tally>) -> List<MapEntry<TuftNumber, Tally>> {
  claim is_permutation(result, tufts.entry_list())
  claim every i in 0..result.size {
    every j in 0..i { not @is_ahead(result[i].key, result[j].key) }
  }

  tufts.entry_list().sorted_by(tuft => @place(tuft.key))
}
