// A collection of any size, for tests.
import ../rules/archive { Archive }
import ../rules/holding { Holding }
import ../sample

// Repeats the sample, with each round's ids moved up past the last one's.
pub fn many_works(rounds: Int) -> Archive {
  one = sample.collection()
  var holdings = List<Holding>()
  for round in 0..rounds {
    shift = round * one.holdings.size
    for file in one.holdings {
      var moved = Holding { ..file, id: file.id + shift }
      if edit moved.origin is :made(making) { making.source += shift }
      holdings.push(moved)
    }
  }

  Archive.of(one.workshop, holdings) else panic("the rounds don't overlap")
}
