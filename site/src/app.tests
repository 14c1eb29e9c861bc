import json
import test_tabs { css }
import ./rules/archive { Archive }
import ./rules/holding { Holding }
import ./sample
import ./steps { mark, open_page }

with test_tabs

// Repeats the sample, with each round's ids moved up past the last one's.
fn many_works(rounds: Int) -> Archive {
  one = sample.collection()
  var holdings = List<Holding>()
  for round in 0..rounds {
    shift = round * one.holdings.size
    for file in one.holdings {
      var moved = Holding { ..file, id: file.id + shift }
      if edit moved.origin is :made(making) { making.source += shift }
      holdings.push(moved)
    }
  }

  Archive.of(one.workshop, holdings) else panic("the rounds don't overlap")
}

test "a collection of 540 files is assessed in full" {
  set_time_limit(120s)
  tab = open_page()
  tab.store(:local, "collection", json.encode(many_works(30)))
  mark(tab, 8, "Damaged")
  expect tab.texts(css(".summary > span"))
    == ["540 files", "60 false masters", "91 to remake", "30 that can’t be remade"]
}

test "random use never breaks the page" {
  set_time_limit(120s)
  open_page().run_random_steps(150)
}
