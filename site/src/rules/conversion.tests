import ./fixtures { scan }

fn doing(quality: Quality, effect: Effect) -> Conversion {
  Conversion { name: "Test", effects: by_quality(it => if it == quality { effect } else { :keep }) }
}

test "reducing lowers a quality, and leaves one that's lower already" {
  halve = doing(:resolution, :reduce(3))
  expect halve.holds_after(scan) == Levels { ..scan, resolution: 3 }
  expect halve.holds_after(Levels { ..scan, resolution: 1 }).resolution == 1
}

test "upscaling changes how a file looks, and not what it holds" {
  small = Levels { ..scan, resolution: 2 }
  upscale = doing(:resolution, :pad(5))
  expect upscale.looks_after(small) == scan
  expect upscale.holds_after(small) == small
}

test "text can be added, but color can't" {
  gray = Levels { ..scan, color: 2 }
  expect doing(:text, :add).holds_after(gray) == Levels { ..gray, text: 1 }
  expect doing(:color, :add).holds_after(gray) == gray
}

test "machine-read text takes the place of the publisher's" {
  expect doing(:text, :add).holds_after(Levels { ..scan, text: 2 }).text == 1
}

test "discarding the image discards all its qualities, and padding doesn't bring one back" {
  words = doing(:resolution, :discard).holds_after(Levels { ..scan, text: 2 })
  expect words == Levels { resolution: 0, color: 0, detail: 0, margins: 0, text: 2, contents: 0 }
  expect doing(:resolution, :pad(5)).looks_after(words) == words
  expect doing(:color, :pad(3)).looks_after(words) == words
}
