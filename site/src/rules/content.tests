import ./fixtures { keeps, scan, tiff }
import ./quality { ByQuality }

const retouching = Correction { file: 1, part: :image }
const proofreading = Correction { file: 2, part: :text }

fn corrections_after(effects: ByQuality<conversion.Effect>) -> List<Correction> {
  holds = Levels { ..scan, text: 1 }
  corrected = Content { format: tiff, holds, corrections: [retouching, proofreading] }
  corrected.after(Conversion { name: "Test", effects }).corrections
}

test "a smaller image keeps its retouching, and a discarded one doesn't" {
  expect corrections_after(ByQuality { ..keeps, resolution: :reduce(1) })
    == [retouching, proofreading]
  expect corrections_after(ByQuality { ..keeps, resolution: :discard }) == [proofreading]
}

test "reading the text again loses its proofreading" {
  expect corrections_after(ByQuality { ..keeps, text: :add }) == [retouching]
}
