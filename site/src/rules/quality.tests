test "a surplus of color doesn't make up for a lack of resolution" {
  wanted = Levels { resolution: 5, color: 2, detail: 1, margins: 1, text: 1, contents: 0 }
  levels = Levels { ..wanted, resolution: 3, color: 4, text: 0 }
  expect shortfall(levels, wanted) == 3 and not reaches(levels, wanted)
  expect shortfall(wanted, wanted) == 0 and reaches(wanted, wanted)
}
