expect Plot.parse("a1") == Plot { column: 0, row: 0 }
expect Plot.parse("M16") == Plot { column: 12, row: 15 }

test "a label reads back as its plot" (plot: Plot) { expect Plot.parse(plot.label()) == plot }

test "a label that's off the map is refused" {
  expect Plot.parse(each("", "A", "A0", "A17", "N1", "A-1", "1A", "é1", "A99999999999999999999"))
    is none
}

test "the edges have no neighbors beyond them" {
  expect Plot { column: 0, row: 0 }.neighbor(each(:north, :west)) is none
  expect Plot { column: 12, row: 15 }.neighbor(each(:south, :east)) is none
}
