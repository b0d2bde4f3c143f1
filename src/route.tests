import random
import ./fixtures { at }
import ./ground { Work }

const column_f = 5

fn works_of(pairs: [(Str, Work)]) -> Works { Map.of(pairs, ((label, work)) => (at(label), work)) }

fn path(edit works: Works, entry_column: Column) -> Text {
  tumble(edit works, entry_column).map(tip => tip.onto.label()).join(" ")
}

test "on bare ground, momentum carries the die past a small dip, and a gully turns it" {
  var works = Works()
  expect path(edit works, column_f)
    == "F1 F2 F3 F4 F5 F6 F7 F8 F9 F10 G10 G11 G12 G13 G14 G15 F15 F16"
}

test "every entry column's path bends, and no more than three share a plot" {
  var visits = Map<Plot, Int>(), works = Works()
  for entry_column in 0..grid.column_count {
    tips = tumble(edit works, entry_column)
    expect tips.any(tip => tip.heading != :south)
    for tip in tips { visits.increment(tip.onto) }
  }

  expect visits.values().max() == 3
}

test "a chute turns the die and is crushed, and works off its path are left" {
  var works = works_of([("F4", :chute(:west)), ("A9", :bank), ("G3", :chute(:east))])
  expect path(edit works, column_f).starts_with("F1 F2 F3 F4 E4 E5 ")
  expect works == works_of([("A9", :bank), ("G3", :chute(:east))])
}

test "a bank turns the die to the lower side, or to the west in a tie, and is crushed" {
  var works = works_of([("F9", :bank)])
  expect path(edit works, column_f).contains(" F8 G8 ")
  expect works.is_empty()

  works = works_of([("F5", :bank)])
  expect path(edit works, column_f).contains(" F4 E4 ")
}

test "a bank on the plot where the die enters is crushed, and doesn't turn it" {
  var works = works_of([("F1", :bank)])
  expect path(edit works, column_f).starts_with("F1 F2 ")
  expect works.is_empty()
}

test "a die that's hemmed in breaks through the bank that it strikes" {
  var works = works_of([("E4", :bank), ("F5", :bank), ("G4", :bank)])
  expect path(edit works, column_f).starts_with("F1 F2 F3 F4 F5 ")
  expect works == works_of([("E4", :bank), ("G4", :bank)])
}

test "a chute sends the die uphill only if it has the momentum" {
  var works = works_of([("F4", :chute(:north)), ("F6", :chute(:north))])
  expect path(edit works, column_f).starts_with("F1 F2 F3 F4 F5 F6 F5 ")
}

// The rules as a player reads them, on plain numbers. Only the heights come from the code.
fn model_path(take works: Works, entry_column: Column) -> (List<Plot>, Works) {
  var here = Plot { column: entry_column, row: 0 }, heading = (0, 1), momentum = 2
  var plots: List<Plot> = [here]
  while here.row < 15 {
    var ways = List<(Bool, Int, Plot)>()
    for (x, y, chute) in [(0, 1, Direction.south), (-1, 0, :west), (1, 0, :east), (0, -1, :north)] {
      if not (0 <= here.column + x < 13 and here.row + y >= 0) { continue }
      there = Plot { column: here.column + x, row: here.row + y }
      drop = height(here) - height(there)
      carry = (x * heading.0 + y * heading.1) * (momentum / 2)
      if momentum + drop >= 1 {
        ways.push((works.get(here) != :chute(chute), -(drop + carry), there))
      }
    }

    best_first = ways.sorted_by(way => (way.0, way.1)).map(way => way.2)
    next = best_first.first_where(plot => works.get(plot) != :bank) else best_first[0]
    works.retain((plot, work) => plot != here and not (plot == best_first[0] and work is :bank))
    momentum = min(momentum + height(here) - height(next) - 1, 5)
    heading = (next.column - here.column, next.row - here.row)
    here = next
    plots.push(here)
  }

  works.retain((plot, _) => plot != here)
  (plots, works)
}

test "on a crowded mountain, the die follows the written rules" (seed: u32, entry_column: Column) {
  var rng = random.new(seed), works = Works()
  for _ in 0..rng.below(400) {
    plot = Plot { column: rng.below(13), row: rng.below(16) }
    works[plot] = if rng.chance(0.4) { :bank } else { :chute(Direction.all[rng.below(4)]) }
  }

  (expected_plots, expected_works) = model_path(works, entry_column)
  expect tumble(edit works, entry_column).map(tip => tip.onto) == expected_plots
  expect works == expected_works
}
