import ./fixtures { at }
import ./grid { Direction }

fn tip(heading: Direction, label: Str) -> Tip {
  Tip { heading, onto: at(label), has_crushed_work: false, struck_bank: none }
}

test "a field that the die circles back to pays only its first face" {
  tips = [
    tip(:south, "F5"),
    tip(:south, "F6"),
    tip(:east, "G6"),
    tip(:north, "G5"),
    tip(:west, "F5"),
  ]
  var fields = Fields()
  for label in ["F5", "G6", "A9"] { fields[at(label)] = "ash" }
  fields[at("F6")] = "elm"

  descent = Descent { number: 1, landings: reap(Die.new(), tips, fields) }
  expect descent.landings.map(landing => landing.die.bottom) == [2, 1, 3, 2, 1]
  expect descent.harvest_of("ash") == 2 + 3
  expect descent.harvest_of("elm") == 1
  expect descent.harvest_of("oak") == 0
}
