// The model is a solid in space: each face is the vector that points out of it.
data Vector { east: Int, south: Int, up: Int }

fn quarter_turn(v: Vector, heading: Direction) -> Vector {
  match heading {
    :south => Vector { ..v, south: v.up, up: -v.south }
    :north => Vector { ..v, south: -v.up, up: v.south }
    :east => Vector { ..v, east: v.up, up: -v.east }
    :west => Vector { ..v, east: -v.up, up: v.east }
  }
}

test "the face that's down is the one that a solid would show" (headings: List<Direction>) {
  var die = Die.new()
  var faces = [
    Vector { east: 0, south: 0, up: 1 },
    Vector { east: 0, south: 1, up: 0 },
    Vector { east: 1, south: 0, up: 0 },
    Vector { east: -1, south: 0, up: 0 },
    Vector { east: 0, south: -1, up: 0 },
    Vector { east: 0, south: 0, up: -1 },
  ]
  for heading in headings {
    die = die.tipped(heading)
    for edit face in faces { face = quarter_turn(face, heading) }
    expect faces[die.bottom - 1].up == -1
  }
}

test "a detour brings the die to the same plot with another side down" {
  expect Die.new().tipped(:south).tipped(:south).bottom == 1
  expect Die.new().tipped(:east).tipped(:south).tipped(:south).tipped(:west).bottom == 6
}
