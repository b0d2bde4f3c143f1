// The die. Other modules can't write its faces, so they change only when it tips.
import server/store
import ./grid { Direction, opposite }

pub type Face = Int where 1 <= it <= 6

pub type Die {
  pub readonly bottom: Face,
  pub readonly top: Face,
  pub readonly north: Face,
  pub readonly south: Face,
  pub readonly west: Face,
  pub readonly east: Face,
}
  // Opposite sides add up to seven.
  claim @bottom + @top == 7 and @north + @south == 7 and @west + @east == 7
  // With that, no number appears twice.
  claim @bottom != @north and @bottom != @south and @bottom != @west and @bottom != @east
  claim @north != @west and @north != @east

pub Die is store.Row

pub fn Die.new() -> Die {
  Die { bottom: 6, top: 1, north: 5, south: 2, west: 4, east: 3 }
}

spec fn Die.side(self, direction: Direction) -> Int {
  match direction {
    :south => @south
    :west => @west
    :east => @east
    :north => @north
  }
}

// Returns the die as it lies after tipping over one of its bottom edges.
pub fn Die.tipped(self, heading: Direction) -> Die {
  // The leading face goes down, and the top takes its place.
  claim result.bottom == @side(heading) and result.side(heading) == @top

  // The two faces at the ends of that edge stay where they are.
  claim every other: Direction {
    if other != heading and other != opposite(heading) { result.side(other) == @side(other) }
  }

  match heading {
    :south => Die { ..self, bottom: @south, south: @top, top: @north, north: @bottom }
    :west => Die { ..self, bottom: @west, west: @top, top: @east, east: @bottom }
    :east => Die { ..self, bottom: @east, east: @top, top: @west, west: @bottom }
    :north => Die { ..self, bottom: @north, north: @top, top: @south, south: @bottom }
  }
}
