// Which way the die has to turn, as the game's `rules` tell it to players. Only claims use this.
// It shares the grid and the heights with route.stet, and mustn't call its code, or one slip
// would change both.
part proofs/steering

import ./grid { Column, Direction, Plot }
import ./ground { height, Work, Works }
import ./route { Tip }

// The die as it lands, and the works that are still standing.
pub spec data Position { plot: Plot, heading: Direction, momentum: Int, works: SpecMap<Plot, Work> }

// ## A whole route

pub spec fn is_route(tips: [Tip], works: Works, entry_column: Column) -> Bool {
  route.enters_at(tips, entry_column)
    and route.is_unbroken(tips)
    and route.rests_in_valley(tips)
    and is_steered(tips, works)
}

// Each tip after the first is the one that the written rules call for, among the works that the die
// hasn't yet crushed.
pub spec fn is_steered(tips: [Tip], works: Works) -> Bool {
  every i in 1..tips.size {
    position(works, tips[..i - 1], tips[i - 1]).turns(tips[i].heading, tips[i - 1].struck_bank)
  }
}

pub spec fn position(works: Works, earlier: [Tip], tip: Tip) -> Position {
  Position {
    plot: tip.onto,
    heading: tip.heading,
    momentum: momentum_on(tip.onto, earlier),
    works: left_standing(works, earlier),
  }
}

pub spec fn momentum_on(plot: Plot, earlier: [Tip]) -> Int {
  last = earlier.last() else return 2
  momentum_after(momentum_on(last.onto, earlier[..earlier.size - 1]), last.onto, plot)
}

pub spec fn left_standing(works: Works, tips: [Tip]) -> SpecMap<Plot, Work> {
  last = tips.last() else return SpecMap.of(works)
  left_standing(works, tips[..tips.size - 1])
    .without(last.onto)
    .without(last.struck_bank else last.onto)
}

// ## One turn

pub spec fn momentum_after(momentum: Int, from: Plot, onto: Plot) -> Int {
  min(momentum + height(from) - height(onto) - 1, 5)
}

// Whether the die may leave by `taken`, after smashing `struck_bank`.
pub spec fn Position.turns(self, taken: Direction, struck_bank: Plot?) -> Bool {
  opaque

  any wanted: Direction {
    @wants(wanted)
      and if @is_banked(wanted) {
        struck_bank == @plot.neighbor(wanted)
          and if @is_hemmed_in() { taken == wanted } else { @is_best_open(taken) }
      } else {
        struck_bank is none and taken == wanted
      }
  }
}

pub spec fn Position.wants(self, way: Direction) -> Bool {
  @can_tip(way) and every other: Direction {
    if @can_tip(other) { @prefers(way, other) }
  }
}

pub spec fn Position.is_best_open(self, way: Direction) -> Bool {
  @is_open(way) and every other: Direction {
    if @is_open(other) { @prefers(way, other) }
  }
}

pub spec fn Position.is_hemmed_in(self) -> Bool {
  every way: Direction { not @is_open(way) }
}

pub spec fn Position.is_open(self, way: Direction) -> Bool { @can_tip(way) and not @is_banked(way) }

pub spec fn Position.can_tip(self, way: Direction) -> Bool {
  @plot.neighbor(way) is not none and @momentum + @drop_to(way) >= 1
}

pub spec fn Position.is_banked(self, way: Direction) -> Bool {
  @plot.neighbor(way) is some(next) and @works.get(next) == :bank
}

spec fn Position.has_chute(self, way: Direction) -> Bool { @works.get(@plot) == :chute(way) }

// A chute comes first, then slope and momentum, and then the order for ties.
pub spec fn Position.prefers(self, way: Direction, other: Direction) -> Bool {
  if @has_chute(way) or @has_chute(other) { return @has_chute(way) }
  if @lean(way) != @lean(other) { return @lean(way) > @lean(other) }
  tie_rank(way) <= tie_rank(other)
}

spec fn Position.lean(self, way: Direction) -> Int {
  if way == @heading { return @drop_to(way) + @momentum / 2 }
  is_back = way.columns == -@heading.columns and way.rows == -@heading.rows
  if is_back { @drop_to(way) - @momentum / 2 } else { @drop_to(way) }
}

spec fn Position.drop_to(self, way: Direction) -> Int {
  height(@plot) - height(@plot.neighbor(way) else @plot)
}

spec fn tie_rank(way: Direction) -> Int {
  match way {
    :south => 1
    :west => 2
    :east => 3
    :north => 4
  }
}

// ## What players can count on

pub proof fn there_is_only_one_way(
  at: Position,
  one: (Direction, Plot?),
  other: (Direction, Plot?),
) {
  require at.turns(one.0, one.1), at.turns(other.0, other.1)
  claim one == other
}

// The rules leave no choice, and it doesn't matter in which order the works were built.
pub proof fn there_is_only_one_route(
  works: Works,
  same: Works,
  entry_column: Column,
  one: [Tip],
  other: [Tip],
) {
  require SpecMap.of(works) == SpecMap.of(same),
    is_route(one, works, entry_column),
    is_route(other, same, entry_column)
  claim one.size == other.size and start_alike(one, other, one.size)

  routes_agree_up_to(works, same, entry_column, one, other, min(one.size, other.size) - 1)
}

pub spec fn start_alike(one: [Tip], other: [Tip], count: Int) -> Bool {
  count <= min(one.size, other.size) and every i in 0..count {
    one[i].onto == other[i].onto and one[i].heading == other[i].heading
  }
}

// Labor on a chute isn't wasted, unless the die can't climb that way or a bank blocks it.
pub proof fn a_chute_sends_the_die_its_way(at: Position, taken: Direction, struck_bank: Plot?) {
  require at.turns(taken, struck_bank)
  claim if at.works.get(at.plot) is some(:chute(way)) and at.is_open(way) { taken == way }
}

// The die lands on a bank only if it has nowhere else to go.
pub proof fn a_bank_keeps_the_die_off(at: Position, taken: Direction, struck_bank: Plot?) {
  require at.turns(taken, struck_bank)
  claim if at.is_banked(taken) { at.is_hemmed_in() }
}
