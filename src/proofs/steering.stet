// The induction behind `there_is_only_one_route`.
part of steering

pub proof fn equal_positions_turn_alike(
  at: Position,
  same: Position,
  taken: Direction,
  struck: Plot?,
) {
  require at == same, at.turns(taken, struck)
  claim same.turns(taken, struck)

  prove every plot: Plot { at.works.get(plot) == same.works.get(plot) }
  prove every way: Direction { at.wants(way) == same.wants(way) }
  prove every way: Direction { at.is_best_open(way) == same.is_best_open(way) }
}

proof fn routes_agree_up_to(
  works: Works,
  same: Works,
  entry_column: Column,
  one: [Tip],
  other: [Tip],
  at: Int,
) {
  require SpecMap.of(works) == SpecMap.of(same),
    is_route(one, works, entry_column),
    is_route(other, same, entry_column)
  require 0 <= at < min(one.size, other.size)
  decreases at
  claim start_alike(one, other, at + 1)
  claim position(works, one[..at], one[at]) == position(same, other[..at], other[at])

  if at > 0 {
    routes_agree_up_to(works, same, entry_column, one, other, at - 1)
    equal_positions_turn_alike(
      position(same, other[..at - 1], other[at - 1]),
      position(works, one[..at - 1], one[at - 1]),
      other[at].heading,
      other[at - 1].struck_bank,
    )
    there_is_only_one_way(
      position(works, one[..at - 1], one[at - 1]),
      (one[at].heading, one[at - 1].struck_bank),
      (other[at].heading, other[at - 1].struck_bank),
    )
  }
}
