// Connects the code that steers the die to the written rules in steering.stet.
part of route

spec fn Motion.among(self, works: Works) -> Position {
  Position { plot: @plot, heading: @heading, momentum: @momentum, works: SpecMap.of(works) }
}

spec fn has_heading(ways: [Motion], heading: Direction) -> Bool {
  any way in ways { way.heading == heading }
}

spec fn are_ways_from(motion: Motion, ways: [Motion]) -> Bool {
  every i, way in ways {
    follows(motion, way) and every j in 0..i { Int(ways[j].heading) < Int(way.heading) }
  }
}

proof fn tips_where_it_can(works: Works, motion: Motion) {
  claim every way: Direction {
    motion.among(works).can_tip(way) == (motion.tipped(way) is not none)
  }
}
