// Where the die goes. This module knows nothing of faces, fields or villages, and uses no port, so
// only slope, momentum and barriers can steer it.
part proofs/route

import ./grid { Column, Direction, opposite, Plot, valley_row }
import ./ground { height, Works }
import ./steering { is_steered, left_standing, momentum_on, Position, position }

pub const max_momentum = 5
pub const first_momentum = 2

// This outweighs any natural slope, together with any momentum.
const chute_slope = 100

type Momentum = Int where 0 <= it <= max_momentum

// The die as it lands on a plot.
data Motion { plot: Plot, heading: Direction, momentum: Momentum }

// One tip of the die. It crushes the work on the plot that it lands on, if there is one, and may
// then strike a bank beside that plot.
pub data Tip { heading: Direction, onto: Plot, has_crushed_work: Bool, struck_bank: Plot? }

// Every tip uses some of this up, which is why no ring of chutes can keep the die going.
spec fn Motion.energy(self) -> Int { height(@plot) + @momentum }

// Returns none at the edge of the map, or if the die lacks the momentum.
fn Motion.tipped(self, heading: Direction) -> Motion? {
  claim if result is some(next) { follows(self, next) }
  claim if heading is :south and @plot.row < valley_row { result is not none }

  // A tip to the south drops at least as much as it costs, so it needs no momentum.
  proof ground.south_is_downhill(@plot)
  plot = try @plot.neighbor(heading)
  momentum = @momentum + height(@plot) - height(plot) - 1
  if momentum < 0 { return none }
  Motion { plot, heading, momentum: min(momentum, max_momentum) }
}

spec fn follows(motion: Motion, next: Motion) -> Bool {
  motion.plot.neighbor(next.heading) == next.plot
    and next.energy() < motion.energy()
    and next.momentum == steering.momentum_after(motion.momentum, motion.plot, next.plot)
}

// How strongly the die is drawn toward its next plot.
fn pull(works: Works, motion: Motion, next: Motion) -> Int {
  var total = height(motion.plot) - height(next.plot)
  if works.get(motion.plot) == :chute(next.heading) { total += chute_slope }
  if next.heading == motion.heading { total += motion.momentum / 2 }
  if next.heading == opposite(motion.heading) { total -= motion.momentum / 2 }
  total
}

// Returns the tips that the die can make, in the order that settles ties.
fn Motion.ways(self) -> List<Motion> {
  claim are_ways_from(self, result)
  claim every heading: Direction {
    (@tipped(heading) is not none) == has_heading(result, heading)
  }

  Direction.all.filter_map(heading => @tipped(heading))
}

// Returns the first of the ways that pull the die hardest.
fn strongest(works: Works, motion: Motion, ways: [Motion]) -> Motion? {
  proved require are_ways_from(motion, ways)
  claim (result is none) == ways.is_empty()
  claim if result is some(best) { ways.has(best) }
  claim if result is some(best) {
    every way in ways { motion.among(works).prefers(best.heading, way.heading) }
  }

  ways.max_by(way => pull(works, motion, way))
}

// Returns the die's next landing, and the bank that it strikes first, if one is in its way. If
// banks block every way, it goes through the one that it struck.
fn steer(works: Works, motion: Motion) -> (Motion, Plot?) {
  require motion.plot.row < valley_row
  claim never panics
  claim follows(motion, result.0)
  claim if result.1 is some(plot) { works.get(plot) == :bank }
  claim motion.among(works).turns(result.0.heading, result.1)

  spec at = motion.among(works)
  proof tips_where_it_can(works, motion)
  prove motion.tipped(:south) is not none
  ways = motion.ways()
  wanted = strongest(works, motion, ways) else panic("south is always downhill")
  prove at.wants(wanted.heading)
  if works.get(wanted.plot) != :bank { return (wanted, none) }

  open_ways = ways.filter(way => works.get(way.plot) != :bank)
  prove every heading: Direction { at.is_open(heading) == has_heading(open_ways, heading) }
  aside = strongest(works, motion, open_ways)
  prove if aside is some(way) { at.is_best_open(way.heading) } else { at.is_hemmed_in() }
  (aside else wanted, wanted.plot)
}

// The first tip is south from the ridge, onto the top plot of the entry column.
pub spec fn enters_at(tips: [Tip], entry_column: Column) -> Bool {
  tips.first() is some(tip)
    and tip.heading is :south
    and tip.onto == Plot { column: entry_column, row: 0 }
}

// The die stops as soon as it's in the valley, and strikes nothing more.
pub spec fn rests_in_valley(tips: [Tip]) -> Bool {
  tips.last() is some(last)
    and last.onto.row == valley_row
    and last.struck_bank is none
    and every i in 0..tips.size - 1 { tips[i].onto.row < valley_row }
}

pub spec fn is_unbroken(tips: [Tip]) -> Bool {
  every i in 1..tips.size { tips[i - 1].onto.neighbor(tips[i].heading) == tips[i].onto }
}

spec fn meets(tips: [Tip], plot: Plot) -> Bool {
  any tip in tips { tip.onto == plot or tip.struck_bank == plot }
}

// The works that the die meets are gone, and the others are as they were.
pub spec fn crushes_what_it_meets(tips: [Tip], before: Works, after: Works) -> Bool {
  every plot: Plot {
    after.get(plot) == if meets(tips, plot) { none } else { before.get(plot) }
  }
}

// Sends the die from the ridge to the valley, and removes the works that it crushes.
pub fn tumble(edit works: Works, entry_column: Column) -> List<Tip> uses nothing {
  // Whatever is built, the die reaches the valley, one plot at a time.
  claim terminates
  claim never panics
  claim rests_in_valley(result)
  claim enters_at(result, entry_column)
  claim is_unbroken(result)

  claim is_steered(result, old works)
  claim crushes_what_it_meets(result, old works, works)

  var tips = List<Tip>()
  var motion = Motion {
    plot: Plot { column: entry_column, row: 0 },
    heading: :south,
    momentum: first_momentum,
  }

  while motion.plot.row < valley_row {
    decreases motion.energy()
    invariant if tips.is_empty() {
      motion.heading is :south and motion.plot == Plot { column: entry_column, row: 0 }
    } else {
      enters_at(tips, entry_column)
    }

    invariant if tips.last() is some(last) { last.onto.neighbor(motion.heading) == motion.plot }
    invariant crushes_what_it_meets(tips, old works, works)
    invariant SpecMap.of(works) == left_standing(old works, tips)
    invariant motion.momentum == momentum_on(motion.plot, tips)
    invariant is_steered(tips, old works)
    invariant if tips.last() is some(last) {
      position(old works, tips[..tips.size - 1], last).turns(motion.heading, last.struck_bank)
    }

    (next, struck_bank) = steer(works, motion)

    // This step keeps the proof of the last invariant quick.
    proof steering.equal_positions_turn_alike(
      motion.among(works),
      Position { ..motion.among(works), works: left_standing(old works, tips) },
      next.heading,
      struck_bank,
    )
    tips.push(crush(edit works, motion, struck_bank))
    motion = next
  }

  tips.push(crush(edit works, motion, none))
  tips
}

fn crush(edit works: Works, motion: Motion, struck_bank: Plot?) -> Tip {
  has_crushed_work = works.swap_remove(motion.plot) is not none
  if struck_bank is some(plot) { _ = works.swap_remove(plot) }
  Tip { heading: motion.heading, onto: motion.plot, has_crushed_work, struck_bank }
}
