// Which orders are allowed, what they do and what they cost, as the game's `help` and `rules` tell
// it to players. Only claims use this. The numbers are written out again, so that a slip in the
// code's constants can't change both.
import ./grid { Direction, Plot }
import ./ground { Work }
import ./mountain { Mountain }
import ./order { Cost, Order }
import ./state { State }
import ./village { Name }

// The mountain as a village's orders would leave it, and the bill for them.
pub spec data Plan {
  name: Name,
  entry: Plot,  // This is where the next descent enters.
  fields: SpecMap<Plot, Name>,
  works: SpecMap<Plot, Work>,
  fields_held: Int,
  grain: Int,
  labor: Int,
}

pub spec fn plan_for(mountain: Mountain, name: Name, orders: [Order]) -> Plan {
  claim result.name == name and result.entry == empty_plan(mountain, name).entry

  last = orders.last() else return empty_plan(mountain, name)
  plan_for(mountain, name, orders[..orders.size - 1]).followed_by(last)
}

pub spec fn empty_plan(mountain: Mountain, name: Name) -> Plan {
  Plan {
    name,
    entry: Plot { column: (5 + 5 * mountain.descents) % 13, row: 0 },
    fields: SpecMap.of(mountain.fields),
    works: SpecMap.of(mountain.works),
    fields_held: mountain.field_count(name),
    grain: 0,
    labor: 0,
  }
}

pub spec fn Plan.followed_by(self, order: Order) -> Plan {
  match order {
    :claim(plot) => Plan {
      ..self,
      fields: @fields.with_entry(plot, @name),
      fields_held: @fields_held + 1,
      grain: @grain + if @adjoins(plot) { 5 * @fields_held } else { 10 * @fields_held },
    }
    :build(plot, work) => Plan {
      ..self,
      works: @works.with_entry(plot, work),
      labor: @labor + match work {
        :chute(_) => 2
        :bank => 1
      },
    }
    :level(plot) => Plan { ..self, works: @works.without(plot), labor: @labor + 2 }
  }
}

spec fn Plan.adjoins(self, plot: Plot) -> Bool {
  any side in Direction.all {
    plot.neighbor(side) is some(next) and @fields.get(next) == @name
  }
}

// `state` says which villages are still playing.
pub spec fn Plan.allows(self, order: Order, state: State) -> Bool {
  match order {
    :claim(plot) => plot.row >= 4
      and if @fields.get(plot) is some(owner) { owner != @name and not state.is_playing(owner) }
    :build(plot, work) => @may_work(plot) and not @works.has(plot) and @suits(plot, work)
    :level(plot) => @may_work(plot) and @works.has(plot)
  }
}

spec fn Plan.suits(self, plot: Plot, work: Work) -> Bool {
  match work {
    :chute(way) => plot.row != 15 and plot.neighbor(way) is not none
    :bank => plot != @entry
  }
}

spec fn Plan.may_work(self, plot: Plot) -> Bool {
  not @fields.has(plot) or @fields.get(plot) == @name
}

// Each order is allowed on the mountain that the ones before it leave.
pub spec fn are_allowed(state: State, name: Name, orders: [Order]) -> Bool {
  every i in 0..orders.size {
    plan_for(state.mountain, name, orders[..i]).allows(orders[i], state)
  }
}

pub spec fn Plan.is_affordable(self, state: State) -> Bool {
  state.villages.get(@name) is some(village)
    and @grain <= village.grain
    and @labor <= village.labor(state.mountain.descents)
}

pub spec fn Plan.was_carried_out(self, mountain: Mountain, cost: Cost) -> Bool {
  SpecMap.of(mountain.fields) == @fields
    and SpecMap.of(mountain.works) == @works
    and mountain.field_count(@name) == @fields_held
    and cost.grain == @grain
    and cost.labor == @labor
}
