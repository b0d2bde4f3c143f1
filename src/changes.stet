// What one saved change may do to the game. Only claims use this.
part of state

// The die has come down once, just as the lookout forecast, and each village has got just what its
// fields yielded.
spec fn has_descended(before: State, after: State) -> Bool {
  forecast = before.mountain.forecast()
  mountain.is_descent(before.mountain, forecast, after.mountain) and every name: Name {
    if before.villages.get(name) is some(village) {
      has_gained(village, after.villages.get(name), harvest.yield_for(name, forecast.landings))
    } else {
      not after.villages.has(name)
    }
  }
}

spec fn die_has_waited(before: State, after: State) -> Bool {
  after.mountain.die == before.mountain.die and after.mountain.gate() == before.mountain.gate()
}

// Between descents, a change is just the one founding or the one village's orders that it
// announces. If it announces nothing, it can only set the time of the first descent, or bring the
// next forward.
spec fn is_as_announced(before: State, after: State) -> Bool {
  if after.event_count == before.event_count {
    return identical(after.mountain, before.mountain)
      and keeps_villages_but(none, before, after)
      and if before.next_descent_at is some(due) {
        after.next_descent_at is some(next) and next <= due
      }
  }

  after.event_count == before.event_count + 1
    and after.next_descent_at == before.next_descent_at
    and match after.events.get(before.event_count) {
      some(:founded(name)) => is_founding(before, after, name)
      some(:worked(name, orders)) => are_orders(before, after, name, orders)
      some(:descended(_)) | some(:ended_season(_, _)) | none => false
    }
}

spec fn is_founding(before: State, after: State, name: Name) -> Bool {
  not before.villages.has(name)
    and keeps_villages_but(name, before, after)
    and identical(after.mountain, before.mountain)
}

spec fn are_orders(before: State, after: State, name: Name, orders: [Order]) -> Bool {
  planned = plan_for(before.mountain, name, orders)
  descents = before.mountain.descents
  are_allowed(before, name, orders)
    and SpecMap.of(after.mountain.works) == planned.works
    and SpecMap.of(after.mountain.fields) == planned.fields
    and keeps_villages_but(name, before, after)
    and before.villages.get(name) is some(was)
    and after.villages.get(name) is some(now)
    and now.grain == was.grain - planned.grain
    and now.labor(descents) == was.labor(descents) - planned.labor
}

spec fn keeps_villages_but(changed: Name?, before: State, after: State) -> Bool {
  every name: Name {
    if changed != name { after.villages.get(name) == before.villages.get(name) }
  }
}

// Grain, score and labor come only from a descent, apart from a new village's first labor.
spec fn nobody_has_gained(before: State, after: State) -> Bool {
  descents = before.mountain.descents
  every name: Name {
    match (before.villages.get(name), after.villages.get(name)) {
      (some(was), some(now)) => now.grain <= was.grain
        and now.harvested == was.harvested
        and now.labor(descents) <= was.labor(descents)
      (some(_), none) => false
      (none, some(now)) => now.is_new(descents)
      (none, none) => true
    }
  }
}

spec fn keeps_players_fields(before: State, after: State) -> Bool {
  every plot: Plot {
    if before.mountain.fields.get(plot) is some(owner) and before.is_playing(owner) {
      after.mountain.fields.get(plot) == owner
    }
  }
}

// No change brings forward the day when a village's fields can be taken.
spec fn hastens_no_desertion(before: State, after: State) -> Bool {
  every name: Name {
    every descents: Size {
      if before.villages.get(name) is some(was) and not was.is_deserted(descents) {
        after.villages.get(name) is some(now) and not now.is_deserted(descents)
      }
    }
  }
}

spec fn keeps_passwords(before: State, after: State) -> Bool {
  every name: Name {
    if before.villages.get(name) is some(was) {
      after.villages.get(name) is some(now) and now.login_hash() == was.login_hash()
    }
  }
}

// Each field has a village to pay. Each village will have 8 labor after any later descent, and will
// be deserted within 1,000 of them unless it gives an order.
spec fn State.is_valid(self) -> Bool {
  has_owners = every plot: Plot {
    if @mountain.fields.get(plot) is some(owner) { @villages.has(owner) }
  }

  has_owners and every name: Name {
    every later: Size {
      if @villages.get(name) is some(village) and later > @mountain.descents {
        village.labor(later) == 8
          and if later >= @mountain.descents + 1_000 { village.is_deserted(later) }
      }
    }
  }
}

pub proof fn a_new_game_is_valid() { claim State.new().is_valid() }
