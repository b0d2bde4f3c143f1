// What one saved change may do to the game. Only claims use this.
part of state

// The die has come down once, just as the lookout forecast, and each village has got just what its
// fields yielded.
spec fn has_descended(before: State, after: State) -> Bool {
  forecast = before.mountain.forecast()
  mountain.is_descent(before.mountain, forecast, after.mountain) and every name: Name {
    if before.villages.get(name) is some(village) {
      has_gained(village, after.villages.get(name), harvest.yield_for(name, forecast.landings))
    } else {
      not after.villages.has(name)
    }
  }
}

spec fn die_has_waited(before: State, after: State) -> Bool {
  after.mountain.die == before.mountain.die and after.mountain.gate() == before.mountain.gate()
}

// Grain, score and labor come only from a descent, apart from a new village's first labor.
spec fn nobody_has_gained(before: State, after: State) -> Bool {
  descents = before.mountain.descents
  every name: Name {
    match (before.villages.get(name), after.villages.get(name)) {
      (some(was), some(now)) => now.grain <= was.grain
        and now.harvested == was.harvested
        and now.labor(descents) <= was.labor(descents)
      (some(_), none) => false
      (none, some(now)) => now.is_new(descents)
      (none, none) => true
    }
  }
}

spec fn keeps_players_fields(before: State, after: State) -> Bool {
  every plot: Plot {
    if before.mountain.fields.get(plot) is some(owner) and before.is_playing(owner) {
      after.mountain.fields.get(plot) == owner
    }
  }
}

// No change brings forward the day when a village's fields can be taken.
spec fn hastens_no_desertion(before: State, after: State) -> Bool {
  every name: Name {
    every descents: Size {
      if before.villages.get(name) is some(was) and not was.is_deserted(descents) {
        after.villages.get(name) is some(now) and not now.is_deserted(descents)
      }
    }
  }
}

spec fn keeps_passwords(before: State, after: State) -> Bool {
  every name: Name {
    if before.villages.get(name) is some(was) {
      after.villages.get(name) is some(now) and now.login_hash() == was.login_hash()
    }
  }
}

// Each field has a village to pay. Each village will have 8 labor after any later descent, and will
// be deserted within 1,000 of them unless it gives an order.
spec fn State.is_valid(self) -> Bool {
  has_owners = every plot: Plot {
    if @mountain.fields.get(plot) is some(owner) { @villages.has(owner) }
  }

  has_owners and every name: Name {
    every later: Size {
      if @villages.get(name) is some(village) and later > @mountain.descents {
        village.labor(later) == 8
          and if later >= @mountain.descents + 1_000 { village.is_deserted(later) }
      }
    }
  }
}

pub proof fn a_new_game_is_valid() { claim State.new().is_valid() }
