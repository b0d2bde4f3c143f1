// What one saved change may do to the game. Only claims use this.
part of state

// ## Between descents

spec fn die_has_waited(before: State, after: State) -> Bool {
  after.mountain.die == before.mountain.die
    and after.mountain.entry_column() == before.mountain.entry_column()
}

// Grain, score, wins and labor come only from a descent, apart from a new village's first labor.
spec fn nobody_has_gained(before: State, after: State) -> Bool {
  descents = before.mountain.descents
  every name: Name {
    match (before.villages.get(name), after.villages.get(name)) {
      (some(was), some(now)) => now.grain <= was.grain
        and has_same_record(was, now)
        and now.labor(descents) <= was.labor(descents)
      (some(_), none) => false
      (none, some(now)) => now.is_new(descents)
      (none, none) => true
    }
  }
}

// Between descents, a change is just the one founding or the one village's orders that it
// announces. If it announces nothing, it can only set the first season's length and the time of the
// first descent, or bring the next forward.
spec fn is_as_announced(before: State, after: State) -> Bool {
  if after.event_count == before.event_count {
    return identical(after.mountain, before.mountain)
      and keeps_villages_but(none, before, after)
      and if before.next_descent_at is some(due) {
        after.next_descent_at is some(next) and next <= due
      }
  }

  after.event_count == before.event_count + 1
    and after.next_descent_at == before.next_descent_at
    and match after.events.get(before.event_count) {
      some(:founded(name)) => is_founding(before, after, name)
      some(:worked(name, orders)) => are_orders(before, after, name, orders)
      some(:descended(_)) | some(:ended_season(_, _)) | none => false
    }
}

spec fn is_founding(before: State, after: State, name: Name) -> Bool {
  not before.villages.has(name)
    and keeps_villages_but(name, before, after)
    and identical(after.mountain, before.mountain)
}

spec fn are_orders(before: State, after: State, name: Name, orders: [Order]) -> Bool {
  planned = plan_for(before.mountain, name, orders)
  descents = before.mountain.descents
  are_allowed(before, name, orders)
    and SpecMap.of(after.mountain.works) == planned.works
    and SpecMap.of(after.mountain.fields) == planned.fields
    and keeps_villages_but(name, before, after)
    and before.villages.get(name) is some(was)
    and after.villages.get(name) is some(now)
    and now.grain == was.grain - planned.grain
    and now.labor(descents) == was.labor(descents) - planned.labor
}

spec fn keeps_villages_but(changed: Name?, before: State, after: State) -> Bool {
  every name: Name {
    if changed != name { after.villages.get(name) == before.villages.get(name) }
  }
}

// Every other village that's still playing keeps its fields, with whatever stands on them.
spec fn spares_rivals(before: State, after: State, name: Name) -> Bool {
  every plot: Plot {
    if before.mountain.fields.get(plot) is some(owner)
        and owner != name
        and before.is_playing(owner) {
      after.mountain.fields.get(plot) == owner
        and after.mountain.works.get(plot) == before.mountain.works.get(plot)
    }
  }
}

spec fn grants_only_to(before: State, after: State, name: Name) -> Bool {
  every plot: Plot {
    owner = after.mountain.fields.get(plot)
    owner == name or owner == before.mountain.fields.get(plot)
  }
}

// ## Descents

// The die has come down once, just as the lookout forecast, and each village has got just what its
// fields yielded.
spec fn has_descended(before: State, after: State) -> Bool {
  forecast = before.mountain.forecast()
  mountain.is_descent(before.mountain, forecast, after.mountain) and every name: Name {
    if before.villages.get(name) is some(village) {
      has_gained(village, after.villages.get(name), harvest.yield_for(name, forecast.landings))
    } else {
      not after.villages.has(name)
    }
  }
}

// The next descent is a whole interval after one that's due, and is never put off.
pub spec fn State.next_descent_as_of(self, now: Moment, interval: Duration) -> Moment {
  if @next_descent_at is some(due) and now < due {
    min(due, now + interval)
  } else {
    now + interval
  }
}

// ## Seasons

// A season ends only with a descent. Once its last is set, that never moves, and does end it.
spec fn ends_season_on_time(before: State, after: State) -> Bool {
  has_rolled = after.mountain.descents != before.mountain.descents
  has_ended = after.season.number != before.season.number
  last = before.season.last_descent else return has_rolled or not has_ended
  if has_rolled and after.mountain.descents == last {
    has_ended
  } else {
    after.season == before.season
  }
}

// A season that begins has that many descents, and one that's under way keeps its own.
pub spec fn counts_off_seasons(before: State, after: State, length: Int) -> Bool {
  last = before.last_descent_given(length)
  next = after.season.last_descent else return false
  if before.mountain.descents < after.mountain.descents == last {
    after.season.number == before.season.number + 1 and next == last + length
  } else {
    after.season.number == before.season.number and next == last
  }
}

spec fn State.last_descent_given(self, length: Int) -> Int {
  if @season.last_descent is some(last) { last } else { @mountain.descents + length }
}

// The die has rolled and paid as in any descent. Then the winners were announced and recorded, and
// the next season began on clear land.
spec fn has_ended_season(before: State, after: State) -> Bool {
  some(:ended_season(descent, outcome)) = after.events.get(before.event_count) else return false
  forecast = before.mountain.forecast()
  descent == forecast
    and mountain.rolls_and_pays(before.mountain, forecast, after.mountain)
    and is_settled(before, forecast.landings, outcome, after)
}

// `unpaid` is the landings that count toward the season, but that `before` hasn't paid yet.
spec fn is_settled(
  before: State,
  unpaid: [harvest.Landing],
  outcome: Outcome,
  after: State,
) -> Bool {
  is_listed = if outcome.winners.is_empty() {
    outcome.harvest <= 0 and after.outcomes == before.outcomes
  } else {
    after.outcomes == ([outcome] + before.outcomes).first_items(10)
  }

  is_listed
    and outcome.season == before.season.number
    and after.season.number == before.season.number + 1
    and after.mountain.fields.is_empty()
    and after.mountain.works.is_empty()
    and every name: Name {
      has_won = outcome.winners.has(name)
      if before.villages.get(name) is some(was) {
        total = was.season_harvest() + harvest.yield_for(name, unpaid)
        total <= outcome.harvest
          and has_won == (total == outcome.harvest and total > 0)
          and has_finished(was, after.villages.get(name), outcome.season, total, has_won)
      } else {
        not has_won and not after.villages.has(name)
      }
    }
}

// Each village is listed with what it has harvested this season, and nothing else is.
spec fn are_scores_of(state: State, scores: [Score]) -> Bool {
  are_right = every score in scores {
    state.villages.get(score.name)?.season_harvest() == score.harvest
  }

  are_right and every name: Name {
    if state.villages.has(name) {
      any score in scores { score.name == name }
    }
  }
}

// If there's a village of that name, it has finished the season as the outcome says.
spec fn is_placed(before: State, after: State, name: Name, outcome: Outcome) -> Bool {
  was = before.villages.get(name) else return not after.villages.has(name)
  has_won = outcome.winners.has(name)
  has_finished(was, after.villages.get(name), outcome.season, was.season_harvest(), has_won)
}

// Nothing gives one village a better start than another.
spec fn State.is_equal_start(self) -> Bool {
  @mountain.works.is_empty() and every name: Name {
    if @villages.get(name) is some(village) {
      village.grain == 0
        and village.labor(@mountain.descents) == 8
        and village.season_harvest() == 0
        and @mountain.field_count(name) == 0
    }
  }
}

// ## What a village can count on

pub spec fn State.is_playing(self, name: Name) -> Bool {
  @villages.get(name) is some(village) and not village.is_deserted(@mountain.descents)
}

spec fn keeps_players_fields(before: State, after: State) -> Bool {
  every plot: Plot {
    if before.mountain.fields.get(plot) is some(owner) and before.is_playing(owner) {
      after.mountain.fields.get(plot) == owner
    }
  }
}

// No change brings forward the day when a village's fields can be taken.
spec fn hastens_no_desertion(before: State, after: State) -> Bool {
  every name: Name {
    every descents: Size {
      if before.villages.get(name) is some(was) and not was.is_deserted(descents) {
        after.villages.get(name) is some(now) and not now.is_deserted(descents)
      }
    }
  }
}

spec fn keeps_passwords(before: State, after: State) -> Bool {
  every name: Name {
    if before.villages.get(name) is some(was) {
      after.villages.get(name) is some(now) and now.login_hash() == was.login_hash()
    }
  }
}

// Each field has a village to pay. Each village will have 8 labor after any later descent, and will
// be deserted within 1,000 of them unless it gives an order. The season's last descent is yet to
// come.
spec fn State.is_valid(self) -> Bool {
  has_owners = every plot: Plot {
    if @mountain.fields.get(plot) is some(owner) { @villages.has(owner) }
  }

  has_time_left = if @season.last_descent is some(last) { last > @mountain.descents }
  has_owners and has_time_left and every name: Name {
    every later: Size {
      if @villages.get(name) is some(village) and later > @mountain.descents {
        village.labor(later) == 8
          and if later >= @mountain.descents + 1_000 { village.is_deserted(later) }
      }
    }
  }
}

pub proof fn a_new_game_is_valid() { claim State.new().is_valid() }
