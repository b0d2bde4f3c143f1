// When the die rolls, and what it pays.
part of state

pub fn State.needs_timekeeper(self, now: Moment, interval: Duration) -> Bool {
  @season.last_descent is none or @needs_new_time(now, interval)
}

// A descent that's more than an interval away means that the clock or the interval was changed.
fn State.needs_new_time(self, now: Moment, interval: Duration) -> Bool {
  due = @next_descent_at else return true
  now >= due or due - now > interval
}

// Descents that were missed while the server was down aren't made up. `length` is for a season that
// begins now.
pub fn State.keep_time(edit self, now: Moment, interval: Duration, length: season.Length) {
  spec is_due = old @next_descent_at is some(time) and now >= time
  spec last = (old self).last_descent_given(length)
  spec is_last = is_due and old @mountain.descents + 1 == last

  // The die rolls just when it's due, and the descent that's announced is the one that was
  // forecast.
  claim if is_last {
    has_ended_season(old self, self) and @event_count == old @event_count + 1
  } else if is_due {
    has_descended(old self, self)
      and @event_count == old @event_count + 1
      and @events.get(old @event_count) == :descended((old @mountain).forecast())
  } else {
    identical(self, State { ..old self, next_descent_at: @next_descent_at, season: @season })
  }

  claim if is_due and old @season.last_descent is not none {
    identical(@mountain, (old @mountain).after_descent(old @season.last_descent))
  }

  claim @next_descent_at == (old self).next_descent_as_of(now, interval)
  claim counts_off_seasons(old self, self, length)

  if @season.last_descent is none { @season.last_descent = @mountain.descents + length }
  if not @needs_new_time(now, interval) { return }
  if @next_descent_at is some(due) and now >= due {
    descent = @descend()
    if @season.last_descent == descent.number {
      @announce(:ended_season(descent, @end_season(length)))
    } else {
      @announce(:descended(descent))
    }
  }

  @next_descent_at = now + interval
}

fn State.descend(edit self) -> Descent {
  // What the lookout forecast is what happens.
  claim result == (old @mountain).forecast()
  claim has_descended(old self, self)

  descent = @mountain.descend()
  for at, landing in descent.landings {
    invariant every name: Name {
      if (old @villages).get(name) is some(before) {
        has_gained(before, @villages.get(name), harvest.yield_for(name, descent.landings[..at]))
      } else {
        not @villages.has(name)
      }
    }

    owner = landing.paid_to else continue
    var village = @village(owner)
    village.gather(landing.die.bottom)
    @villages.put(owner, village)
  }

  descent
}
