// The saved game. Each change edits a draft, which is discarded if the change fails, so a method
// doesn't have to undo its earlier edits.
part state/changes, state/foresight

import server/saved_state
import server/store
import ./grid { Plot }
import ./harvest { Descent }
import ./mountain { Mountain }
import ./order { Cost, labor_to_build, leveling_labor, Order }
import ./plan { are_allowed, empty_plan, plan_for }
import ./refusal { Refusal }
import ./season { Outcome, Score, Season }
import ./village { has_finished, has_gained, has_paid, has_same_record, Name, Village }

const max_villages = 10_000
const events_kept = 100  // A client that falls further behind than this misses the oldest.
const outcomes_kept = 10

// A season's last descent and its outcome are one event, since more news cuts a telling short.
pub type Event =
  | founded(Name)
  | worked(Name, List<Order>)
  | descended(Descent)
  | ended_season(Descent, Outcome)

pub type State {
  pub readonly villages: store.Table<Name, Village> = store.Table(max_rows: max_villages),
  pub readonly mountain: Mountain = Mountain.new(),
  pub readonly next_descent_at: Moment? = none,  // This is none until the server first starts.
  pub readonly season: Season = Season {},
  pub readonly outcomes: List<Outcome> = [],  // The latest that had a winner, newest first.
  events: store.Table<Int, Event> = store.Table(),
  pub readonly event_count: Size = 0,
}

pub State is store.Tables

pub State is saved_state.Stored {
  // These are proved of every change that the server saves, including any that's added later.
  fn rules(before: State, after: State, edit tx: saved_state.Tx) {
    proved require if after.mountain.descents == before.mountain.descents {
      die_has_waited(before, after) and nobody_has_gained(before, after)
    } else {
      before.next_descent_at is some(due) and due <= tx.now
    }

    proved require ends_season_on_time(before, after)
    proved require if after.season.number == before.season.number {
      keeps_players_fields(before, after)
        and after.outcomes == before.outcomes
        and (after.mountain.descents == before.mountain.descents or has_descended(before, after))
    } else {
      has_ended_season(before, after) and if before.is_valid() { after.is_equal_start() }
    }

    proved require if after.mountain.descents == before.mountain.descents {
      is_as_announced(before, after)
    }

    proved require keeps_passwords(before, after)
    proved require if before.is_valid() { after.is_valid() and hastens_no_desertion(before, after) }
  }
}

pub const database = saved_state.Database<State>.new()

pub fn State.new() -> State { State {} }

// ## Villages

pub fn State.found(edit self, name: Name, password_hash: Str) {
  // Any free name is accepted while there's room, and nothing changes for anyone else.
  claim succeeds == (not (old @villages).has(name) and (old @villages).size() < 10_000)
  claim if succeeds {
    @villages.get(name) is some(village)
      and village.is_new(@mountain.descents)
      and village.login_hash() == password_hash
  }

  claim every other: Name {
    if other != name { @villages.get(other) == (old @villages).get(other) }
  }

  claim identical(@mountain, old @mountain) and @next_descent_at == old @next_descent_at

  if @villages.has(name) { fail Refusal.name_taken }
  if @villages.size() >= max_villages { fail Refusal.too_many_villages }
  @villages.insert(name, Village(password_hash, @mountain.descents))
  @announce(:founded(name))
}

pub fn State.village(self, name: Name) -> Village {
  @villages.get(name) else panic("a village is never removed")
}

pub fn State.is_deserted(self, name: Name) -> Bool {
  @village(name).is_deserted(@mountain.descents)
}

// ## Orders

// Carries out a village's orders in turn, and returns what it paid for them.
pub fn State.give_orders(edit self, name: Name, orders: [Order]) -> Cost {
  spec whole_plan = plan_for(old @mountain, name, orders)

  // They're accepted just if they're allowed and the village can pay. Each is then carried out at
  // its listed price, and no other plot changes.
  claim succeeds == (are_allowed(old self, name, orders) and whole_plan.is_affordable(old self))
  claim if succeeds { whole_plan.was_carried_out(@mountain, result) }

  // It never pays for a bank on the first plot that the die will land on.
  claim if succeeds and (old @mountain).forecast().landings.first() is some(entry) {
    not orders.has(:build(entry.tip.onto, :bank))
  }

  // Nor does it pay for a chute where the die has stopped, or for one that leads to no plot.
  claim if succeeds {
    every order in orders {
      if order is :build(plot, :chute(way)) {
        plot.neighbor(:south) is not none and plot.neighbor(way) is not none
      }
    }
  }

  // The village pays just what it's told, and nobody else pays.
  claim if succeeds {
    @villages.has(name)
      and has_paid((old self).village(name), @village(name), result, @mountain.descents)
  }

  claim every other: Name {
    if other != name { @villages.get(other) == (old @villages).get(other) }
  }

  claim spares_rivals(old self, self, name)
  claim grants_only_to(old self, self, name)
  claim @next_descent_at == old @next_descent_at
  claim if succeeds {
    @event_count == old @event_count + 1
      and @events.get(old @event_count) is some(:worked(by, given))
      and by == name
      and given == orders
  }

  var cost = Cost {}
  for done, order in orders {
    invariant are_allowed(old self, name, orders[..done])
    invariant plan_for(old @mountain, name, orders[..done]).was_carried_out(@mountain, cost)
    invariant @mountain.descents == old @mountain.descents
    invariant spares_rivals(old self, self, name)
    invariant grants_only_to(old self, self, name)

    cost = cost.plus(@carry_out(name, order))
  }

  var village = @village(name)
  village.pay(cost, @mountain.descents)
  @villages.put(name, village)
  @announce(:worked(name, orders))
  cost
}

fn State.carry_out(edit self, name: Name, order: Order) -> Cost {
  spec start = empty_plan(old @mountain, name)

  claim succeeds == start.allows(order, old self)
  claim if succeeds { start.followed_by(order).was_carried_out(@mountain, result) }

  match order {
    :claim(plot) => {
      if @mountain.fields.get(plot) is some(owner) and (owner == name or not @is_deserted(owner)) {
        fail Refusal.held(plot, owner)
      }

      grain = @mountain.field_price(name, plot)
      @mountain.grant_field(name, plot)
      Cost { grain }
    }
    :build(plot, work) => {
      @mountain.build(name, plot, work)
      Cost { labor: labor_to_build(work) }
    }
    :level(plot) => {
      @mountain.level(name, plot)
      Cost { labor: leveling_labor }
    }
  }
}

// ## Descents

pub fn State.needs_timekeeper(self, now: Moment, interval: Duration) -> Bool {
  @season.last_descent is none or @needs_new_time(now, interval)
}

// A descent that's more than an interval away means that the clock or the interval was changed.
fn State.needs_new_time(self, now: Moment, interval: Duration) -> Bool {
  due = @next_descent_at else return true
  now >= due or due - now > interval
}

// Descents that were missed while the server was down aren't made up. `length` is for a season that
// begins now.
pub fn State.keep_time(edit self, now: Moment, interval: Duration, length: season.Length) {
  spec is_due = old @next_descent_at is some(time) and now >= time
  spec last = (old self).last_descent_given(length)
  spec is_last = is_due and old @mountain.descents + 1 == last

  // The die rolls just when it's due, and the descent that's announced is the one that was
  // forecast.
  claim if is_last {
    has_ended_season(old self, self) and @event_count == old @event_count + 1
  } else if is_due {
    has_descended(old self, self)
      and @event_count == old @event_count + 1
      and @events.get(old @event_count) == :descended((old @mountain).forecast())
  } else {
    identical(self, State { ..old self, next_descent_at: @next_descent_at, season: @season })
  }

  claim if is_due and old @season.last_descent is not none {
    identical(@mountain, (old @mountain).after_descent(old @season.last_descent))
  }

  claim @next_descent_at == (old self).next_descent_as_of(now, interval)
  claim counts_off_seasons(old self, self, length)

  if @season.last_descent is none { @season.last_descent = @mountain.descents + length }
  if not @needs_new_time(now, interval) { return }
  if @next_descent_at is some(due) and now >= due {
    descent = @descend()
    if @season.last_descent == descent.number {
      @announce(:ended_season(descent, @end_season(length)))
    } else {
      @announce(:descended(descent))
    }
  }

  @next_descent_at = now + interval
}

fn State.descend(edit self) -> Descent {
  // What the lookout forecast is what happens.
  claim result == (old @mountain).forecast()
  claim has_descended(old self, self)

  descent = @mountain.descend()
  for at, landing in descent.landings {
    invariant every name: Name {
      if (old @villages).get(name) is some(before) {
        has_gained(before, @villages.get(name), harvest.yield_for(name, descent.landings[..at]))
      } else {
        not @villages.has(name)
      }
    }

    owner = landing.paid_to else continue
    var village = @village(owner)
    village.gather(landing.die.bottom)
    @villages.put(owner, village)
  }

  descent
}

// Returns the mountain as it will stand after that many more descents, if nobody gives an order.
pub fn State.foresee_mountain(self, count: Size) -> Mountain {
  claim fails == (@season.last_descent is none and not @mountain.is_clear())
  claim if succeeds { identical(result, @foreseen(count)) }

  if @season.last_descent is none and not @mountain.is_clear() { fail Refusal.season_not_set }

  // Once the land is clear it stays so, and it doesn't matter when later seasons end.
  var imagined = copy @mountain
  for done in 0..count {
    invariant identical(imagined, @foreseen(done))

    imagined = imagined.after_descent(@season.last_descent)
  }

  imagined
}

// ## Seasons

// Returns every village's score for this season, in order of name.
pub fn State.scores(self) -> List<Score> {
  claim every score in result { @villages.get(score.name)?.season_harvest() == score.harvest }
  claim every name: Name {
    if @villages.has(name) {
      any score in result { score.name == name }
    }
  }

  @villages.all().map(row => Score { name: row.key(), harvest: row.value().season_harvest() })
}

fn State.end_season(edit self, next_length: season.Length) -> Outcome {
  claim is_settled(old self, [], result, self)

  scores = @scores()
  outcome = @season.outcome(scores)
  if not outcome.winners.is_empty() {
    @outcomes.insert(0, outcome)
    @outcomes.truncate(outcomes_kept)
  }

  harvests = scores.map(score => score.harvest).sorted()
  entrants = @villages.all().to_map()
  for name, was in entrants {
    invariant every other: Name {
      if (old @villages).get(other) is some(before) and not _rest.has(other) {
        has_finished(
          before,
          @villages.get(other),
          @season.number,
          before.season_harvest(),
          outcome.winners.has(other),
        )
      } else {
        @villages.get(other) == (old @villages).get(other)
      }
    }

    harvest = was.season_harvest()
    place = season.place(harvest, harvests)
    prove scores.has(Score { name, harvest })
    prove harvest <= outcome.harvest
    prove every other in harvests { other <= outcome.harvest }
    prove if outcome.harvest > 0 { harvests.has(outcome.harvest) }
    prove outcome.winners.has(name) == (harvest > 0 and place == 1)

    var village = was
    village.end_season(@season.number, place)

    // Most villages of a large game have harvested nothing, and needn't be saved again.
    if village != was { @villages.put(name, village) }
  }

  @mountain.clear()
  @season = Season { number: @season.number + 1, last_descent: @mountain.descents + next_length }
  outcome
}

// ## Events

fn State.announce(edit self, take event: Event) {
  @events.remove(@event_count - events_kept)
  @events.insert(@event_count, event)
  @event_count += 1
}

// Events are numbered from 0. Returns none for one that's no longer kept.
pub fn State.event(self, number: Size) -> Event? { @events.get(number) }

// Returns the descent that followed the first `seen` events, or the forecast if it's yet to come.
pub fn State.next_descent_to_tell(self, seen: Size) -> Descent {
  for row in @events.all().from(seen) {
    if row.value() is :descended(descent) | :ended_season(descent, _) { return descent }
  }

  @mountain.forecast()
}
