// The saved game. Each change edits a draft, which is discarded if the change fails, so a method
// doesn't have to undo its earlier edits.
part state/changes, state/descents, state/events, state/foresight, state/orders, state/seasons

import server/saved_state
import server/store
import ./grid { Plot }
import ./harvest { Descent }
import ./mountain { Mountain }
import ./order { Cost, labor_to_build, leveling_labor, Order }
import ./plan { are_allowed, empty_plan, plan_for }
import ./refusal { Refusal }
import ./season { Outcome, Score, Season }
import ./village { has_finished, has_gained, has_paid, has_same_record, Name, Village }

const max_villages = 10_000

pub type State {
  pub readonly villages: store.Table<Name, Village> = store.Table(max_rows: max_villages),
  pub readonly mountain: Mountain = Mountain.new(),
  pub readonly next_descent_at: Moment? = none,  // This is none until the server first starts.
  pub readonly season: Season = Season {},
  pub readonly outcomes: List<Outcome> = [],  // The latest that had a winner, newest first.
  events: store.Table<Int, Event> = store.Table(),
  pub readonly event_count: Size = 0,
}

pub State is store.Tables

pub State is saved_state.Stored {
  // These are proved of every change that the server saves, including any that's added later.
  fn rules(before: State, after: State, edit tx: saved_state.Tx) {
    // Between descents the die waits, nobody gains, and the ground changes only by paid orders. A
    // descent never comes before it's due.
    proved require if after.mountain.descents == before.mountain.descents {
      die_has_waited(before, after)
        and nobody_has_gained(before, after)
        and is_as_announced(before, after)
    } else {
      before.next_descent_at is some(due) and due <= tx.now
    }

    // A season ends exactly once, with the descent that was announced as its last.
    proved require ends_season_on_time(before, after)

    // Within a season, players keep their fields, results stand, and a descent goes as forecast.
    // At its end, whoever harvested most wins, and all villages start again equal.
    proved require if after.season.number == before.season.number {
      keeps_players_fields(before, after)
        and after.outcomes == before.outcomes
        and (after.mountain.descents == before.mountain.descents or has_descended(before, after))
    } else {
      has_ended_season(before, after) and if before.is_valid() { after.is_equal_start() }
    }

    // No village is removed, or has its password changed.
    proved require keeps_passwords(before, after)

    // Each descent restores everyone's labor, and no village is deserted early. A new game is
    // valid, so this keeps every later one valid too.
    proved require if before.is_valid() { after.is_valid() and hastens_no_desertion(before, after) }
  }
}

pub const database = saved_state.Database<State>.new()

pub fn State.new() -> State { State {} }

// ## Villages

pub fn State.found(edit self, name: Name, password_hash: Str) {
  // Any free name is accepted while there's room, and nothing changes for anyone else.
  claim succeeds == (not (old @villages).has(name) and (old @villages).size() < 10_000)
  claim if succeeds {
    @villages.get(name) is some(village)
      and village.is_new(@mountain.descents)
      and village.login_hash() == password_hash
  }

  claim every other: Name {
    if other != name { @villages.get(other) == (old @villages).get(other) }
  }

  claim identical(@mountain, old @mountain) and @next_descent_at == old @next_descent_at

  if @villages.has(name) { fail Refusal.name_taken }
  if @villages.size() >= max_villages { fail Refusal.too_many_villages }
  @villages.insert(name, Village(password_hash, @mountain.descents))
  @announce(:founded(name))
}

pub fn State.village(self, name: Name) -> Village {
  @villages.get(name) else panic("a village is never removed")
}

pub fn State.is_deserted(self, name: Name) -> Bool {
  @village(name).is_deserted(@mountain.descents)
}
