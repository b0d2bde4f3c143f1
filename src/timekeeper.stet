// Lets the die go when its time comes.
import tasks
import server/rules
import server/saved_state
import ./season
import ./state { counts_off_seasons, database, State }

// Looking often, and not sleeping until the descent, copes with a clock that's set or a machine
// that's suspended.
const glance = 250ms
const retry_delay = 5s

pub fn run(interval: Duration, length: season.Length) {
  claim before State.keep_time(_, _, given, descents) { given == interval and descents == length }

  loop {
    pause = if catch_up(interval, length) { glance } else { retry_delay }
    if tasks.sleep(pause) is not :woke { return }
  }
}

// Does whatever is due, and returns false if that couldn't be saved.
pub fn catch_up(interval: Duration, length: season.Length) -> Bool {
  claim before State.keep_time(_, _, given, descents) { given == interval and descents == length }

  if database.state().needs_timekeeper(Clock.now(), interval) {
    save_time(interval, length) catch e {
      Log.line("can't save the descent yet: {e}")
      return false
    }
  }

  true
}

fn save_time(interval: Duration, length: season.Length) {
  claim saved_state.Database.change.calls.size <= 1
  claim if succeeds { State.keep_time called }

  database.change(rules.no_caller(), (state, tx) => {
    // State.rules doesn't know the interval or the length, so it can't say these of what's saved.
    claim state.next_descent_at == (old state).next_descent_as_of(tx.now, interval)
    claim counts_off_seasons(old state, state, length)

    state.keep_time(tx.now, interval, length)
  })
}
