// Lets the die go when its time comes.
import tasks
import server/rules
import ./state { database, State }

// Looking often, and not sleeping until the descent, copes with a clock that's set or a machine
// that's suspended.
const glance = 250ms
const retry_delay = 5s

pub fn run(interval: Duration) {
  claim before State.keep_time(_, _, given) { given == interval }

  loop {
    var pause = glance
    if database.state().needs_timekeeper(Clock.now(), interval) {
      database.change(rules.no_caller(), (state, tx) => state.keep_time(tx.now, interval)) catch e {
        Log.line("can't save the descent yet: {e}")
        pause = retry_delay
      }
    }

    if tasks.sleep(pause) is not :woke { return }
  }
}
