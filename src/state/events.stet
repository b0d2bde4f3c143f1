// The latest events, from which each client gets its news.
part of state

const events_kept = 100  // A client that falls further behind than this misses the oldest.

// A season's last descent and its outcome are one event, since more news cuts a telling short.
pub type Event =
  | founded(Name)
  | worked(Name, List<Order>)
  | descended(Descent)
  | ended_season(Descent, Outcome)

fn State.announce(edit self, take event: Event) {
  @events.remove(@event_count - events_kept)
  @events.insert(@event_count, event)
  @event_count += 1
}

// Events are numbered from 0. Returns none for one that's no longer kept.
pub fn State.event(self, number: Size) -> Event? { @events.get(number) }

// Returns the descent that followed the first `seen` events, or the forecast if it's yet to come.
pub fn State.next_descent_to_tell(self, seen: Size) -> Descent {
  for row in @events.all().from(seen) {
    if row.value() is :descended(descent) | :ended_season(descent, _) { return descent }
  }

  @mountain.forecast()
}
