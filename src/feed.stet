// Sends one client its news in order, and tells each descent at the pace of the die.
import server/listener
import server/saved_state
import ./news
import ./state { database }
import ./village { Name }

const time_per_tip = 400ms

pub type Feed { events_seen: Size }

// A new client hears only of what happens from now on.
pub fn Feed.new() -> Feed { Feed { events_seen: database.state().event_count } }

// Sends the news as far as the next descent, and returns a watch that's due when there's more.
pub fn Feed.send_news(
  edit self,
  edit connection: listener.Connection,
  viewer: Name?,
) -> saved_state.Watch {
  stories = @take_stories(database.state().event_count, viewer)
  more_news = database.watch(state => state.event_count > @events_seen) catch _ {
    fail listener.EndReason.aborted
  }

  for story in stories {
    if story.is_paced {
      send_slowly(edit connection, story.lines, more_news)
    } else {
      send_at_once(edit connection, story.lines)
    }
  }

  more_news
}

// Sends what's left of the news of the first `until` events, without a pause.
pub fn Feed.catch_up(edit self, edit connection: listener.Connection, until: Size, viewer: Name?) {
  while @events_seen < until {
    for story in @take_stories(until, viewer) { send_at_once(edit connection, story.lines) }
  }
}

fn Feed.take_stories(edit self, until: Size, viewer: Name?) -> List<news.Story> {
  news.stories(database.state(), edit @events_seen, until, viewer)
}

fn send_at_once(edit connection: listener.Connection, lines: [Text]) {
  connection.send("{lines.join("\n")}\n\n")
}

// The rest comes at once if the player types or there's more news, so nothing waits for the show.
fn send_slowly(edit connection: listener.Connection, lines: [Text], more_news: saved_state.Watch) {
  for line in lines {
    connection.send("{line}\n")
    connection.mark_idle()
    _ = connection.wait_for_input_or(more_news.key, time_per_tip, () => more_news.is_due())
  }

  connection.send("\n")
}
