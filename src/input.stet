// Reads a client's lines. Its news goes out while it's silent, and even partway through a line.
import server/listener
import ./feed { Feed }
import ./village { Name }

const max_line_size = 512
const byte_order_mark = "\u{feff}"

// Reads a connection's first line, without the byte-order mark that some clients begin with.
//
// The mark has to be dropped as soon as it comes. Otherwise it would count toward the line's size,
// and a client that sent it on connecting would be timed as one that stopped partway through a
// line. But only a read of a line will do for the wait: `peek` would hold up the news, and a full
// server can't evict a silent client from `wait_for_input_or`.
pub fn first_line(edit connection: listener.Connection, edit feed: Feed) -> List<u8> {
  // The listener gives up on a line when it's two bytes over the limit, since one might be the CR
  // of its ending. So this read stops once a mark's worth has come, and leaves that in the buffer.
  wait_for_line(edit connection, edit feed, none, byte_order_mark.size - 2) catch :too_long {
    if connection.buffered().starts_with(byte_order_mark) { connection.skip(byte_order_mark.size) }
    next_line(edit connection, edit feed, none)
  }
}

pub fn next_line(edit connection: listener.Connection, edit feed: Feed, viewer: Name?) -> List<u8> {
  wait_for_line(edit connection, edit feed, viewer, max_line_size)
}

fn wait_for_line(
  edit connection: listener.Connection,
  edit feed: Feed,
  viewer: Name?,
  max_size: Size,
) -> List<u8> {
  loop {
    more_news = feed.send_news(edit connection, viewer)
    connection.mark_idle()  // A shutdown doesn't wait for a connection that is between requests.
    line = connection.read_line_or(max_size, more_news.key, () => more_news.is_due())
    if line is some(whole) { return whole }
  }
}
