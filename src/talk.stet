// Holds one client's connection, from its greeting to its goodbye.
import net
import tasks
import server/account
import server/listener
import server/saved_state
import ./feed { Feed }
import ./input
import ./session { Session }
import ./sign_in
import ./state { State }

pub const options: listener.Options = listener.Options {
  idle_timeout: 30m,
  read_timeout: 2m,
  shutdown_timeout: 4s,
  memory_per_connection: 256 << 10,  // Most of this is for requests and replies that pile up.
  limits: tasks.Limits { cpu: :per_slice(10s), memory: account.hash_memory_bytes + (4 << 20) },
}

const greeting = """
  THE MOUNTAIN DIE
  A die the size of a barn waits on the ridge.
  Bring it over your fields, six side down.
  Begin with one of:  help  |  found NAME PASSWORD  |  login NAME PASSWORD
  """

pub fn handle_connection(edit connection: listener.Connection, allowance: sign_in.Allowance) {
  // A connection gives orders only for a village that it has founded or logged in to.
  claim before State.give_orders(_, name, _) {
    sign_in.found(name: name) returned _ or sign_in.log_in(name: name) returned _
  }

  // It saves only orders and foundings, so nothing else that it does can touch a rival.
  claim never uses saved_state.Database.change except [session.save_orders, sign_in.found]

  var session = Session(allowance), feed = Feed()
  connection.send("{greeting}\n\n")
  var line = input.first_line(edit connection, edit feed)
  loop {
    invariant if session.village is some(name) {
      sign_in.found(name: name) returned _ or sign_in.log_in(name: name) returned _
    }

    if not line.trim().is_empty() {
      reply = session.respond(connection, line)
      feed.catch_up(edit connection, reply.event_count, session.village)
      connection.send("{reply.text}\n\n")
      if session.is_over { return }

      // A player may just watch.
      connection.idle_timeout = if session.village is none { options.idle_timeout } else { forever }
    }

    line = input.next_line(edit connection, edit feed, session.village)
  }
}

pub fn send_goodbye(socket: net.Conn, reason: listener.EndReason) {
  why = match reason {
    :full => "the server is full"
    :draining => "the server is stopping"
    :idle => "you were silent for too long"
    :too_long => "that line is too long"
    :stopped(_) | :closed | :aborted => return
  }

  _ = Net.write(socket, "Goodbye: {why}.\n\n")
}
