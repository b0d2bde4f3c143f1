// Handles one player's connection. A change gets its reply only once it's on disk.
import error
import net
import tasks
import server/account
import server/listener
import server/rules
import server/saved_state
import ./chart
import ./feed { Feed }
import ./input
import ./manual
import ./order { Order }
import ./protocol { Request }
import ./refusal { Refusal }
import ./report
import ./sign_in
import ./state { database, State }
import ./village { Name }

pub const options: listener.Options = listener.Options {
  idle_timeout: 30m,
  read_timeout: 2m,
  shutdown_timeout: 4s,
  memory_per_connection: 256 << 10,  // Most of this is for requests and replies that pile up.
  limits: tasks.Limits { cpu: :per_slice(10s), memory: account.hash_memory_bytes + (4 << 20) },
}

const greeting = """
  THE MOUNTAIN DIE
  A die the size of a barn waits on the ridge.
  Bring it over your fields, six side down.
  Begin with one of:  help  |  found NAME PASSWORD  |  login NAME PASSWORD
  """

type Session {
  allowance: sign_in.Allowance,
  village: Name? = none,  // This is none for a visitor.
  has_sent_command: Bool = false,
  is_over: Bool = false,
}

// A reply shows the game as it was after `event_count` events, and goes out right after their news.
data Reply { text: Text, event_count: Size }

// For a text that shows the game as it is now.
fn Reply.new(text: Str) -> Reply { Reply { text, event_count: database.state().event_count } }

pub fn handle_connection(edit connection: listener.Connection, allowance: sign_in.Allowance) {
  // A connection gives orders only for a village that it has founded or logged in to.
  claim before State.give_orders(_, name, _) {
    sign_in.found(name: name) returned _ or sign_in.log_in(name: name) returned _
  }

  // It saves only orders and foundings, so nothing else that it does can touch a rival.
  claim never uses saved_state.Database.change except [save_orders, sign_in.found]

  var session = Session { allowance }, feed = Feed()
  connection.send("{greeting}\n\n")
  var line = input.first_line(edit connection, edit feed)
  loop {
    invariant if session.village is some(name) {
      sign_in.found(name: name) returned _ or sign_in.log_in(name: name) returned _
    }

    if not line.trim().is_empty() {
      reply = session.respond(connection, line)
      feed.catch_up(edit connection, reply.event_count, session.village)
      connection.send("{reply.text}\n\n")
      if session.is_over { return }

      // A player may just watch.
      connection.idle_timeout = if session.village is none { options.idle_timeout } else { forever }
    }

    line = input.next_line(edit connection, edit feed, session.village)
  }
}

fn Session.respond(edit self, connection: listener.Connection, line: [u8]) -> Reply {
  // After a line that asks to sign in, a connection has no village but one that the line opened.
  claim if @village is some(name) {
    sign_in.found(name: name) returned _
      or sign_in.log_in(name: name) returned _
      or (old @village == name and not protocol.is_sign_in(line))
  }

  // No other line signs it out, and orders count only for the village that it has.
  claim if not protocol.is_sign_in(line) and old @village is not none { @village is not none }
  claim before State.give_orders(_, name, _) { old @village == name }

  // Signing out comes first, so that no way of failing can leave the earlier village in place.
  earlier = if protocol.is_sign_in(line) { @village.take() } else { none }
  var reply = @answer(connection, line)
  if earlier is some(name) and @village is none and not @is_over {
    reply.text.add("\nYou're no longer signed in as {name}.")
  }

  reply
}

fn Session.answer(edit self, connection: listener.Connection, line: [u8]) -> Reply {
  request = protocol.parse(line) catch refusal {
    // A player may mistype, but a client that opens with something else may be speaking another
    // protocol, and its later lines mustn't run as commands.
    if refusal is :unknown_command and not @has_sent_command {
      return @hang_up(:unknown_first_command, "connect again, and begin with help")
    }

    return refuse(refusal)
  }

  @has_sent_command = true
  @carry_out(connection, request) catch e {
    match e {
      Refusal(:wrong_login) => @hang_up(:wrong_login, "connect again to log in")
      Refusal(refusal) => refuse(refusal)
      error.Error(failure) => apologize(failure)
    }
  }
}

fn Session.carry_out(edit self, connection: listener.Connection, request: Request) -> Reply {
  text: Text = match request {
    :found(name, password) => {
      sign_in.found("{connection.source()}", @allowance, name, password)
      @village = name
      "You founded {name}.\n{@status()}"
    }
    :log_in(name, password) => {
      sign_in.log_in(connection.socket, name, password)
      @village = name
      "Welcome back to {name}.\n{@status()}"
    }
    :give(orders) => return save_orders(@signed_in(), orders)
    :rehearse(orders) => report.rehearsal(database.state(), @signed_in(), orders, Clock.now())
    :map => chart.relief(database.state(), @village)
    :forecast => report.forecast(database.state(), @village, Clock.now())
    :look_ahead(lead) => report.later_forecast(database.state(), lead, @village, Clock.now())
    :status => @status()
    :villages => report.ranking(database.state(), @village)
    :seasons => report.seasons(database.state())
    :rules => manual.rules
    :help => manual.commands
    :quit => {
      @is_over = true
      "Goodbye."
    }
  }

  Reply(text)
}

// The reply is made inside the change, since the die may have rolled by the time that it's saved.
fn save_orders(name: Name, orders: [Order]) -> Reply {
  claim saved_state.Database.change.calls.size <= 1
  claim if succeeds { State.give_orders(_, name, orders) returned _ }

  database.change(rules.no_caller(), (state, _) => {
    cost = state.give_orders(name, orders)
    Reply {
      text: "{report.receipt(orders, cost)}\n{report.outlook(state.mountain.forecast(), name)}",
      event_count: state.event_count,
    }
  })
}

fn Session.signed_in(self) -> Name { @village else fail Refusal.not_signed_in }

fn Session.status(self) -> Text { report.status(database.state(), @signed_in(), Clock.now()) }

fn refuse(refusal: Refusal) -> Reply { Reply("No: {refusal.explanation()}") }

fn Session.hang_up(edit self, refusal: Refusal, advice: Str) -> Reply {
  @is_over = true
  Reply("{refuse(refusal).text}\nGoodbye: {advice}.")
}

fn apologize(failure: error.Error) -> Reply {
  Log.line("a request failed: {failure}")
  if failure.had_no_effect() {
    return Reply("Error: the server can't do that now. Try again later.")
  }

  Reply("Error: the server can't tell whether that was saved. Look before you repeat it.")
}

pub fn send_goodbye(socket: net.Conn, reason: listener.EndReason) {
  why = match reason {
    :full => "the server is full"
    :draining => "the server is stopping"
    :idle => "you were silent for too long"
    :too_long => "that line is too long"
    :stopped(_) | :closed | :aborted => return
  }

  _ = Net.write(socket, "Goodbye: {why}.\n\n")
}
