// Keeps which village a connection is signed in to, and gives each of its lines a reply.
part commands

import error
import server/listener
import ./protocol
import ./refusal { Refusal }
import ./sign_in
import ./state { database, State }
import ./village { Name }

pub type Session {
  allowance: sign_in.Allowance,
  pub readonly village: Name? = none,  // This is none for a visitor.
  has_sent_command: Bool = false,
  pub readonly is_over: Bool = false,
}

pub fn Session.new(allowance: sign_in.Allowance) -> Session { Session { allowance } }

// A reply shows the game as it was after `event_count` events, and goes out right after their news.
pub data Reply { text: Text, event_count: Size }

// For a text that shows the game as it is now.
fn Reply.new(text: Str) -> Reply { Reply { text, event_count: database.state().event_count } }

// Replies to a line. One that asks to sign in first signs the connection out.
pub fn Session.respond(edit self, connection: listener.Connection, line: [u8]) -> Reply {
  // After a line that asks to sign in, a connection has no village but one that the line opened.
  claim if @village is some(name) {
    sign_in.found(name: name) returned _
      or sign_in.log_in(name: name) returned _
      or (old @village == name and not protocol.is_sign_in(line))
  }

  // No other line signs it out, and orders count only for the village that it has.
  claim if not protocol.is_sign_in(line) and old @village is not none { @village is not none }
  claim before State.give_orders(_, name, _) { old @village == name }

  // Signing out comes first, so that no way of failing can leave the earlier village in place.
  earlier = if protocol.is_sign_in(line) { @village.take() } else { none }
  var reply = @run_or_refuse(connection, line)
  if earlier is some(name) and @village is none and not @is_over {
    reply.text.add("\nYou're no longer signed in as {name}.")
  }

  reply
}

// Turns each way that a line can fail into its reply.
fn Session.run_or_refuse(edit self, connection: listener.Connection, line: [u8]) -> Reply {
  request = protocol.parse(line) catch refusal {
    // A player may mistype, but a client that opens with something else may be speaking another
    // protocol, and its later lines mustn't run as commands.
    if refusal is :unknown_command and not @has_sent_command {
      return @hang_up(:unknown_first_command, "connect again, and begin with help")
    }

    return refuse(refusal)
  }

  @has_sent_command = true
  @run_command(connection, request) catch e {
    match e {
      Refusal(:wrong_login) => @hang_up(:wrong_login, "connect again to log in")
      Refusal(refusal) => refuse(refusal)
      error.Error(failure) => apologize(failure)
    }
  }
}

fn refuse(refusal: Refusal) -> Reply { Reply("No: {refusal.explanation()}") }

fn Session.hang_up(edit self, refusal: Refusal, advice: Str) -> Reply {
  @is_over = true
  Reply("{refuse(refusal).text}\nGoodbye: {advice}.")
}

fn apologize(failure: error.Error) -> Reply {
  Log.line("a request failed: {failure}")
  if failure.had_no_effect() {
    return Reply("Error: the server can't do that now. Try again later.")
  }

  Reply("Error: the server can't tell whether that was saved. Look before you repeat it.")
}
