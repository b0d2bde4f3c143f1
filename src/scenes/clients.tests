// Plays the clients in a scene. Each connection has a name, and the first use of a name opens it.
import net
import server/listener
import server/scenarios { host, main_host, move_clock, wait, write_bytes }
import ./replies { faces_in }
import ./server { server_port }

// Returns what arrives on the connection within a second.
pub fn receive(client: Str) -> Text { write_bytes(client, "", 1s).bytes().utf8_lossy().trim_end() }

pub fn connect(client: Str) { expect receive(client).starts_with("THE MOUNTAIN DIE\n") }

// Sends a line, and returns its reply without any news. It's empty if there wasn't one.
pub fn send(client: Str, line: Str) -> Text {
  output = write_bytes(client, "{line}\n", 10s).bytes().utf8_lossy()
  output.lines().filter(each => not each.starts_with("* ")).join("\n").trim()
}

// ## Signing in

// Founds a village, on a new connection of the same name.
pub fn found(name: Str) {
  connect(name)
  found_on(name, name)
}

pub fn found_on(client: Str, name: Str) {
  expect send(client, "found {name} tumbling-barn").starts_with("You founded {name}.")
}

// Opens a new connection, logs it in to the village, and returns the reply, which has its status.
pub fn connect_as(client: Str, village: Str) -> Text {
  connect(client)
  reply = send(client, "login {village} tumbling-barn")
  expect reply.starts_with("Welcome back to {village}.")
  reply
}

// ## Descents

pub fn forecast_faces(client: Str) -> Map<Text, Int> { faces_in(send(client, "forecast")) }

// Returns the rest of the news that the client has coming.
pub fn skip_telling(client: Str) -> Text {
  write_bytes(client, "\n", 1s).bytes().utf8_lossy().trim()
}

// Lets the die go, if its interval is an hour, and returns what the client hears a second later.
pub fn hear_descent(client: Str) -> Text {
  move_clock(1h)
  wait(1s)
  skip_telling(client)
}

// ## Other machines

// Holds a conversation on a new connection from that machine, which has an address of its own.
pub fn connect_from(machine: Str, conversation: fn(edit listener.Connection) -> Text) -> Text {
  address = net.any_host(main_host().address())
  host(machine).run_function(() => {
    socket = net.connect(address, server_port)
    var connection = listener.wrap_outgoing(socket.id(), 1m)
    expect read_reply(edit connection) == "THE MOUNTAIN DIE"
    conversation(edit connection)
  })
}

// Sends a line, and returns the first line of its reply.
pub fn ask(edit connection: listener.Connection, line: Str) -> Text {
  connection.send("{line}\n")
  read_reply(edit connection)
}

pub fn send_from(machine: Str, line: Str) -> Text {
  connect_from(machine, connection => ask(edit connection, line))
}

// Reads past any news, and returns the first line of the next reply.
fn read_reply(edit connection: listener.Connection) -> Text {
  loop {
    first = connection.read_line(200).utf8_lossy()
    while not connection.read_line(200).is_empty() {}
    if not first.starts_with("* ") { return first }
  }
}
