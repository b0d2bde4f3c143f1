// How a connection opens, how its lines are read, and when it ends.
import random
import server/scenarios { wait, write_bytes }
import ./clients { connect, found, receive, send }
import ./replies { visitors_refusal }
import ./server { with_server }

with scenarios

const unknown_command = "No: that isn't a command. Try: help"

const unknown_first_command =
  "No: that isn't a command.\nGoodbye: connect again, and begin with help."

// ## The first line

test "a new connection is greeted" {
  with_server("--every 1h", () => {
    greeting = """
      THE MOUNTAIN DIE
      A die the size of a barn waits on the ridge.
      Bring it over your fields, six side down.
      Begin with one of:  help  |  found NAME PASSWORD  |  login NAME PASSWORD
      """
    expect write_bytes("visitor", "", 1s).bytes() == "{greeting}\n\n"
  })
}

test "a client that opens with something else is dropped, and its later lines aren't run" {
  with_server(() => {
    connect("stranger")
    reply = write_bytes("stranger", "{each("EHLO there", "hlep")}\nfound ash tumbling-barn\n", 1s)
    expect reply.bytes() == "{unknown_first_command}\n\n"
    expect reply.is_closed()
    found("ash")
  })
}

test "a command that's written wrongly doesn't make a later typo safe" {
  with_server("--every 1h", () => {
    connect("visitor")
    expect send("visitor", "dig") == "No: write it like this: dig PLOT DIRECTION"
    reply = write_bytes("visitor", "hlep\n", 1s)
    expect reply.bytes() == "{unknown_first_command}\n\n" and reply.is_closed()
  })
}

test "a valid command makes a later typo safe, even if a visitor is refused it" {
  with_server("--every 1h", () => {
    connect("visitor")
    expect send("visitor", "status") == visitors_refusal
    reply = write_bytes("visitor", "hlep\n", 1s)
    expect reply.bytes() == "{unknown_command}\n\n" and not reply.is_closed()
  })
}

test "a first line that's shorter than a byte-order mark is answered like any other" {
  with_server(() => {
    connect("visitor")
    expect send("visitor", each("?", "?\r", "??", "\n?")) == unknown_first_command
  })
}

test "a client that opens as HTTP or TLS does is closed without a reply" {
  opening = each(
    concat(["GET / HTTP/1.1\r\nHost: example.com\r\n\r\n"]),
    concat([[0x16, 3, 1, 0, 200, 1, 0, 0, 196, 3, 3], "\n"]),
  )
  with_server(() => {
    connect("stranger")
    split = each(0, 1, 3, 4)
    expect write_bytes("stranger", opening[..split], 1s).bytes() == ""
    reply = write_bytes("stranger", opening[split..], 1s)
    expect reply.bytes() == "" and reply.is_closed()
  })
}

// ## A byte-order mark

const mark = "\u{feff}"

test "a byte-order mark is ignored at the very start of a connection, however it arrives" {
  with_server(() => {
    for client in ["plain", "marked"] { connect(client) }
    (opening, split) = (concat([mark, "help\n"]), each(0..5))
    expect write_bytes("marked", opening[..split], 1s).bytes() == ""
    expect write_bytes("marked", opening[split..], 1s).bytes() == "{send("plain", "help")}\n\n"
    for line in ["hlep", "{mark}help"] { expect send("marked", line) == unknown_command }

    expect send("marked", "quit") == "Goodbye."
  })
}

test "a byte-order mark isn't ignored after anything else" {
  with_server(() => {
    connect("stranger")
    expect send("stranger", "{each("\n", " ", mark, "{mark}\n")}{mark}help")
      == unknown_first_command
  })
}

test "a byte-order mark counts toward neither a line's length nor its two minutes" {
  with_server("--every 1h", () => {
    connect("visitor")
    expect write_bytes("visitor", mark, 5m).bytes() == ""
    found("ash")
    expect receive("visitor") == "* The village of ash is founded."

    (size, reply) =
      each((512, "1. ash: 0 harvested, 0 fields"), (513, "Goodbye: that line is too long."))
    connect("long")
    expect send("long", "{mark}{"villages".pad_end(size)}") == reply
  })
}

// ## Later lines

test "a player may mistype, or send an empty line, and carry on" {
  with_server(() => {
    found("ash")
    expect send("ash", "\r\nqiut") == unknown_command
    reply = write_bytes("ash", "quit\r\n", 1s)
    expect reply.bytes() == "Goodbye.\n\n"
    expect reply.is_closed()
  })
}

test "a line with a word too many, or an order too few, is refused and builds nothing" {
  with_server("--every 1h", () => {
    found("ash")
    bare_map = send("ash", "map")
    expect send("ash", "help login") == "No: write it like this: help"
    for line in ["try status", "bank A1,"] { expect send("ash", line) == unknown_command }
    expect send("ash", "map") == bare_map
  })
}

test "whatever is sent, the server hangs up just when its reply ends with a goodbye" (seed: u32) {
  set_time_limit(120s)
  with_server("--every 1h", () => {
    var rng = random.new(seed)
    verbs = ["help", "hlep", "quit", "login", "found", "try", "bank", "bank A2,", "{mark}map"]
    rests = ["", "", " ash tumbling-barn", " ash wrong-password", " A1", " A1".repeat(200)]
    found("ash")
    for number in 0..4 {
      client = "client {number}"
      connect(client)
      for _ in 0..5 {
        line = verbs[rng.below(verbs.size)] + rests[rng.below(rests.size)]
        reply = write_bytes(client, "{line}\n", 10s)
        text = reply.bytes().utf8_lossy()
        last_line = text.trim().lines().last() else ""
        expect text.ends_with("\n\n") and reply.is_closed() == last_line.starts_with("Goodbye")
        if reply.is_closed() {
          expect not text.contains("Try: ") and not text.contains("no longer signed in")
          break
        }
      }
    }
  })
}

test "the help and the rules fit a terminal" {
  with_server(() => {
    connect("visitor")
    lines = send("visitor", each("help", "rules")).lines()
    expect lines.size > 10 and lines.all(line => line.size <= 80)
  })
}

test "a line that's too long ends the connection" {
  with_server(() => {
    connect("ash")
    expect send("ash", "x".repeat(513)) == "Goodbye: that line is too long."
  })
}

// ## Silence

test "a player who stops partway through a line has two minutes" {
  with_server("--every 1h", () => {
    found("ash")
    expect write_bytes("ash", "sta", 115s).bytes() == ""
    wait(10s)
    expect receive("ash") == "Goodbye: you were silent for too long."
  })
}

test "a silent visitor has 30 minutes, however much news there is" {
  with_server("--every 3m", () => {
    connect("visitor")
    for _ in 0..3 { wait(590s) }
    expect receive("visitor").ends_with("a new forecast.")
    wait(1m)
    expect receive("visitor").ends_with("Goodbye: you were silent for too long.")
  })
}

test "a silent visitor is dropped in the end, but a player may watch for good" {
  with_server("--every 10m", () => {
    found("ash")
    connect("visitor")
    wait(35m)
    expect receive("visitor").ends_with("Goodbye: you were silent for too long.")
    expect send("ash", "status").starts_with("You have 0 grain")
  })
}

test "a connection that's been signed out has a visitor's 30 silent minutes" {
  with_server("--every 1h", () => {
    found("ash")
    _ = send("ash", "login elm")
    wait(29m)
    expect receive("ash") == ""
    wait(2m)
    expect receive("ash") == "Goodbye: you were silent for too long."
  })
}
