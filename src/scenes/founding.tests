// Founding a village, and how many one address may found.
import random
import tasks
import server/scenarios { close, move_clock, power_loss, set_disk_fault, start, wait, write_bytes }
import ../fixtures { numbered_name }
import ./clients { connect, found, found_on, send, send_from }
import ./replies { days_refusal, signing_out }
import ./server { with_server }

with scenarios

test "a village survives a power failure" {
  with_server(() => {
    found("ash")
    power_loss()
    start([])
    connect("rival")
    expect send("rival", "found ASH another-secret") == "No: a village already has that name."
    expect send("rival", "login Ash tumbling-barn").starts_with("Welcome back to ash.")
  })
}

test "a name has only letters" {
  with_server("--every 1h", () => {
    connect("ash")
    expect send("ash", "found ash2 tumbling-barn") == "No: a name is 1 to 16 letters, from a to z."
    found_on("ash", "ash")
  })
}

test "when two players want a name at once, one gets it" {
  with_server(() => {
    clients = ["first", "second"]
    for client in clients { connect(client) }
    replies = simulate(
      only: [],
      () => tasks.map(clients, client => send(client, "found ash tumbling-barn")),
    )
    expect replies.count(reply => reply.starts_with("You founded ash.")) == 1
    expect replies.has("No: a village already has that name.")
  })
}

// ## The hour's limit on tries

test "one address can't found villages without end" {
  with_server(() => {
    connect("crowd")
    for _ in 0..60 {
      expect not send("crowd", "found ash tumbling-barn").contains("too many")
    }

    expect send("crowd", "found elm tumbling-barn").starts_with("No: too many of those")

    wait(55m)
    connect("early")
    expect send("early", "found elm tumbling-barn").starts_with("No: too many of those")
    wait(10m)
    found("elm")
  })
}

test "the hour's limit on tries comes before the day's, and counts the day's refusals" {
  with_server("--foundings 1", () => {
    found("ash")
    expect send("ash", "found elm tumbling-barn") == signing_out("ash", days_refusal)
    for _ in 0..58 {
      expect send("ash", "found elm tumbling-barn") == days_refusal
    }

    expect send("ash", "found elm tumbling-barn")
      == "No: too many of those have come from your address. Wait a little."
  })
}

// ## The day's allowance

test "an address may found five villages in a day, and can still play after that" {
  with_server("--every 100h", () => {
    connect("player")
    for name in ["ash", "birch", "cedar", "dale", "elm"] { found_on("player", name) }
    expect send("player", "found fir tumbling-barn") == signing_out("elm", days_refusal)
    expect send("player", "found ash short") == days_refusal
    expect send("player", "login elm tumbling-barn").starts_with("Welcome back to elm.")
    expect send("player", "claim H9").starts_with("You claimed H9, for free.")
    ranking = send("player", "villages").lines()
    expect ranking.size == 5 and ranking.has("5. elm: 0 harvested, 1 field")
    expect send("player", "login ash tumbling-barn").starts_with("Welcome back to ash.")

    wait(23h)
    expect send("player", "found fir tumbling-barn") == signing_out("ash", days_refusal)
    wait(2h)
    found("fir")
  })
}

test "a refused founding doesn't count" {
  with_server(() => {
    found("ash")
    expect send("ash", "found ash tumbling-barn")
      == signing_out("ash", "No: a village already has that name.")
    expect send("ash", "found birch short").starts_with("No: the password is too short.")
    expect send("ash", "found stonewick stonewick").starts_with("No: the password can't be your")
    for name in ["birch", "cedar", "dale", "elm"] { found_on("ash", name) }
    expect send("ash", "found fir tumbling-barn") == signing_out("elm", days_refusal)
  })
}

test "when ten ask at once for an allowance of two, two get a village" {
  with_server("--foundings 2", () => {
    names = "abcdefghij".char_list().map(letter => "{letter}")
    for name in names { connect(name) }
    replies =
      simulate(only: [], () => tasks.map(names, name => send(name, "found {name} tumbling-barn")))
    expect replies.count(reply => reply.starts_with("You founded ")) == 2
    expect replies.count(reply => reply == days_refusal) == 8
    expect send("a", "villages").lines().size == 2
  })
}

test "the largest allowance is exact, and each founding counts for just 24 hours" {
  set_time_limit(120s)
  with_server("--foundings 1000", () => {
    connect("school")
    names = List.filled_by(1_000, number => numbered_name(number))
    for group in names.chunks(50) {
      for name in group { found_on("school", name) }
      wait(1h, jumps: 1)
    }

    wait(3h + 55m, jumps: 1)
    expect send("school", "found oak tumbling-barn") == signing_out("ajjj", days_refusal)
    wait(11m, jumps: 1)
    for name in names[..50] { found_on("school", "upper{name}") }
    expect send("school", "found oak tumbling-barn") == signing_out("upperaaej", days_refusal)
  })
}

test "setting the clock doesn't restore an allowance" {
  with_server("--foundings 1", () => {
    found("ash")
    move_clock(each(-25h, 25h))
    expect send("ash", "found elm tumbling-barn") == signing_out("ash", days_refusal)
  })
}

test "a founding counts even if its player hangs up before it's saved" {
  with_server("--foundings 1", () => {
    for client in ["ash", "elm"] { connect(client) }
    set_disk_fault(:slow(1s))
    expect write_bytes("ash", "found ash tumbling-barn\n", 1ms).bytes() == ""
    close("ash")
    wait(5s)
    expect send("elm", "found elm tumbling-barn") == days_refusal
    expect send("elm", "villages") == "1. ash: 0 harvested, 0 fields"
  })
}

test "a founding that ends in an error counts just if it may have been saved" {
  (fault, apology, next_reply) = each(
    (scenarios.DiskFault.full, "Error: the server can't do that now.", "You founded elm."),
    (
      scenarios.DiskFault.error,
      "Error: the server can't tell whether that was saved.",
      days_refusal,
    ),
  )
  with_server("--foundings 1", () => {
    connect("player")
    set_disk_fault(fault)
    expect send("player", "found ash tumbling-barn").starts_with(apology)
    set_disk_fault(:ok)
    wait(10s)
    expect send("player", "found elm tumbling-barn").starts_with(next_reply)
  })
}

// Asks for these names all at once, among some requests that have to be refused. Returns how many
// villages were founded.
fn found_at_once(machine: Str, names: [Text], seed: u32) -> Int {
  var lines = names.map(name => "found {name} tumbling-barn"), rng = random.new(seed)
  lines.append(["found ash tumbling-barn", "found birch short", "found stonewick stonewick"])
  rng.shuffle(edit lines)
  replies = tasks.map(lines, line => send_from(machine, line))
  expect replies.all(reply => reply.starts_with("You founded ") or reply.starts_with("No: "))
  replies.count(reply => reply.starts_with("You founded "))
}

test "however its requests come, each address gets just five villages in any 24 hours" (seed: u32) {
  set_time_limit(120s)
  with_server("--every 1000h", host: "0.0.0.0", () => {
    found("ash")
    var rng = random.new(seed), hour = 0, founded = List<(Text, Int)>()
    for round in "abcdef".chars {
      machine = ["home", "school"][rng.below(2)]
      names = "abcdef"[..1 + rng.below(6)].char_list().map(letter => "{round}{letter}")
      left = 5 - founded.count(((from, at)) => from == machine and hour - at < 24)
      count = found_at_once(machine, names, seed)
      expect count == min(names.size, left)
      founded.grow_by(count, (machine, hour))

      hours = [0, 1, 11, 12, 23][rng.below(5)]
      wait(1h * hours + 1s, jumps: 1)
      hour += hours
    }
  })
}
