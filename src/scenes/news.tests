// What players hear of each other and of the die, and in what order.
import random
import tasks
import server/scenarios { move_clock, set_disk_fault, wait, write_bytes }
import ../fixtures { missed_news, numbered_name }
import ./clients { ask, connect, connect_as, connect_from, found, receive, send }
import ./replies { amount_of }
import ./server { with_server }

with scenarios

test "a village hears when a rival changes the ground, and what that leaves it" {
  with_server(() => {
    found("ash")
    expect send("ash", "claim F8").ends_with("\nThe lookout expects 6 grain for you.")
    found("elm")
    expect receive("ash") == "* The village of elm is founded."

    _ = send("elm", "dig F4 w")
    expect receive("ash") == "* elm dug F4 west.\n* The lookout expects 0 grain for you."
    expect receive("elm") == ""
  })
}

test "a visitor watches the die tip by tip, and can skip to the end by typing" {
  with_server(() => {
    found("ash")
    _ = send("ash", "dig F2 west, bank E5, claim D5")
    connect("visitor")
    opening = write_bytes("visitor", "", 1m).bytes()
    expect opening == "* The ridge rumbles. Descent 1 begins!\n"
    expect receive("visitor") == "*   south to F1  [2]"
    expect receive("visitor") == "*   south to F2  [1]  It crushes the works there."

    rest = write_bytes("visitor", "villages\n", 1s).bytes().utf8_lossy()
    expect rest.contains("*   south to E4  [3]  It smashes the bank on E5.\n")
    expect rest.contains("*   south to D5  [2]  ash harvests 2!\n")
    expect rest.contains("* The die rests in the valley. Harvest: ash 2 (D5 2).\n")
    expect rest.ends_with("\n\n1. ash: 2 harvested, 1 field\n\n")
  })
}

test "an order given during the telling is for the next descent, and its news skips to the end" {
  with_server(() => {
    found("ash")
    _ = send("ash", "claim F8")
    connect("visitor")
    expect write_bytes("visitor", "", 1m).bytes() == "* The ridge rumbles. Descent 1 begins!\n"
    _ = send("ash", "dig F4 w")

    rest = receive("visitor")
    expect rest.contains("*   south to F8  [6]  ash harvests 6!\n")
    expect rest.ends_with("a new forecast.\n\n* ash dug F4 west.")
    expect send("ash", "map").contains(" 54< ")
    expect send("ash", "status").starts_with("You have 6 grain and 6 labor")
  })
}

test "an order that's saved together with a descent is answered with that descent's harvest" {
  with_server("--every 1h", () => {
    for name in ["ash", "elm"] { found(name) }
    _ = send("elm", "claim E5")

    // While the first order is being saved, the second and the descent queue up behind it.
    set_disk_fault(:slow(1s))
    _ = write_bytes("ash", "bank A1\n", 1ms)
    wait(100ms * each(0..5))
    _ = write_bytes("elm", "dig F4 w\n", 1ms)
    move_clock(1h)
    wait(30s)

    heard = receive("elm")
    expect heard.contains("Harvest: elm 2 (E5 2).")
    expect heard.contains("You dug F4 west, for 2 labor.\nThe lookout expects 2 grain for you.")
  })
}

test "a village's other connection gets a rival's news, but not its own" {
  with_server(() => {
    for name in ["ash", "elm"] { found(name) }
    _ = connect_as("ash again", village: "ash")
    _ = send("ash", "bank A1")
    _ = send("elm", "level A1")
    expect receive("ash again") == "* elm leveled A1.\n* The lookout expects 0 grain for you."
  })
}

// Founds a village on a new connection from that machine, and claims the plot two minutes from now.
fn found_and_claim(machine: Str, name: Str, plot: Str) -> Text {
  connect_from(machine, connection => {
    due = Clock.monotonic() + 2m
    _ = ask(edit connection, "found {name} tumbling-barn")
    _ = tasks.sleep(due - Clock.monotonic())
    ask(edit connection, "claim {plot}")
  })
}

test "when every village claims a field at once, a visitor hears all of it or is told that it hasn't" {
  set_time_limit(120s)
  count = each(50, 156)
  with_server("--every 1h --foundings 60", host: "0.0.0.0", () => {
    (receipts, _) = tasks.all(
      () => tasks.map_index(count, number => {
        plot = "{Char(u8(number % 13) + 'A')}{5 + number / 13}"
        found_and_claim("school{number % 3}", numbered_name(number), plot)
      }),
      () => {
        wait(90s)
        connect("visitor")

        // The claims queue up behind the first, and are saved together.
        set_disk_fault(:slow(1s))
      },
    )
    expect receipts.all(receipt => receipt.starts_with("You claimed "))

    heard = write_bytes("visitor", "villages\n", 10s).bytes().utf8_lossy().lines()
    claims = heard.count(line => line.contains(" claimed "))
    expect if count == 50 { claims == 50 } else { 100 <= claims < 156 }
    expect heard.count(line => line == missed_news) == Int(claims < count)
    expect heard.last_items(21)[0].starts_with("1. aaaa: ")
  })
}

// ## The order of replies and news

// Reads all that a player was sent, from the top, and holds each line to the ones before it.
fn check_transcript(name: Str, transcript: Str) {
  var descents = 0, grain = 0, labor = 8
  var promised_grain: Int? = none
  for line in transcript.lines() {
    if line.contains("The lookout expects ") {
      promised_grain = grain + amount_of("grain", line)
    } else if line.starts_with("You have ") {
      expect line.starts_with("You have {grain} grain and {labor} labor")
    } else if line.starts_with("You ") {
      labor -= amount_of("labor", line)
    } else if line.starts_with("Descent ") {
      expect line.starts_with("Descent {descents + 1} ")
    } else if line.cut_text(" {name} harvests ").1 is some(face) {
      grain += Int(face[0] - '0')
    } else if line.starts_with("* The die rests") {
      expect promised_grain == grain
      descents += 1
      labor = 8
    }
  }

  expect descents == 1
}

test "however requests race the die, replies and news come in the order of events" (seed: u32) {
  set_time_limit(120s)
  with_server("--every 1h", () => {
    var rng = random.new(seed), transcripts = Map<Text, Text>()
    names = ["ash", "elm"]
    for name in names { found(name) }
    transcripts["ash"] = "{send("ash", "claim F8")}\n"
    transcripts["elm"] = "{send("elm", "claim E5")}\n"

    set_disk_fault(:slow(300ms * rng.below(5)))
    due_turn = rng.below(10)
    for turn in 0..10 {
      if turn == due_turn { move_clock(1h) }
      name = names[rng.below(2)]
      lines = ["dig F4 w", "level F4", "bank F7", "bank A{turn + 1}", "status", "forecast"]
      line = lines[rng.below(lines.size)]
      transcripts[name].add(write_bytes(name, "{line}\n", 1ms).bytes().utf8_lossy())
      wait(100ms * rng.below(4))
    }

    wait(1m)
    for name in names {
      check_transcript(name, "{transcripts[name]}{receive(name)}\n{send(name, "status")}")
    }
  })
}
