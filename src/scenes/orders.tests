// Claiming fields and building works, and what that costs.
import tasks
import server/scenarios { wait, write_bytes }
import ./clients { connect_as, found, receive, send }
import ./server { with_server }

with scenarios

// ## Fields

test "the map tells a village's own fields from a rival's" {
  with_server(() => {
    found("ash")
    expect send("ash", "claim B5").starts_with("You claimed B5, for ")
    expect send("ash", "map").contains("\n 5 | 50   50*  50   50 ")
    found("elm")
    expect send("elm", "map").contains("\n 5 | 50   50a  50   50 ")
  })
}

test "a claimed plot keeps its work, which only that village may then level" {
  with_server("--every 1h", () => {
    for name in ["ash", "elm"] { found(name) }
    expect send("elm", "DIG b9 Ea").starts_with("You dug B9 east, for 2 labor.")
    expect send("ash", "claim B9").starts_with("You claimed B9, for free.")
    expect send("ash", "map").contains("\n 9 | 38   38*> 38")
    expect send("elm", "level B9") == "No: B9 is a field of ash."
    expect send("ash", "level B9").starts_with("You leveled B9, for 2 labor.")
  })
}

test "when two villages claim a field at once, one gets it" {
  with_server(() => {
    names = ["ash", "elm"]
    for name in names { found(name) }
    replies = simulate(only: [], () => tasks.map(names, name => send(name, "claim F5")))
    expect replies.count(reply => reply.contains("You claimed F5")) == 1
    expect replies.count(reply => reply.contains("No: F5 is a field of")) == 1
  })
}

// ## Works

test "a bank where the die enters is refused and costs nothing, but a chute there is allowed" {
  with_server(() => {
    found("ash")
    bare_map = send("ash", "map")
    refusal = "No: the die enters on F1, so a bank there can't turn it."
    for line in ["bank F1", "try bank F1", "dig G5 east, bank F1"] {
      expect send("ash", line) == refusal
    }

    expect send("ash", "status").contains(" 8 labor") and send("ash", "map") == bare_map
    expect send("ash", "dig F1 east").starts_with("You dug F1 east, for 2 labor.")
    expect send("ash", "bank F1") == refusal
  })
}

test "a bank that was raised before its plot became the entry is crushed without turning the die" {
  with_server(() => {
    found("ash")
    expect send("ash", "rules").contains("there is crushed without turning it.")
    expect send("ash", "bank K1").starts_with("You banked K1, for 1 labor.")
    wait(31s)
    expect send("ash", "bank K1") == "No: the die enters on K1, so a bank there can't turn it."
    expect send("ash", "bank F1").starts_with("You banked F1, for 1 labor.")
    wait(40s)
    expect receive("ash").starts_with("""
      * The ridge rumbles. Descent 2 begins!
      *   south to K1  [6]  It crushes the works there.
      *   south to K2  [3]
      *   east  to L2  [5]
      """)
  })
}

test "a bank where the die enters can be leveled" {
  with_server(() => {
    found("ash")
    _ = send("ash", "bank K1")
    wait(31s)
    expect send("ash", "level K1").starts_with("You leveled K1, for 2 labor.")
  })
}

const valley_refusal = "No: the die stops on F16, so a chute there can't turn it."

test "a chute in the valley or off the map is refused and costs nothing, but others are allowed" {
  with_server("--every 1h", () => {
    found("ash")
    bare_map = send("ash", "map")
    for (line, refusal) in [
      ("dig A1 west", "No: a chute on A1 can't send the die west, off the mountain."),
      ("dig F1 north", "No: a chute on F1 can't send the die north, off the mountain."),
      ("dig G5 east, dig M5 east", "No: a chute on M5 can't send the die east, off the mountain."),
      ("dig F16 east", valley_refusal),
      ("dig F16 south", valley_refusal),
    ] {
      expect send("ash", line) == refusal and send("ash", "try {line}") == refusal
    }

    expect send("ash", "status").contains(" 8 labor") and send("ash", "map") == bare_map
    expect send("ash", "dig A5 east, dig F15 north, bank F16").contains(", for 5 labor.")
    expect send("ash", "rules").contains("can't dig one in row 16")
  })
}

test "a chute that can't work is refused as that, even on a rival's field or a plot that's built on" {
  with_server("--every 1h", () => {
    for name in ["birch", "ash"] { found(name) }
    _ = send("birch", "claim A5, bank F16")
    expect send("ash", "dig A5 west")
      == "No: a chute on A5 can't send the die west, off the mountain."
    expect send("ash", "dig A5 east") == "No: A5 is a field of birch."
    expect send("ash", "dig F16 east") == valley_refusal
  })
}

// ## All or nothing

test "a refused order is told why, and costs nothing" {
  with_server("--every 1h", () => {
    found("ash")
    for (line, refusal) in [
      ("claim N1", "No: a plot is a column and a row, from A1 to M16."),
      ("dig F5 up", "No: a direction is north, south, east or west. South is downhill."),
      ("claim F4", "No: F4 is bare rock. Try further down."),
      ("level F5", "No: there's nothing to level on F5."),
      ("bank B9, bank B9", "No: something is already built on B9. Level it first."),
      ("claim F8, claim F8", "No: F8 is a field of ash."),
    ] {
      expect write_bytes("ash", "{line}\n", 10s).bytes() == "{refusal}\n\n"
    }

    status = send("ash", "status")
    expect status.contains(" 8 labor") and status.contains("\nYour fields: none yet.")
  })
}

test "a village that's short of both grain and labor is told of the grain" {
  with_server("--every 1h", () => {
    found("ash")
    works = "dig A5 e, dig A6 e, dig A7 e, dig A8 e, bank A9"
    expect send("ash", works)
      == "No: that takes 1 more labor than you have. It returns after the descent."
    expect send("ash", "{works}, claim F8, claim F9")
      == "No: that takes 5 more grain than you have."
  })
}

test "orders that are refused partway change nothing" {
  with_server(() => {
    found("ash")
    bare_map = send("ash", "map")
    refused = each("claim A5, dig B5 e, bank B5", "claim A5, bank A6, claim A7")
    expect send("ash", refused).starts_with("No: ")
    expect send("ash", "map") == bare_map
    expect send("ash", "status").contains(" 8 labor")
  })
}

test "a rehearsal changes nothing, and shows what the orders would bring" {
  with_server(() => {
    found("ash")
    rehearsal = send("ash", "try claim E5, dig F4 w").lines()
    expect rehearsal[0] == "Suppose you claimed E5, dug F4 west, for 2 labor."
    expect rehearsal.has("Harvest: ash 2 (E5 2).")
    expect send("ash", "forecast").contains("Harvest: nothing for anyone.")
    expect send("ash", "status").contains(" 8 labor")
    expect send("ash", "try claim E5, claim E6") == "No: that takes 5 more grain than you have."

    _ = send("ash", "claim E5, dig F4 w")
    forecast = send("ash", "forecast").lines()
    expect forecast[..forecast.size - 2] == rehearsal[1..rehearsal.size - 2]
    expect forecast.last() == rehearsal.last()
  })
}

test "two connections can't spend the same labor" {
  with_server(() => {
    found("ash")
    _ = connect_as("ash again", village: "ash")
    (first, second) = simulate(
      only: [],
      () => tasks.all(
        () => send("ash", "dig A5 e, dig A6 e, dig A7 e"),
        () => send("ash again", "dig B5 e, dig B6 e, dig B7 e"),
      ),
    )
    expect [first, second].count(reply => reply.contains("for 6 labor.")) == 1
    expect [first, second].count(reply => reply.contains("No: that takes 4 more labor")) == 1
  })
}

test "whatever fails, orders are built and paid for together, and confirmed ones are kept" {
  // Recovering can take a minute, and a descent in that time would restore the labor.
  with_server("--every 1h", () => {
    found("ash")
    reply = simulate(() => send("ash", "dig A5 east, bank B5"))

    // The orders may still be on their way to the disk. A later one is confirmed only after them.
    _ = connect_as("ash again", village: "ash")
    expect send("ash again", "claim M16").starts_with("You claimed M16")

    status = send("ash again", "status")
    map = send("ash again", "map")
    was_saved = map.contains("\n 5 | 50>  50#  ") and status.contains(" 5 labor")
    was_dropped = map.contains("\n 5 | 50   50   ") and status.contains(" 8 labor")
    expect was_saved or (was_dropped and not reply.contains("You dug"))
  })
}
