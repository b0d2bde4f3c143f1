// When the die rolls, and what it pays.
import server/scenarios {
  checkpoint, move_clock, power_loss, set_disk_fault, start, wait, write_bytes,
}
import ./clients { connect, connect_as, forecast_faces, found, receive, send }
import ./server { with_server }

with scenarios

test "the die rolls on time, and pays what was forecast" {
  with_server(() => {
    for name in ["ash", "elm"] { found(name) }
    _ = send("elm", "claim F8")
    wait(25s)
    expect send("elm", "status").contains("harvested 0 this season and 0 in all")
    wait(5s)
    expect send("elm", "status").contains("You have 6 grain")
    expect send("elm", "villages") == "1. elm: 6 harvested, 1 field\n2. ash: 0 harvested, 0 fields"
  })
}

test "after a day's downtime, the die rolls at once, and only once" {
  with_server(() => {
    found("ash")
    _ = send("ash", "claim F8")
    power_loss()
    move_clock(24h)
    start([])
    wait(2s)
    expect connect_as("ash again", village: "ash").contains("harvested 6 this season and 6 in all")
    expect send("ash again", "forecast").starts_with("Descent 2 ")
  })
}

test "a clock that's set back delays the die by a minute at most, if the interval is shorter" {
  with_server(() => {
    connect("visitor")
    move_clock(each(-10s, -59s, -61s, -24h))
    expect write_bytes("visitor", "", 91s).bytes() == "* The ridge rumbles. Descent 1 begins!\n"
  })
}

test "a chute that's dug as the die rolls counts wholly for that descent or for the next" {
  with_server("--every 1h", () => {
    found("ash")
    _ = send("ash", "claim F8")
    set_disk_fault(:slow(200ms))
    move_clock(1h)
    wait(50ms * each(0..6))
    reply = simulate(only: [], () => send("ash", "dig F4 w"))
    wait(2s)
    expect "{reply}{receive("ash")}".contains("You dug F4 west, for 2 labor.")

    status = send("ash", "status")
    is_standing = send("ash", "map").contains(" 54< ")
    came_first = status.starts_with("You have 0 grain and 8 labor") and not is_standing
    came_after = status.starts_with("You have 6 grain and 6 labor") and is_standing
    expect came_first or came_after
  })
}

test "whatever fails during a descent, the field is paid exactly once" {
  with_server(() => {
    found("ash")
    _ = send("ash", "claim F8")
    wait(28s)
    simulate(() => wait(3s))
    wait(6s)

    // Descents 2 and 3 miss F8, so it doesn't matter if recovering took a while.
    expect connect_as("ash again", village: "ash").contains("harvested 6 this season and 6 in all")
  })
}

test "a descent that can't be saved waits until it can" {
  with_server(() => {
    found("ash")
    _ = send("ash", "claim F8")
    set_disk_fault(:full)
    wait(40s)
    expect send("ash", "status").ends_with(
      "0 in all.\nYour fields: F8\nThe die is about to roll.\nSeason 1 has 100 descents left."
    )

    set_disk_fault(:ok)
    wait(6s)
    expect send("ash", "status").contains("harvested 6 this season and 6 in all")
  })
}

test "while nobody gives an order, the works, the labor and the next descent stay as they are" {
  with_server("--every 1h", () => {
    names = ["ash", "birch", "cedar", "dale", "elm"]
    started = checkpoint().at
    for name in names {
      found(name)
      banks = List.filled_by(8, row => "bank {name[..1]}{row + 1}")
      expect send(name, banks.join(", ")).contains(", for 8 labor.")
    }

    map = send("ash", "map")
    faces = forecast_faces("ash")
    expect map.lines()[1..17].sum(line => line.count("#")) == 40

    // This ends in the middle of a second, since the countdown is rounded up.
    wait(30m + 500ms - Duration.from_ms(checkpoint().at - started))
    expect send("ash", "status")
      .ends_with("The die rolls in 30:00.\nSeason 1 has 100 descents left.")
    expect send("ash", "map") == map and forecast_faces("ash") == faces
    for name in names { expect send(name, "status").contains(" 0 labor") }
  })
}
