// How a season is counted off, and how it ends.
import tasks
import server/scenarios { kill, move_clock, power_loss, set_disk_fault, start, wait, write_bytes }
import ./clients {
  connect, connect_as, forecast_faces, found, hear_descent, receive, send, skip_telling,
}
import ./server { start_server, with_server }

with scenarios

// ## A season's length

test "each reply that says when the die rolls then says how many descents are left" {
  with_server("--every 1h --season 2", () => {
    found("ash")
    for left in ["1 has 2 descents", "1 has 1 descent", "2 has 2 descents"] {
      for line in ["status", "forecast", "try bank B9", "login ash tumbling-barn"] {
        ending = send("ash", line).lines().last_items(2)
        expect ending[0].starts_with("The die rolls in ") and ending[1] == "Season {left} left."
      }

      _ = hear_descent("ash")
    }
  })
}

test "a restart with another length affects only later seasons" {
  with_server("--every 1h --season 3", () => {
    connect("early")
    _ = hear_descent("early")
    start_server("--every 1h --season 1")
    connect("late")
    for left in ["1 has 2 descents", "1 has 1 descent", "2 has 1 descent", "3 has 1 descent"] {
      expect send("late", "forecast").ends_with("\nSeason {left} left.")
      _ = hear_descent("late")
    }
  })
}

// ## A season's end

// Plays a season of two descents up to its last, which will leave ash with 6 and birch with 5.
fn play_until_last_descent() {
  for name in ["ash", "birch"] { found(name) }
  _ = send("ash", "claim F8, bank A9")
  _ = send("birch", "claim L6")
  expect hear_descent("ash").contains("Harvest: ash 6 (F8 6).")
  expect send("ash", "claim F9").starts_with("You claimed F9, for 5 grain.")
  expect send("ash", "forecast").contains("\nHarvest: birch 5 (L6 5).\n")
}

test "a season's last descent pays, and then the land and the grain are gone" {
  with_server("--every 1h --season 2", () => {
    connect("visitor")
    bare_map = send("visitor", "map")
    play_until_last_descent()
    _ = send("ash", "dig A10 east")
    _ = hear_descent("ash")

    expect send("visitor", "map") == bare_map
    expect send("ash", "status").starts_with("You have 0 grain and 8 labor, ")
    expect send("birch", "status") == """
      You have 0 grain and 8 labor, and have harvested 0 this season and 5 in all.
      Your fields: none yet. The first is free, as in: claim F8
      In season 1 you harvested 5, for place 2.
      The die rolls in 59:59.
      Season 2 has 2 descents left.
      """
  })
}

test "in the next season a first field is free again, and the die carries on" {
  with_server("--every 1h --season 2", () => {
    play_until_last_descent()
    _ = hear_descent("ash")
    expect send("birch", "try claim F8").starts_with("Suppose you claimed F8, for free.")
    expect send("birch", "claim C7").starts_with("You claimed C7, for free.")
    expect send("ash", "claim H6").starts_with("You claimed H6, for free.")

    expect hear_descent("ash").contains("Descent 3 begins!\n*   south to C1  [6]\n")
    expect send("ash", "villages")
      == "1. birch: 6 harvested, 1 field\n2. ash: 0 harvested, 1 field, 1 win"

    expect hear_descent("ash").contains("Harvest: ash 4 (H6 4).")
    expect send("ash", "status").contains(" 0 this season and 10 in all.")
    expect send("birch", "status").contains(" 0 this season and 11 in all.")
    expect send("ash", "seasons")
      == "Season 2 was won by birch, with 6.\nSeason 1 was won by ash, with 6."
  })
}

test "everyone hears who harvested most, however much they spent, right after the last descent" {
  with_server("--every 1h --season 2", () => {
    play_until_last_descent()
    connect("visitor")
    for heard in [hear_descent("ash"), skip_telling("birch"), skip_telling("visitor")] {
      expect heard.count("* Season ") == 2 and heard.ends_with("""
        * The die rests in the valley. Harvest: birch 5 (L6 5).
        * Everyone's labor returns, and the lookout has a new forecast.
        * Season 1 was won by ash, with 6.
        * Season 2 begins. The land is clear, and a first field is free.
        """)
    }

    expect send("visitor", "seasons") == "Season 1 was won by ash, with 6."
  })
}

test "villages that tie each win, counting the last descent" {
  with_server("--every 1h --season 2", () => {
    for (name, plot) in [("birch", "F7"), ("ash", "L6"), ("cedar", "F6"), ("dale", "A5")] {
      found(name)
      _ = send(name, "claim {plot}")
    }

    _ = hear_descent("ash")
    expect hear_descent("ash").contains("\n* Season 1 was won by ash, birch, with 5.\n")
    expect send("ash", "villages") == """
      1. ash: 0 harvested, 0 fields, 1 win
      2. birch: 0 harvested, 0 fields, 1 win
      3. cedar: 0 harvested, 0 fields
      4. dale: 0 harvested, 0 fields
      """
    for name in ["ash", "birch"] {
      expect send(name, "status").contains("\nIn season 1 you harvested 5, for place 1.\n")
    }

    expect send("cedar", "status").contains("\nIn season 1 you harvested 1, for place 3.\n")
    expect not send("dale", "status").contains("In season")
  })
}

test "a season with no harvest has no winner, and an order during its telling is for the next" {
  with_server("--every 1h --season 1", () => {
    found("ash")
    move_clock(1h)
    expect receive("ash") == "* The ridge rumbles. Descent 1 begins!"
    expect receive("ash") == "*   south to F1  [2]"
    opening = write_bytes("ash", "claim L5\n", 1ms).bytes().utf8_lossy()
    wait(1s)
    expect "{opening}{receive("ash")}".trim().ends_with("""
      * Season 1 had no winner.
      * Season 2 begins. The land is clear, and a first field is free.

      You claimed L5, for free.
      The lookout expects 6 grain for you.
      """)
    expect send("ash", "seasons") == "Nobody has won a season yet."

    expect hear_descent("ash").contains("Harvest: ash 6 (L5 6).")
    expect hear_descent("ash").contains("\n* Season 3 had no winner.\n")
    expect send("ash", "seasons") == "Season 2 was won by ash, with 6."
    expect send("ash", "status").contains("\nIn season 2 you harvested 6, for place 1.\n")
    expect send("ash", "status").ends_with("\nSeason 4 has 1 descent left.")
  })
}

test "the latest ten seasons that were won are listed, newest first" {
  with_server("--every 1h --season 1", () => {
    found("ash")
    var heard = List<Text>()
    for _ in 0..12 {
      plot = forecast_faces("ash").keys().last() else panic("the die always lands")
      _ = send("ash", "claim {plot}")
      heard.push(hear_descent("ash").lines().last_items(2)[0].trim_prefix("* "))
    }

    expect heard[11] == "Season 12 was won by ash, with 4."
    expect heard[2] == "Season 3 was won by ash, with 3."
    expect send("ash", "seasons") == heard[2..].reversed().join("\n")
    expect send("ash", "status").contains(" 0 this season and 35 in all.")
    expect send("ash", "villages") == "1. ash: 0 harvested, 0 fields, 12 wins"
  })
}

// ## Failures and races

// Expects what play_until_last_descent's game has once its first season has ended.
fn expect_one_ending() {
  for (name, harvest, place) in [("ash", 6, 1), ("birch", 5, 2)] {
    status = connect_as("{name} again", village: name)
    expect status.ends_with("\nSeason 2 has 2 descents left.") and status.contains("""
      You have 0 grain and 8 labor, and have harvested 0 this season and {harvest} in all.
      Your fields: none yet. The first is free, as in: claim F8
      In season 1 you harvested {harvest}, for place {place}.
      """)
  }

  expect send("ash again", "seasons") == "Season 1 was won by ash, with 6."
  expect send("ash again", "villages")
    == "1. ash: 0 harvested, 0 fields, 1 win\n2. birch: 0 harvested, 0 fields"
}

test "whenever the server is killed near a season's last descent, the season ends once" {
  set_time_limit(120s)
  with_server("--every 1h --season 2", () => {
    play_until_last_descent()
    set_disk_fault(:slow(200ms), optional: true)
    move_clock(1h)
    wait(100ms * each(0..8))
    if each(true, false) { kill() } else { power_loss() }
    set_disk_fault(:ok)
    start([])
    wait(2s)
    expect_one_ending()
  })
}

test "whatever fails during a season's last descent, the season ends once" {
  set_time_limit(120s)
  with_server("--every 1h --season 2", () => {
    play_until_last_descent()
    move_clock(1h - 3s)
    simulate(() => wait(3s))
    wait(6s)
    expect_one_ending()
  })
}

test "a claim that races a season's end is wholly in that season or in the next" {
  with_server("--every 1h --season 1", () => {
    for name in ["ash", "elm"] { found(name) }
    set_disk_fault(:slow(200ms))
    move_clock(1h)
    wait(50ms * each(0..6))
    _ = simulate(
      only: [],
      () => tasks.all(() => send("ash", "claim F8"), () => send("elm", "claim F7")),
    )
    wait(2s)

    for (name, plot, face) in [("ash", "F8", 6), ("elm", "F7", 5)] {
      status = connect_as("{name} again", village: name)
      came_first = status.contains(" 0 this season and {face} in all.\nYour fields: none yet.")
      came_after = status.contains(" 0 this season and 0 in all.\nYour fields: {plot}\n")
      expect status.contains("You have 0 grain") and (came_first or came_after)
    }
  })
}
