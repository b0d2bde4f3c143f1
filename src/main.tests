// These tests run the real main on a simulated network, disk and clock.
import random
import tasks
import server/scenarios {
  checkpoint, close, kill, move_clock, power_loss, run_command, send_sigterm, set_disk_fault, start,
  wait, write_bytes,
}
import ./fixtures { missed_news, numbered_name }
import ./scenes/clients {
  ask, connect, connect_as, connect_from, forecast_faces, found, hear_descent, receive, send,
  skip_telling,
}
import ./scenes/replies { amount_of, cells_in, faces_in, faces_told, marks_in }
import ./scenes/server { start_server, with_server, with_stopped_server }

with scenarios

// ## Connections

test "a shutdown doesn't wait for an idle player" {
  with_server(() => {
    found("ash")
    since = checkpoint()
    send_sigterm()
    expect since.exit_codes() == [0]
    expect checkpoint().at - since.at < 1000
    expect receive("ash") == "Goodbye: the server is stopping."
  })
}

// ## The day's allowance of foundings

test "the server doesn't start with an allowance outside 1 to 1,000" {
  with_stopped_server(() => {
    ended = run_command("--listen 127.0.0.1:8090 --foundings {each("0", "1001", "-1", "many")}")
    expect ended.exit_code == 2 and ended.stderr.contains("--foundings") and ended.stdout == ""
  })
}

// ## Descents

test "the lookout shows the path, the faces and who will be paid" {
  with_server(() => {
    found("ash")
    _ = send("ash", "claim F8")
    forecast = send("ash", "forecast")
    expect forecast.starts_with("Descent 1 starts above column F, with 6 down, 2 to the south")
    expect forecast.contains("\n 8 |  .    .    .    .    .   @6*   . ")
    expect forecast.contains("\nHarvest: ash 6 (F8 6).")
    expect forecast.lines().all(line => line.size <= 80)
  })
}

// ## Looking further ahead

fn claim_l6_and_c7() {
  for (name, plot) in [("ash", "L6"), ("birch", "C7")] {
    found(name)
    expect send(name, "claim {plot}").starts_with("You claimed {plot}")
  }
}

test "a visitor can see the descent after the coming one" {
  with_server("--every 3m", () => {
    connect("visitor")
    expect send("visitor", "help").contains("\nforecast +2 ")
    forecast = send("visitor", "forecast +1")
    expect forecast.starts_with(
      "Descent 2 starts above column K, with 4 down, 6 to the south and 5 to the east.\n"
    )
    expect faces_in(forecast).map((plot, face) => "{plot} {face}").join(", ")
      == "K1 6, K2 3, L2 5, L3 1, L4 2, L5 6, L6 5, L7 1, L8 2, M8 4, M9 6, M10 3, M11 1, M12 4, "
        + "M13 6, K14 4, L14 2, M14 3, K15 1, K16 3"
    expect forecast.lines()[19..].join("\n") == """
      Harvest: nothing for anyone.
      That is 1 descent after the coming one.
      The die rolls in 3:00.
      Season 1 has 100 descents left.
      """
  })
}

test "looking ahead shows one descent's harvest, and is free, changes nothing and makes no news" {
  with_server("--every 1h", () => {
    claim_l6_and_c7()
    coming = send("ash", "forecast").lines()[..20].join("\n")
    expect coming.ends_with("\nHarvest: nothing for anyone.")

    // Any attempt to save would now get an error.
    set_disk_fault(:full, optional: true)
    next = send("ash", "forecast +1")
    expect next.contains("\nHarvest: ash 5 (L6 5).\n")
    expect cells_in(next)["L6"] == "@5*" and cells_in(next)["C7"] == ".b"
    expect send("ash", "forecast +2")
      .contains("\nHarvest: birch 6 (C7 6).\nThat is 2 descents after the coming one.\n")
    expect send("ash", "forecast +4").contains("\nHarvest: ash 2 (L6 2).\n")
    expect send("ash", "forecast +12").starts_with(
      "Descent 13 starts above column A, with 4 down, 1 to the south and 2 to the east.\n"
    )

    expect send("ash", "status").starts_with("You have 0 grain and 8 labor")
    expect send("ash", "forecast").starts_with(coming)
    expect receive("birch") == ""
  })
}

test "the descents in between crush the works that they meet, and turn the die" {
  with_server(() => {
    claim_l6_and_c7()
    _ = send("ash", "dig F2 east, dig G5 east, bank A9")
    next = send("ash", "forecast +1")
    expect next.starts_with(
      "Descent 2 starts above column K, with 5 down, 3 to the south and 1 to the east.\n"
    )
    expect next.contains("\nHarvest: ash 1 (L6 1).\n") and marks_in(next) == "L6* C7b A9#"
    expect send("ash", "forecast +2").contains("\nHarvest: birch 3 (C7 3).\n")
  })
}

test "a chute is on the map of the later descent that meets it, and on none after that" {
  with_server(() => {
    claim_l6_and_c7()
    _ = send("birch", "dig K2 south")
    next = send("birch", "forecast +1")
    expect cells_in(next)["K2"] == "@3v" and next.contains("\nHarvest: nothing for anyone.\n")
    path = faces_in(next)
    expect path.keys().join(" ").starts_with("K1 K2 K3 K4 K5 K6 K7 ") and path.has("K8")
    expect path.keys().last() == "J16" and path["J16"] == 2

    later = send("birch", "forecast +2")
    expect later.starts_with(
      "Descent 3 starts above column C, with 2 down, 6 to the south and 4 to the east.\n"
    )
    expect marks_in(later) == "L6a C7*"
  })
}

test "once a descent has begun, even during its telling, the lookout counts from the next" {
  with_server("--every 1h", () => {
    claim_l6_and_c7()
    _ = receive("ash")
    move_clock(1h)
    expect receive("ash") == "* The ridge rumbles. Descent 1 begins!"
    wait(each(0s, 1m))
    next = send("ash", "forecast +1")
    expect next.starts_with(
      "Descent 3 starts above column C, with 3 down, 6 to the south and 2 to the east.\n"
    )
    expect next.contains("\nHarvest: birch 6 (C7 6).\n")
  })
}

test "anything else after forecast is refused, and the connection stays open" {
  with_server(() => {
    connect("visitor")
    for rest in ["+0", "+13", "-1", "2", "+", "+x", "+1 +2"] {
      expect send("visitor", "forecast {rest}")
        == "No: write it like this: forecast, or forecast +1 to +12"
    }

    expect send("visitor", "forecast").starts_with("Descent 1 ")
  })
}

// ## News

test "a village hears when a rival changes the ground, and what that leaves it" {
  with_server(() => {
    found("ash")
    expect send("ash", "claim F8").ends_with("\nThe lookout expects 6 grain for you.")
    found("elm")
    expect receive("ash") == "* The village of elm is founded."

    _ = send("elm", "dig F4 w")
    expect receive("ash") == "* elm dug F4 west.\n* The lookout expects 0 grain for you."
    expect receive("elm") == ""
  })
}

test "a visitor watches the die tip by tip, and can skip to the end by typing" {
  with_server(() => {
    found("ash")
    _ = send("ash", "dig F2 west, bank E5, claim D5")
    connect("visitor")
    opening = write_bytes("visitor", "", 1m).bytes()
    expect opening == "* The ridge rumbles. Descent 1 begins!\n"
    expect receive("visitor") == "*   south to F1  [2]"
    expect receive("visitor") == "*   south to F2  [1]  It crushes the works there."

    rest = write_bytes("visitor", "villages\n", 1s).bytes().utf8_lossy()
    expect rest.contains("*   south to E4  [3]  It smashes the bank on E5.\n")
    expect rest.contains("*   south to D5  [2]  ash harvests 2!\n")
    expect rest.contains("* The die rests in the valley. Harvest: ash 2 (D5 2).\n")
    expect rest.ends_with("\n\n1. ash: 2 harvested, 1 field\n\n")
  })
}

test "an order given during the telling is for the next descent, and its news skips to the end" {
  with_server(() => {
    found("ash")
    _ = send("ash", "claim F8")
    connect("visitor")
    expect write_bytes("visitor", "", 1m).bytes() == "* The ridge rumbles. Descent 1 begins!\n"
    _ = send("ash", "dig F4 w")

    rest = receive("visitor")
    expect rest.contains("*   south to F8  [6]  ash harvests 6!\n")
    expect rest.ends_with("a new forecast.\n\n* ash dug F4 west.")
    expect send("ash", "map").contains(" 54< ")
    expect send("ash", "status").starts_with("You have 6 grain and 6 labor")
  })
}

test "an order that's saved together with a descent is answered with that descent's harvest" {
  with_server("--every 1h", () => {
    for name in ["ash", "elm"] { found(name) }
    _ = send("elm", "claim E5")

    // While the first order is being saved, the second and the descent queue up behind it.
    set_disk_fault(:slow(1s))
    _ = write_bytes("ash", "bank A1\n", 1ms)
    wait(100ms * each(0..5))
    _ = write_bytes("elm", "dig F4 w\n", 1ms)
    move_clock(1h)
    wait(30s)

    heard = receive("elm")
    expect heard.contains("Harvest: elm 2 (E5 2).")
    expect heard.contains("You dug F4 west, for 2 labor.\nThe lookout expects 2 grain for you.")
  })
}

test "a village's other connection gets a rival's news, but not its own" {
  with_server(() => {
    for name in ["ash", "elm"] { found(name) }
    _ = connect_as("ash again", village: "ash")
    _ = send("ash", "bank A1")
    _ = send("elm", "level A1")
    expect receive("ash again") == "* elm leveled A1.\n* The lookout expects 0 grain for you."
  })
}

// Founds a village on a new connection from that machine, and claims the plot two minutes from now.
fn found_and_claim(machine: Str, name: Str, plot: Str) -> Text {
  connect_from(machine, connection => {
    due = Clock.monotonic() + 2m
    _ = ask(edit connection, "found {name} tumbling-barn")
    _ = tasks.sleep(due - Clock.monotonic())
    ask(edit connection, "claim {plot}")
  })
}

test "when every village claims a field at once, a visitor hears all of it or is told that it hasn't" {
  set_time_limit(120s)
  count = each(50, 156)
  with_server("--every 1h --foundings 60", host: "0.0.0.0", () => {
    (receipts, _) = tasks.all(
      () => tasks.map_index(count, number => {
        plot = "{Char(u8(number % 13) + 'A')}{5 + number / 13}"
        found_and_claim("school{number % 3}", numbered_name(number), plot)
      }),
      () => {
        wait(90s)
        connect("visitor")

        // The claims queue up behind the first, and are saved together.
        set_disk_fault(:slow(1s))
      },
    )
    expect receipts.all(receipt => receipt.starts_with("You claimed "))

    heard = write_bytes("visitor", "villages\n", 10s).bytes().utf8_lossy().lines()
    claims = heard.count(line => line.contains(" claimed "))
    expect if count == 50 { claims == 50 } else { 100 <= claims < 156 }
    expect heard.count(line => line == missed_news) == Int(claims < count)
    expect heard.last_items(21)[0].starts_with("1. aaaa: ")
  })
}

// ## Seasons

test "a season has 100 descents by default, as even the first visitor to a slow server is told" {
  with_stopped_server(() => {
    set_disk_fault(:slow(200ms))
    since = checkpoint()
    start_server(options: "")
    scenarios.wait_for(1m, () => since.output().contains("listening on"))
    connect("visitor")
    expect send("visitor", "forecast").ends_with("\nSeason 1 has 100 descents left.")
  })
}

test "the server doesn't start with a season outside 1 to 10,000" {
  with_stopped_server(() => {
    ended =
      run_command("--listen 127.0.0.1:8090 --season {each("0", "10001", "-1", "1.5", "long")}")
    expect ended.exit_code == 2 and ended.stderr.contains("--season") and ended.stdout == ""
  })
}

test "each reply that says when the die rolls then says how many descents are left" {
  with_server("--every 1h --season 2", () => {
    found("ash")
    for left in ["1 has 2 descents", "1 has 1 descent", "2 has 2 descents"] {
      for line in ["status", "forecast", "try bank B9", "login ash tumbling-barn"] {
        ending = send("ash", line).lines().last_items(2)
        expect ending[0].starts_with("The die rolls in ") and ending[1] == "Season {left} left."
      }

      _ = hear_descent("ash")
    }
  })
}

test "a restart with another length affects only later seasons" {
  with_server("--every 1h --season 3", () => {
    connect("early")
    _ = hear_descent("early")
    start_server("--every 1h --season 1")
    connect("late")
    for left in ["1 has 2 descents", "1 has 1 descent", "2 has 1 descent", "3 has 1 descent"] {
      expect send("late", "forecast").ends_with("\nSeason {left} left.")
      _ = hear_descent("late")
    }
  })
}

// Plays a season of two descents up to its last, which will leave ash with 6 and birch with 5.
fn play_until_last_descent() {
  for name in ["ash", "birch"] { found(name) }
  _ = send("ash", "claim F8, bank A9")
  _ = send("birch", "claim L6")
  expect hear_descent("ash").contains("Harvest: ash 6 (F8 6).")
  expect send("ash", "claim F9").starts_with("You claimed F9, for 5 grain.")
  expect send("ash", "forecast").contains("\nHarvest: birch 5 (L6 5).\n")
}

test "a season's last descent pays, and then the land and the grain are gone" {
  with_server("--every 1h --season 2", () => {
    connect("visitor")
    bare_map = send("visitor", "map")
    play_until_last_descent()
    _ = send("ash", "dig A10 east")
    _ = hear_descent("ash")

    expect send("visitor", "map") == bare_map
    expect send("ash", "status").starts_with("You have 0 grain and 8 labor, ")
    expect send("birch", "status") == """
      You have 0 grain and 8 labor, and have harvested 0 this season and 5 in all.
      Your fields: none yet. The first is free, as in: claim F8
      In season 1 you harvested 5, for place 2.
      The die rolls in 59:59.
      Season 2 has 2 descents left.
      """
  })
}

test "in the next season a first field is free again, and the die carries on" {
  with_server("--every 1h --season 2", () => {
    play_until_last_descent()
    _ = hear_descent("ash")
    expect send("birch", "try claim F8").starts_with("Suppose you claimed F8, for free.")
    expect send("birch", "claim C7").starts_with("You claimed C7, for free.")
    expect send("ash", "claim H6").starts_with("You claimed H6, for free.")

    expect hear_descent("ash").contains("Descent 3 begins!\n*   south to C1  [6]\n")
    expect send("ash", "villages")
      == "1. birch: 6 harvested, 1 field\n2. ash: 0 harvested, 1 field, 1 win"

    expect hear_descent("ash").contains("Harvest: ash 4 (H6 4).")
    expect send("ash", "status").contains(" 0 this season and 10 in all.")
    expect send("birch", "status").contains(" 0 this season and 11 in all.")
    expect send("ash", "seasons")
      == "Season 2 was won by birch, with 6.\nSeason 1 was won by ash, with 6."
  })
}

test "everyone hears who harvested most, however much they spent, right after the last descent" {
  with_server("--every 1h --season 2", () => {
    play_until_last_descent()
    connect("visitor")
    for heard in [hear_descent("ash"), skip_telling("birch"), skip_telling("visitor")] {
      expect heard.count("* Season ") == 2 and heard.ends_with("""
        * The die rests in the valley. Harvest: birch 5 (L6 5).
        * Everyone's labor returns, and the lookout has a new forecast.
        * Season 1 was won by ash, with 6.
        * Season 2 begins. The land is clear, and a first field is free.
        """)
    }

    expect send("visitor", "seasons") == "Season 1 was won by ash, with 6."
  })
}

test "villages that tie each win, counting the last descent" {
  with_server("--every 1h --season 2", () => {
    for (name, plot) in [("birch", "F7"), ("ash", "L6"), ("cedar", "F6"), ("dale", "A5")] {
      found(name)
      _ = send(name, "claim {plot}")
    }

    _ = hear_descent("ash")
    expect hear_descent("ash").contains("\n* Season 1 was won by ash, birch, with 5.\n")
    expect send("ash", "villages") == """
      1. ash: 0 harvested, 0 fields, 1 win
      2. birch: 0 harvested, 0 fields, 1 win
      3. cedar: 0 harvested, 0 fields
      4. dale: 0 harvested, 0 fields
      """
    for name in ["ash", "birch"] {
      expect send(name, "status").contains("\nIn season 1 you harvested 5, for place 1.\n")
    }

    expect send("cedar", "status").contains("\nIn season 1 you harvested 1, for place 3.\n")
    expect not send("dale", "status").contains("In season")
  })
}

test "a season with no harvest has no winner, and an order during its telling is for the next" {
  with_server("--every 1h --season 1", () => {
    found("ash")
    move_clock(1h)
    expect receive("ash") == "* The ridge rumbles. Descent 1 begins!"
    expect receive("ash") == "*   south to F1  [2]"
    opening = write_bytes("ash", "claim L5\n", 1ms).bytes().utf8_lossy()
    wait(1s)
    expect "{opening}{receive("ash")}".trim().ends_with("""
      * Season 1 had no winner.
      * Season 2 begins. The land is clear, and a first field is free.

      You claimed L5, for free.
      The lookout expects 6 grain for you.
      """)
    expect send("ash", "seasons") == "Nobody has won a season yet."

    expect hear_descent("ash").contains("Harvest: ash 6 (L5 6).")
    expect hear_descent("ash").contains("\n* Season 3 had no winner.\n")
    expect send("ash", "seasons") == "Season 2 was won by ash, with 6."
    expect send("ash", "status").contains("\nIn season 2 you harvested 6, for place 1.\n")
    expect send("ash", "status").ends_with("\nSeason 4 has 1 descent left.")
  })
}

test "the latest ten seasons that were won are listed, newest first" {
  with_server("--every 1h --season 1", () => {
    found("ash")
    var heard = List<Text>()
    for _ in 0..12 {
      plot = forecast_faces("ash").keys().last() else panic("the die always lands")
      _ = send("ash", "claim {plot}")
      heard.push(hear_descent("ash").lines().last_items(2)[0].trim_prefix("* "))
    }

    expect heard[11] == "Season 12 was won by ash, with 4."
    expect heard[2] == "Season 3 was won by ash, with 3."
    expect send("ash", "seasons") == heard[2..].reversed().join("\n")
    expect send("ash", "status").contains(" 0 this season and 35 in all.")
    expect send("ash", "villages") == "1. ash: 0 harvested, 0 fields, 12 wins"
  })
}

test "the lookout sees the fields and works up to a season's last descent, and clear land after it" {
  with_server("--every 1h --season 2", () => {
    claim_l6_and_c7()
    _ = send("birch", "dig C2 east")
    last = send("ash", "forecast +1")
    expect marks_in(last) == "C2> L6* C7b" and last.contains("\nHarvest: ash 5 (L6 5).\n")

    // Without a season's end, the chute would turn this descent.
    beyond = send("ash", "forecast +2")
    expect marks_in(beyond) == "" and faces_in(beyond)["C7"] == 6
    expect beyond.contains("\nHarvest: nothing for anyone.\n")
    expect beyond.ends_with("\nSeason 1 has 2 descents left.")

    for _ in 0..2 { _ = hear_descent("ash") }
    expect faces_told(hear_descent("ash")) == faces_in(beyond)
  })
}

// Expects what play_until_last_descent's game has once its first season has ended.
fn expect_one_ending() {
  for (name, harvest, place) in [("ash", 6, 1), ("birch", 5, 2)] {
    status = connect_as("{name} again", village: name)
    expect status.ends_with("\nSeason 2 has 2 descents left.") and status.contains("""
      You have 0 grain and 8 labor, and have harvested 0 this season and {harvest} in all.
      Your fields: none yet. The first is free, as in: claim F8
      In season 1 you harvested {harvest}, for place {place}.
      """)
  }

  expect send("ash again", "seasons") == "Season 1 was won by ash, with 6."
  expect send("ash again", "villages")
    == "1. ash: 0 harvested, 0 fields, 1 win\n2. birch: 0 harvested, 0 fields"
}

test "whenever the server is killed near a season's last descent, the season ends once" {
  set_time_limit(120s)
  with_server("--every 1h --season 2", () => {
    play_until_last_descent()
    set_disk_fault(:slow(200ms), optional: true)
    move_clock(1h)
    wait(100ms * each(0..8))
    if each(true, false) { kill() } else { power_loss() }
    set_disk_fault(:ok)
    start([])
    wait(2s)
    expect_one_ending()
  })
}

test "whatever fails during a season's last descent, the season ends once" {
  set_time_limit(120s)
  with_server("--every 1h --season 2", () => {
    play_until_last_descent()
    move_clock(1h - 3s)
    simulate(() => wait(3s))
    wait(6s)
    expect_one_ending()
  })
}

test "a claim that races a season's end is wholly in that season or in the next" {
  with_server("--every 1h --season 1", () => {
    for name in ["ash", "elm"] { found(name) }
    set_disk_fault(:slow(200ms))
    move_clock(1h)
    wait(50ms * each(0..6))
    _ = simulate(
      only: [],
      () => tasks.all(() => send("ash", "claim F8"), () => send("elm", "claim F7")),
    )
    wait(2s)

    for (name, plot, face) in [("ash", "F8", 6), ("elm", "F7", 5)] {
      status = connect_as("{name} again", village: name)
      came_first = status.contains(" 0 this season and {face} in all.\nYour fields: none yet.")
      came_after = status.contains(" 0 this season and 0 in all.\nYour fields: {plot}\n")
      expect status.contains("You have 0 grain") and (came_first or came_after)
    }
  })
}

// ## A whole game

// A player's own books, kept only from receipts and forecasts.
data Books {
  name: Text,
  grain: Int = 0,
  labor: Int = 8,
  harvested: Int = 0,
  season_harvest: Int = 0,
  fields: List<Text> = [],
  placing: Text = "",
}

fn Books.check(self) {
  fields = if @fields.is_empty() {
    "none yet. The first is free, as in: claim F8"
  } else {
    @fields.join(" ")
  }

  expect send(@name, "status").starts_with(
    "You have {@grain} grain and {@labor} labor, "
      + "and have harvested {@season_harvest} this season and {@harvested} in all.\n"
      + "Your fields: {fields}\n{@placing}The die rolls in "
  )
}

// Gives one or two orders for plots on the die's path.
fn Books.play(edit self, edit rng: random.Rng) {
  faces = forecast_faces("ash")
  map = send(@name, "map")
  orders = List.filled_by(1 + rng.below(2), _ => {
    forms = ["claim _", "claim _", "bank _", "level _", "dig _ e", "dig _ w", "dig _ n"]
    forms[rng.below(forms.size)].replace("_", faces.keys()[rng.below(faces.size)])
  })

  rehearsal = send(@name, "try {orders.join(", ")}").lines()[0]
  receipt = send(@name, orders.join(", ")).lines()[0]
  expect rehearsal.replace("Suppose you", "You") == receipt
  if receipt.starts_with("No: ") {
    expect send(@name, "map") == map and forecast_faces("ash") == faces
    return
  }

  claimed = orders.filter_map(order => order.strip_prefix("claim "))
  if claimed.size == orders.size { expect forecast_faces("ash") == faces }
  for plot in claimed { @fields.push(plot) }
  @grain -= amount_of("grain", receipt)
  @labor -= amount_of("labor", receipt)
}

fn close_books(edit players: [Books], number: Int) {
  harvests = players.map(books => books.season_harvest)
  for edit books in players {
    harvest = books.season_harvest
    place = 1 + harvests.count(other => other > harvest)
    if harvest > 0 {
      books.placing = "In season {number} you harvested {harvest}, for place {place}.\n"
    }

    books = Books { name: books.name, harvested: books.harvested, placing: books.placing }
  }
}

test "over several descents and a power failure, players get just what they were told" (seed: u32) {
  set_time_limit(120s)
  length = each(2, 100)
  with_server("--every 1h --season {length}", () => {
    var rng = random.new(seed)
    var players = [Books { name: "ash" }, Books { name: "elm" }]
    for books in players { found(books.name) }
    failing_round = rng.below(5)
    for round in 0..5 {
      for _ in 0..5 { players[rng.below(2)].play(edit rng) }

      faces = forecast_faces("ash")
      if round == failing_round {
        power_loss()
        start([])
        for books in players {
          close(books.name)
          _ = connect_as(books.name, village: books.name)
        }
      }

      for books in players { books.check() }
      expect faces_told(hear_descent("ash")) == faces
      for edit books in players {
        harvest = books.fields.sum(plot => faces.get(plot) else 0)
        books.grain += harvest
        books.harvested += harvest
        books.season_harvest += harvest
        books.labor = 8
      }

      if (round + 1) % length == 0 { close_books(edit players, (round + 1) / length) }
      for books in players { books.check() }
    }
  })
}

test "if nobody gives an order, the next 12 descents are just as the lookout foresaw" (seed: u32) {
  set_time_limit(120s)
  with_server("--every 1h --season {each(5, 100)}", () => {
    var rng = random.new(seed)
    for name in ["ash", "elm"] {
      found(name)
      for form in ["claim _", "bank _", "bank _", "dig _ e", "dig _ w", "dig _ n"] {
        path = faces_in(send(name, "forecast +{1 + rng.below(12)}")).keys()
        _ = send(name, form.replace("_", path[rng.below(path.size)]))
      }
    }

    foreseen = List.filled_by(12, index => send("ash", "forecast +{index + 1}"))
    _ = hear_descent("ash")
    for forecast in foreseen {
      lines = forecast.lines()
      expect send("ash", "forecast").lines()[..20] == lines[..20]
      expect hear_descent("ash").contains("* The die rests in the valley. {lines[19]}\n")
    }
  })
}

// ## The order of replies and news

// Reads all that a player was sent, from the top, and holds each line to the ones before it.
fn check_transcript(name: Str, transcript: Str) {
  var descents = 0, grain = 0, labor = 8
  var promised_grain: Int? = none
  for line in transcript.lines() {
    if line.contains("The lookout expects ") {
      promised_grain = grain + amount_of("grain", line)
    } else if line.starts_with("You have ") {
      expect line.starts_with("You have {grain} grain and {labor} labor")
    } else if line.starts_with("You ") {
      labor -= amount_of("labor", line)
    } else if line.starts_with("Descent ") {
      expect line.starts_with("Descent {descents + 1} ")
    } else if line.cut_text(" {name} harvests ").1 is some(face) {
      grain += Int(face[0] - '0')
    } else if line.starts_with("* The die rests") {
      expect promised_grain == grain
      descents += 1
      labor = 8
    }
  }

  expect descents == 1
}

test "however requests race the die, replies and news come in the order of events" (seed: u32) {
  set_time_limit(120s)
  with_server("--every 1h", () => {
    var rng = random.new(seed), transcripts = Map<Text, Text>()
    names = ["ash", "elm"]
    for name in names { found(name) }
    transcripts["ash"] = "{send("ash", "claim F8")}\n"
    transcripts["elm"] = "{send("elm", "claim E5")}\n"

    set_disk_fault(:slow(300ms * rng.below(5)))
    due_turn = rng.below(10)
    for turn in 0..10 {
      if turn == due_turn { move_clock(1h) }
      name = names[rng.below(2)]
      lines = ["dig F4 w", "level F4", "bank F7", "bank A{turn + 1}", "status", "forecast"]
      line = lines[rng.below(lines.size)]
      transcripts[name].add(write_bytes(name, "{line}\n", 1ms).bytes().utf8_lossy())
      wait(100ms * rng.below(4))
    }

    wait(1m)
    for name in names {
      check_transcript(name, "{transcripts[name]}{receive(name)}\n{send(name, "status")}")
    }
  })
}
