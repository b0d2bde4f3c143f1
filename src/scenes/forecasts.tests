// What the lookout shows of the coming descent, and of later ones.
import random
import server/scenarios { move_clock, set_disk_fault, wait }
import ./clients { connect, found, hear_descent, receive, send }
import ./replies { cells_in, faces_in, faces_told, marks_in }
import ./server { with_server }

with scenarios

fn claim_l6_and_c7() {
  for (name, plot) in [("ash", "L6"), ("birch", "C7")] {
    found(name)
    expect send(name, "claim {plot}").starts_with("You claimed {plot}")
  }
}

test "the lookout shows the path, the faces and who will be paid" {
  with_server(() => {
    found("ash")
    _ = send("ash", "claim F8")
    forecast = send("ash", "forecast")
    expect forecast.starts_with("Descent 1 starts above column F, with 6 down, 2 to the south")
    expect forecast.contains("\n 8 |  .    .    .    .    .   @6*   . ")
    expect forecast.contains("\nHarvest: ash 6 (F8 6).")
    expect forecast.lines().all(line => line.size <= 80)
  })
}

test "the map and the forecast each have a legend" {
  with_server("--every 1h", () => {
    connect("visitor")
    marks = "* your field  a-z a rival's  ? deserted  < > v ^ chute  # bank"
    expect send("visitor", "map").lines().last() == "42 height  {marks}"

    forecast = send("visitor", "forecast").lines()
    expect forecast[17].starts_with("16 |") and forecast[18] == "@6 face down  {marks}"
  })
}

test "a visitor can see the descent after the coming one" {
  with_server("--every 3m", () => {
    connect("visitor")
    expect send("visitor", "help").contains("\nforecast +2 ")
    forecast = send("visitor", "forecast +1")
    expect forecast.starts_with(
      "Descent 2 starts above column K, with 4 down, 6 to the south and 5 to the east.\n"
    )
    expect faces_in(forecast).map((plot, face) => "{plot} {face}").join(", ")
      == "K1 6, K2 3, L2 5, L3 1, L4 2, L5 6, L6 5, L7 1, L8 2, M8 4, M9 6, M10 3, M11 1, M12 4, "
        + "M13 6, K14 4, L14 2, M14 3, K15 1, K16 3"
    expect forecast.lines()[19..].join("\n") == """
      Harvest: nothing for anyone.
      That is 1 descent after the coming one.
      The die rolls in 3:00.
      Season 1 has 100 descents left.
      """
  })
}

test "looking ahead shows one descent's harvest, and is free, changes nothing and makes no news" {
  with_server("--every 1h", () => {
    claim_l6_and_c7()
    coming = send("ash", "forecast").lines()[..20].join("\n")
    expect coming.ends_with("\nHarvest: nothing for anyone.")

    // Any attempt to save would now get an error.
    set_disk_fault(:full, optional: true)
    next = send("ash", "forecast +1")
    expect next.contains("\nHarvest: ash 5 (L6 5).\n")
    expect cells_in(next)["L6"] == "@5*" and cells_in(next)["C7"] == ".b"
    expect send("ash", "forecast +2")
      .contains("\nHarvest: birch 6 (C7 6).\nThat is 2 descents after the coming one.\n")
    expect send("ash", "forecast +4").contains("\nHarvest: ash 2 (L6 2).\n")
    expect send("ash", "forecast +12").starts_with(
      "Descent 13 starts above column A, with 4 down, 1 to the south and 2 to the east.\n"
    )

    expect send("ash", "status").starts_with("You have 0 grain and 8 labor")
    expect send("ash", "forecast").starts_with(coming)
    expect receive("birch") == ""
  })
}

test "the descents in between crush the works that they meet, and turn the die" {
  with_server(() => {
    claim_l6_and_c7()
    _ = send("ash", "dig F2 east, dig G5 east, bank A9")
    next = send("ash", "forecast +1")
    expect next.starts_with(
      "Descent 2 starts above column K, with 5 down, 3 to the south and 1 to the east.\n"
    )
    expect next.contains("\nHarvest: ash 1 (L6 1).\n") and marks_in(next) == "L6* C7b A9#"
    expect send("ash", "forecast +2").contains("\nHarvest: birch 3 (C7 3).\n")
  })
}

test "a chute is on the map of the later descent that meets it, and on none after that" {
  with_server(() => {
    claim_l6_and_c7()
    _ = send("birch", "dig K2 south")
    next = send("birch", "forecast +1")
    expect cells_in(next)["K2"] == "@3v" and next.contains("\nHarvest: nothing for anyone.\n")
    path = faces_in(next)
    expect path.keys().join(" ").starts_with("K1 K2 K3 K4 K5 K6 K7 ") and path.has("K8")
    expect path.keys().last() == "J16" and path["J16"] == 2

    later = send("birch", "forecast +2")
    expect later.starts_with(
      "Descent 3 starts above column C, with 2 down, 6 to the south and 4 to the east.\n"
    )
    expect marks_in(later) == "L6a C7*"
  })
}

test "once a descent has begun, even during its telling, the lookout counts from the next" {
  with_server("--every 1h", () => {
    claim_l6_and_c7()
    _ = receive("ash")
    move_clock(1h)
    expect receive("ash") == "* The ridge rumbles. Descent 1 begins!"
    wait(each(0s, 1m))
    next = send("ash", "forecast +1")
    expect next.starts_with(
      "Descent 3 starts above column C, with 3 down, 6 to the south and 2 to the east.\n"
    )
    expect next.contains("\nHarvest: birch 6 (C7 6).\n")
  })
}

test "the lookout sees the fields and works up to a season's last descent, and clear land after it" {
  with_server("--every 1h --season 2", () => {
    claim_l6_and_c7()
    _ = send("birch", "dig C2 east")
    last = send("ash", "forecast +1")
    expect marks_in(last) == "C2> L6* C7b" and last.contains("\nHarvest: ash 5 (L6 5).\n")

    // Without a season's end, the chute would turn this descent.
    beyond = send("ash", "forecast +2")
    expect marks_in(beyond) == "" and faces_in(beyond)["C7"] == 6
    expect beyond.contains("\nHarvest: nothing for anyone.\n")
    expect beyond.ends_with("\nSeason 1 has 2 descents left.")

    for _ in 0..2 { _ = hear_descent("ash") }
    expect faces_told(hear_descent("ash")) == faces_in(beyond)
  })
}

test "if nobody gives an order, the next 12 descents are just as the lookout foresaw" (seed: u32) {
  set_time_limit(120s)
  with_server("--every 1h --season {each(5, 100)}", () => {
    var rng = random.new(seed)
    for name in ["ash", "elm"] {
      found(name)
      for form in ["claim _", "bank _", "bank _", "dig _ e", "dig _ w", "dig _ n"] {
        path = faces_in(send(name, "forecast +{1 + rng.below(12)}")).keys()
        _ = send(name, form.replace("_", path[rng.below(path.size)]))
      }
    }

    foreseen = List.filled_by(12, index => send("ash", "forecast +{index + 1}"))
    _ = hear_descent("ash")
    for forecast in foreseen {
      lines = forecast.lines()
      expect send("ash", "forecast").lines()[..20] == lines[..20]
      expect hear_descent("ash").contains("* The die rests in the valley. {lines[19]}\n")
    }
  })
}

test "anything else after forecast is refused, and the connection stays open" {
  with_server(() => {
    connect("visitor")
    for rest in ["+0", "+13", "-1", "2", "+", "+x", "+1 +2"] {
      expect send("visitor", "forecast {rest}")
        == "No: write it like this: forecast, or forecast +1 to +12"
    }

    expect send("visitor", "forecast").starts_with("Descent 1 ")
  })
}
