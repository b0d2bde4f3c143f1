// Which passwords a village may have, and that only its own opens it.
import random
import server/scenarios { write_bytes }
import ./clients { connect, found, receive, send }
import ./replies { wrong_login }
import ./server { with_server }

with scenarios

// ## Choosing one

const name_refusal = "No: the password can't be your village's name, which everyone sees."

const kelvin = "\u{212a}"

test "a short password is refused" {
  with_server(() => {
    connect("ash")
    expect send("ash", "found ash barn")
      == "No: the password is too short. It needs at least 8 characters."
  })
}

test "a password of 8 characters is enough, unless it's a common one" {
  with_server(() => {
    connect("ash")
    expect send("ash", "found ash big die").starts_with("No: the password is too short.")
    expect send("ash", "found ash iloveyou") == "No: that password is too common."
    expect send("ash", "found ash big barn").starts_with("You founded ash.")
  })
}

test "a village's name, which everyone is sent, can't be its password" {
  with_server(() => {
    connect("player")
    expect send("player", "found stonewick stonewick") == name_refusal
  })
}

test "a name that's spelled with the Kelvin sign can't be the password, though it can be in one" {
  with_server(() => {
    connect("player")
    for password in ["{kelvin}irkwall", "{kelvin}IR{kelvin}WALL"] {
      expect send("player", "found kirkwall {password}") == name_refusal
    }

    expect send("player", "found kirkwall {kelvin}irkwall-barn")
      .starts_with("You founded kirkwall.")
    expect send("player", "login kirkwall {kelvin}irkwall-barn").starts_with("Welcome back")
  })
}

test "a password that only looks like the name is allowed, and the name doesn't open its village" {
  with_server(() => {
    for client in ["player", "thief"] { connect(client) }

    // These have a long s and a full-width s.
    password = each("\u{17f}tonewick", "\u{ff53}tonewick")
    expect send("player", "found stonewick {password}").starts_with("You founded stonewick.")
    expect send("thief", "login stonewick {each("stonewick", "Stonewick")}") == wrong_login
  })
}

test "no name opens its own village, whichever letters are capitals" (seed: u32) {
  set_time_limit(120s)
  var rng = random.new(seed), password = ""
  for _ in 0..8 + rng.below(9) {
    password.push_char(Char(u8(rng.below(26)) + if rng.chance(0.5) { 'A' } else { 'a' }))
  }

  with_server(() => {
    for client in ["player", "thief"] { connect(client) }
    _ = send("player", "found {password} {password}")
    expect send("thief", "login {password} {password}") == wrong_login
  })
}

// ## Keeping others out

test "a village's password opens no other village" {
  with_server(() => {
    found("ash")
    connect("elm")
    _ = send("elm", "found elm another-secret")
    expect send("elm", "login elm another-secret").starts_with("Welcome back to elm.")
    expect send("elm", "login ash another-secret") == wrong_login
  })
}

test "asking for a name that's taken neither signs in to that village nor changes its password" {
  with_server(() => {
    found("ash")
    connect("thief")
    expect send("thief", "found ash another-secret") == "No: a village already has that name."
    for line in ["bank F5", "try bank F5", "status"] {
      expect send("thief", line).starts_with("No: you need a village first")
    }

    expect send("thief", "login ash another-secret") == wrong_login
  })
}

// Returns all that a rival is sent, including news and refusals, in a game where ash has this
// password.
fn overheard_by_rival(password: Str) -> Text {
  var heard = ""
  with_server(() => {
    for client in ["elm", "ash"] { connect(client) }
    _ = send("ash", "found ash {password}")
    _ = send("ash", "login ash {password}")
    _ = send("ash", "claim F8, bank A1")
    heard.add(receive("elm"))
    for line in [
      "found ash a-wild-guess",
      "found elm a-wild-guess",
      "claim F8",
      "bank F8",
      "try level F8",
      "try level A1",
      "level A1",
      "map",
      "forecast",
      "status",
      "villages",
      "",
      "villages",
      "login ash a-wild-guess",
    ] {
      // The empty line has no reply, so it waits for the descent.
      heard.add(write_bytes("elm", "{line}\n", 1m).bytes().utf8_lossy())
    }
  })

  heard
}

test "nothing that a rival is sent depends on a village's password" {
  heard = overheard_by_rival("tumbling-barn")
  expect heard.contains("ash harvests 6!") and heard.ends_with("{wrong_login}\n\n")
  expect overheard_by_rival("A much longer secret") == heard
}
