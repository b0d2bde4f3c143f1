// Logins that are refused, and which village a connection's orders count for.
import random
import server/scenarios { set_disk_fault, wait, write_bytes }
import ./clients { connect, connect_as, found, receive, send, send_from }
import ./replies { signing_out, visitors_refusal, wrong_login }
import ./server { with_server }

with scenarios

const locked_login = "No: there have been too many tries at logging in. Wait a little."

// ## Refused logins

test "a wrong name or password ends the connection" {
  with_server(() => {
    found("ash")
    connect("thief")
    login =
      each("ash Tumbling-barn", "ash wrong-password", "elm tumbling-barn", "nobody wrong-password")
    reply = write_bytes(each("thief", "ash"), "login {login}\n", 10s)
    expect reply.bytes() == "{wrong_login}\n\n"
    expect reply.is_closed()
  })
}

test "after five wrong passwords, even the right one has to wait a little" {
  with_server(() => {
    found("ash")
    for guess in 0..5 {
      connect("thief {guess}")
      expect send("thief {guess}", "login ash wild-guess-{guess}") == wrong_login
    }

    connect("ash again")
    expect send("ash again", "login ash tumbling-barn") == locked_login
    wait(2s)
    expect send("ash again", "login ash tumbling-barn").starts_with("Welcome back to ash.")
  })
}

test "whoever's guesses lock a login, the refusal blames nobody" {
  set_time_limit(120s)
  (thieves, player) = each((60, "home"), (1, "thief0"))
  with_server("--every 1000h", host: "0.0.0.0", () => {
    found("ash")
    for guess in 0..5 * thieves {
      _ = send_from("thief{guess / 5}", "login ash wild-guess-{guess}")
    }

    expect send_from(player, "login ash tumbling-barn") == locked_login
  })
}

// ## Whose orders they are

test "a visitor may look, but not give orders" {
  with_server(() => {
    connect("visitor")
    expect send("visitor", "map").lines().all(line => line.size <= 80)
    expect send("visitor", "claim F5").starts_with("No: you need a village first")
  })
}

test "a connection that signs in again gives orders only for the later village" {
  with_server(() => {
    for name in ["ash", "elm"] { found(name) }
    _ = send("ash", each("login elm tumbling-barn", "found oak tumbling-barn"))
    expect send("ash", "bank A1").starts_with("You banked A1")
    expect connect_as("ash again", village: "ash").contains(" 8 labor")
  })
}

test "an order that follows a locked login counts for no village" {
  with_server("--every 1h", () => {
    found("elm")
    for guess in 0..5 {
      connect("thief {guess}")
      _ = send("thief {guess}", "login elm wild-guess-{guess}")
    }

    found("ash")
    expect send("ash", "login elm tumbling-barn\nclaim H9")
      == "{signing_out("ash", locked_login)}\n\n{visitors_refusal}"
    expect send("ash", "villages") == "1. ash: 0 harvested, 0 fields\n2. elm: 0 harvested, 0 fields"
    _ = send("ash", "login ash tumbling-barn")
    expect send("ash", "claim H9").starts_with("You claimed H9, for free.")
  })
}

test "a refused founding or login signs out just its own connection, and says so once" {
  with_server("--every 1h", () => {
    for name in ["elm", "ash"] { found(name) }
    _ = connect_as("ash again", village: "ash")
    expect send("ash", "found elm tumbling-barn")
      == "No: a village already has that name.\nYou're no longer signed in as ash."
    expect send("ash", "found elm tumbling-barn") == "No: a village already has that name."
    expect send("ash", "bank A1") == visitors_refusal
    expect send("ash again", "bank A1").starts_with("You banked A1")

    expect send("ash again", "login elm")
      == "No: write it like this: login NAME PASSWORD\nYou're no longer signed in as ash."
    expect send("ash again", "status") == visitors_refusal
  })
}

// Each line comes with the village that it should leave the connection signed in to, if any.
fn sign_in_lines(free_name: Str) -> List<(List<u8>, Text?)> {
  [
    (concat(["login elm tumbling-barn"]), "elm"),
    (concat([" LOGIN Ash tumbling-barn"]), "ash"),
    (concat(["Found {free_name} tumbling-barn"]), free_name),
    (concat(["found elm tumbling-barn"]), none),
    (concat(["found {free_name} short"]), none),
    (concat(["found elm2 tumbling-barn"]), none),
    (concat(["\tLogin elm"]), none),
    (concat(["FOUND"]), none),
    (concat(["login\telm\ttumbling-barn"]), none),
    (concat(["login elm tumbling-b", [0xe4], "rn"]), none),
  ]
}

test "whatever a connection sends, its order counts only for the village that it last asked for" (
  seed: u32,
) {
  set_time_limit(120s)
  with_server("--foundings 1000", () => {
    var rng = random.new(seed), current: Text? = "ash"
    for name in ["elm", "ash"] { found(name) }
    connect("visitor")
    for letter in "abcdefgh".chars {
      lines = sign_in_lines("oak{letter}")
      (line, opened) = lines[rng.below(if rng.chance(0.4) { 3 } else { lines.size })]

      // On a full disk, even a good founding fails.
      is_unsaved = opened == "oak{letter}" and rng.chance(0.5)
      if is_unsaved { set_disk_fault(:full) }
      reply = write_bytes("ash", concat([line, "\n"]), 10s).bytes().utf8_lossy()
      set_disk_fault(:ok)
      wait(10s)

      next = if is_unsaved { none } else { opened }
      if current is some(name) and next is none {
        expect reply.ends_with("\nYou're no longer signed in as {name}.\n\n")
      } else {
        expect not reply.contains("no longer")
      }

      current = next
      _ = send("ash", ["logins elm", "try login elm", "help found", "bank Z9"][rng.below(4)])
      _ = receive("visitor")
      receipt = send("ash", "bank {letter}9")
      if current is some(name) {
        expect receive("visitor") == "* {name} banked {"{letter}9".upper_ascii()}."
      } else {
        expect receipt == visitors_refusal and receive("visitor") == ""
      }
    }
  })
}
