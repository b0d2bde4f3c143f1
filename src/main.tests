// The server's options, and its shutdown. The tests of the game that it serves are in scenes/.
import server/scenarios { checkpoint, run_command, send_sigterm, set_disk_fault, wait }
import ./scenes/clients { connect, found, receive, send }
import ./scenes/server { start_server, with_server, with_stopped_server }

with scenarios

test "the die rolls every three minutes by default" {
  with_server(options: "", () => {
    connect("visitor")
    wait(178s)
    expect send("visitor", "forecast").starts_with("Descent 1 ")
    wait(3s)
    expect send("visitor", "forecast").starts_with("Descent 2 ")
  })
}

test "a season has 100 descents by default, as even the first visitor to a slow server is told" {
  with_stopped_server(() => {
    set_disk_fault(:slow(200ms))
    since = checkpoint()
    start_server(options: "")
    scenarios.wait_for(1m, () => since.output().contains("listening on"))
    connect("visitor")
    expect send("visitor", "forecast").ends_with("\nSeason 1 has 100 descents left.")
  })
}

test "the server doesn't start with a season outside 1 to 10,000" {
  with_stopped_server(() => {
    ended =
      run_command("--listen 127.0.0.1:8090 --season {each("0", "10001", "-1", "1.5", "long")}")
    expect ended.exit_code == 2 and ended.stderr.contains("--season") and ended.stdout == ""
  })
}

test "the server doesn't start with an allowance outside 1 to 1,000" {
  with_stopped_server(() => {
    ended = run_command("--listen 127.0.0.1:8090 --foundings {each("0", "1001", "-1", "many")}")
    expect ended.exit_code == 2 and ended.stderr.contains("--foundings") and ended.stdout == ""
  })
}

test "a shutdown doesn't wait for an idle player" {
  with_server(() => {
    found("ash")
    since = checkpoint()
    send_sigterm()
    expect since.exit_codes() == [0]
    expect checkpoint().at - since.at < 1000
    expect receive("ash") == "Goodbye: the server is stopping."
  })
}
