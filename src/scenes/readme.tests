// Plays the first turn that README.md shows.
import server/scenarios
import ./clients { receive, send }
import ./server { with_server }

with scenarios

const readme: Str = embed "../../README.md"

// The time that's left depends on how fast the player types.
fn without_countdown(reply: Str) -> List<Text> {
  reply.trim().lines().map(line => {
    if line.starts_with("The die rolls in ") { "The die rolls in" } else { "{line}" }
  })
}

test "the example in README.md runs as shown" {
  example = readme.split_text("```").get(1) else panic("README.md has an example")
  turns = example.split_text("\n> ").list()
  expect turns.size == 5

  with_server(options: "", () => {
    expect receive("player") == turns[0].trim()
    for turn in turns[1..] {
      (line, reply) = turn.cut('\n')
      expect without_countdown(send("player", line)) == without_countdown(reply else "")
    }
  })
}
