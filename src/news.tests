import random
import ./fixtures { at, give, let_die_roll, missed_news, two_villages }

test "a client that's far behind hears the last 100 events in order, with the lookout's word then" {
  var state = two_villages(), expected = List<Text>()
  length = each(14, 100)  // Descent 14 pays F8.
  _ = give(edit state, "ash", "claim F8")
  for number in 1..=60 {
    order = if state.mountain.works.is_empty() { "bank A2" } else { "level A2" }
    _ = give(edit state, "elm", order)
    grain = state.village("ash").harvested
    let_die_roll(edit state, length)
    expected.push("* The lookout expects {state.village("ash").harvested - grain} grain for you.")
    expected.push("* The ridge rumbles. Descent {number} begins!")
  }

  var seen: Size = 0, heard = List<Text>()
  while seen < state.event_count {
    for each in stories(state, edit seen, state.event_count, "ash") {
      heard.push(if each.is_paced or each == gap { each.lines[0] } else { each.lines[1] })
    }
  }

  expect heard[0] == missed_news and heard[1..] == expected.last_items(100)
}

// Makes something happen, and returns the first line that ash should hear of it, if any.
fn add_event(edit state: State, edit rng: random.Rng) -> Text? {
  (name, plot) = if rng.chance(0.5) { ("ash", "A2") } else { ("elm", "M2") }
  village = Name.of(name) else panic("that isn't a name")
  if state.village(village).labor(state.mountain.descents) < 2 {
    let_die_roll(edit state, 7)
    return "* The ridge rumbles. Descent {state.mountain.descents} begins!"
  }

  verb = if state.mountain.works.has(at(plot)) { "level" } else { "bank" }
  _ = give(edit state, village, "{verb} {plot}")
  if name == "ash" { none } else { "* elm {verb}ed {plot}." }
}

test "however a client falls behind, it hears all its news in order, or once where some is missing" (
  seed: u32,
) {
  var rng = random.new(seed), state = two_villages(), seen: Size = 0
  var history: List<Text?> = [none, "* The village of elm is founded."]
  for _ in 0..4 {
    for _ in 0..[0, 1, 60, 99, 100, 101, 250][rng.below(7)] {
      history.push(add_event(edit state, edit rng))
    }

    // A reply can come after any event, even one that's no longer kept.
    until = if rng.chance(0.5) { history.size } else { seen + rng.below(history.size - seen + 1) }
    oldest_kept = history.size - 100
    var expected = history[min(max(seen, oldest_kept), until)..until].filter_map(line => line)
    if seen < min(until, oldest_kept) { expected.insert(0, missed_news) }

    var heard = List<Text>()
    while seen < until {
      for each in stories(state, edit seen, until, "ash") { heard.push(each.lines[0]) }
    }

    expect heard == expected
  }
}
