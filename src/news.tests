import ./fixtures { let_die_roll, orders_in, two_villages }

test "a client that's far behind hears the last 100 events in order, with the lookout's word then" {
  var state = two_villages(), expected = List<Text>()
  length = each(14, 100)  // Descent 14 pays F8.
  _ = state.give_orders("ash", orders_in("claim F8"))
  for number in 1..=60 {
    order = if state.mountain.works.is_empty() { "bank A2" } else { "level A2" }
    _ = state.give_orders("elm", orders_in(order))
    grain = state.village("ash").harvested
    let_die_roll(edit state, length)
    expected.push("* The lookout expects {state.village("ash").harvested - grain} grain for you.")
    expected.push("* The ridge rumbles. Descent {number} begins!")
  }

  var seen: Size = 0, heard = List<Text>()
  while seen < state.event_count {
    for each in stories(state, edit seen, state.event_count, "ash") {
      heard.push(if each.is_paced { each.lines[0] } else { each.lines[1] })
    }
  }

  expect heard == expected.last_items(100)
}
