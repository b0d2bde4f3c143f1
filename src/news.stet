// Tells a player what happens on the mountain. Every line of news begins with "* ".
import ./harvest { Descent, Landing }
import ./report
import ./season { Outcome }
import ./state { Event, State }
import ./village { Name }

// A paced story is told a line at a time.
pub data Story { lines: List<Text>, is_paced: Bool = false }

// This stands in for events that are no longer kept.
const gap = Story { lines: ["* You missed some news. Look at the forecast again."] }

// Tells of the events after the first `seen`, and counts them in it. It stops when that reaches
// `until`, or after a descent.
pub fn stories(state: State, edit seen: Size, until: Size, viewer: Name?) -> List<Story> {
  // However far behind a client is, its connection holds the telling of one descent at most.
  claim result.count(each => each.is_paced) <= 1

  // It catches up in the end, and doesn't run ahead.
  claim if old seen < until { old seen < seen <= until }

  // No event is passed over without a word, unless it was the viewer's own doing.
  claim every number in old seen..seen {
    is_told(state.event(number), result, state.next_descent_to_tell(old seen), viewer)
  }

  if seen == until { return [] }
  next_descent = state.next_descent_to_tell(seen)
  var told = List<Story>()
  while seen < until {
    invariant told.count(each => each.is_paced) == 0

    seen += 1
    event = state.event(seen - 1) else {
      if told.last() != gap { told.push(gap) }
      continue
    }

    each = story(event, next_descent, viewer) else continue
    told.push(each)
    if each.is_paced { break }
  }

  told
}

spec fn is_told(event: Event?, told: [Story], next_descent: Descent, viewer: Name?) -> Bool {
  kept = event else return told.has(gap)
  if story(kept, next_descent, viewer) is some(each) { told.has(each) }
}

// Returns none for the viewer's own doings, which have their reply.
fn story(event: Event, next_descent: Descent, viewer: Name?) -> Story? {
  match event {
    :founded(name) | :worked(name, _) if viewer == name => none
    :founded(name) => Story { lines: ["* The village of {name} is founded."] }
    :worked(name, orders) => {
      var told: List<Text> = ["* {name} {report.deeds(orders)}."]
      if viewer is some(own) { told.push("* {report.outlook(next_descent, own)}") }
      Story { lines: told }
    }
    :descended(descent) => Story { lines: narrate(descent), is_paced: true }
    :ended_season(descent, outcome) => Story {
      lines: narrate(descent) + proclaim(outcome),
      is_paced: true,
    }
  }
}

fn narrate(descent: Descent) -> List<Text> {
  var told: List<Text> = ["* The ridge rumbles. Descent {descent.number} begins!"]
  for landing in descent.landings { told.push(describe(landing)) }

  told.push("* The die rests in the valley. Harvest: {report.harvests(descent)}.")
  told.push("* Everyone's labor returns, and the lookout has a new forecast.")
  told
}

fn describe(landing: Landing) -> Text {
  tip = landing.tip
  face = landing.die.bottom
  var line = "*   {tip.heading.name.pad_end(5)} to {tip.onto.label().pad_end(3)} [{face}]"
  if landing.paid_to is some(owner) { line.add("  {owner} harvests {face}!") }
  if tip.has_crushed_work { line.add("  It crushes the works there.") }
  if tip.struck_bank is some(plot) { line.add("  It smashes the bank on {plot.label()}.") }
  line
}

fn proclaim(outcome: Outcome) -> List<Text> {
  [
    "* {report.verdict(outcome)}",
    "* Season {outcome.season + 1} begins. The land is clear, and a first field is free.",
  ]
}
