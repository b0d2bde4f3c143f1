// Puts the game into words.
import ./chart
import ./grid
import ./harvest { Descent }
import ./mountain { Mountain }
import ./order { Cost, Order }
import ./season { Outcome }
import ./state { State }
import ./village { Name }

const ranks_shown = 20

// ## Villages

pub fn status(state: State, name: Name, now: Moment) -> Text {
  village = state.village(name)
  labor = village.labor(state.mountain.descents)
  fields = state.mountain.fields_of(name).map(plot => plot.label())
  holdings = if fields.is_empty() {
    "none yet. The first is free, as in: claim F8"
  } else {
    fields.join(" ")
  }

  record = if village.placing is some(placing) {
    "\nIn season {placing.season} you harvested {placing.harvest}, for place {placing.place}."
  } else {
    ""
  }

  """
    You have {village.grain} grain and {labor} labor, and have harvested {village.season_harvest()} this season and {village.harvested} in all.
    Your fields: {holdings}{record}
    {countdown(state, now)}
    {descents_left(state)}
    """
}

// Shows this season's leaders, and the viewer's own village wherever it ranks.
pub fn ranking(state: State, viewer: Name?) -> Text {
  var scores = state.scores()
  if scores.is_empty() { return "Nobody has founded a village yet." }
  scores.sort_by_int(score => -score.harvest)

  var lines = List<Text>()
  for index, score in scores {
    name = score.name
    if index >= ranks_shown and viewer != name { continue }
    fields = counted(state.mountain.fields_of(name).size, "field")
    wins = state.village(name).wins
    var line = "{index + 1}. {name}: {score.harvest} harvested, {fields}"
    if wins > 0 { line.add(", {counted(wins, "win")}") }
    if state.is_deserted(name) { line.add(", deserted") }
    lines.push(line)
  }

  lines.join("\n")
}

// ## Orders

// Returns what follows a village's name in a sentence about its orders.
pub fn deeds(orders: [Order]) -> Text { orders.map(order => deed(order)).join(", ") }

fn deed(order: Order) -> Text {
  match order {
    :claim(plot) => "claimed {plot.label()}"
    :build(plot, :chute(direction)) => "dug {plot.label()} {direction.name}"
    :build(plot, :bank) => "banked {plot.label()}"
    :level(plot) => "leveled {plot.label()}"
  }
}

fn price(cost: Cost) -> Text {
  match (cost.grain, cost.labor) {
    (0, 0) => "free"
    (grain, 0) => "{grain} grain"
    (0, labor) => "{labor} labor"
    (grain, labor) => "{grain} grain and {labor} labor"
  }
}

pub fn receipt(orders: [Order], cost: Cost) -> Text { "You {deeds(orders)}, for {price(cost)}." }

// Gives the orders to a copy of the game, which is then dropped.
pub fn rehearsal(state: State, name: Name, orders: [Order], now: Moment) -> Text {
  var imagined = copy state

  // allow(lost-edit): a rehearsal is never saved.
  cost = imagined.give_orders(name, orders)
  "Suppose you {deeds(orders)}, for {price(cost)}.\n{forecast(imagined, name, now)}"
}

// ## Descents

fn countdown(state: State, now: Moment) -> Text {
  due = state.next_descent_at else return "The first descent hasn't been called yet."
  if due <= now { return "The die is about to roll." }
  seconds = (due - now).ms().ceil_div(1000)
  "The die rolls in {seconds / 60}:{(seconds % 60).zero_pad(2)}."
}

pub fn outlook(next_descent: Descent, name: Name) -> Text {
  "The lookout expects {next_descent.harvest_of(name)} grain for you."
}

pub fn forecast(state: State, viewer: Name?, now: Moment) -> Text {
  """
    {describe_descent(state, state.mountain, viewer)}
    {countdown(state, now)}
    {descents_left(state)}
    """
}

// Shows the descent that comes `lead` after the coming one.
pub fn later_forecast(state: State, lead: Size, viewer: Name?, now: Moment) -> Text {
  """
    {describe_descent(state, state.foresee_mountain(lead), viewer)}
    That is {counted(lead, "descent")} after the coming one.
    {countdown(state, now)}
    {descents_left(state)}
    """
}

// Shows the next descent of `mountain`, which is today's or one that the lookout foresees.
fn describe_descent(state: State, mountain: Mountain, viewer: Name?) -> Text {
  descent = mountain.forecast()
  die = mountain.die
  """
    Descent {descent.number} starts above column {grid.column_letter(mountain.entry_column())}, with {die.bottom} down, {die.south} to the south and {die.east} to the east.
    {chart.path(state, mountain, descent, viewer)}
    Harvest: {harvests(descent)}.
    """
}

// Lists each village's payments, as in "ash 7 (F5 6, F6 1), elm 2 (G9 2)".
pub fn harvests(descent: Descent) -> Text {
  var payments = Map<Name, List<Text>>()
  for landing in descent.landings {
    name = landing.paid_to else continue
    payments.get_or_insert(name, []).push("{landing.tip.onto.label()} {landing.die.bottom}")
  }

  if payments.is_empty() { return "nothing for anyone" }
  payments.map((name, parts) => "{name} {descent.harvest_of(name)} ({parts.join(", ")})").join(", ")
}

// ## Seasons

fn descents_left(state: State) -> Text {
  number = state.season.number
  last = state.season.last_descent else return "Season {number}'s length hasn't been set yet."
  "Season {number} has {counted(last - state.mountain.descents, "descent")} left."
}

pub fn verdict(outcome: Outcome) -> Text {
  if outcome.winners.is_empty() { return "Season {outcome.season} had no winner." }
  "Season {outcome.season} was won by {outcome.winners.join(", ")}, with {outcome.harvest}."
}

pub fn seasons(state: State) -> Text {
  if state.outcomes.is_empty() { return "Nobody has won a season yet." }
  state.outcomes.map(outcome => verdict(outcome)).join("\n")
}

// Int.with_noun would put a comma in 1000, which no other number in the game has.
fn counted(count: Int, noun: Str) -> Text {
  if count == 1 { "1 {noun}" } else { "{count} {noun}s" }
}
