// Puts the game into words.
import ./chart
import ./harvest { Descent }
import ./mountain { Mountain }
import ./order { Cost, Order }
import ./village { Name }
import ./grid

// ## Orders

// Returns what follows a village's name in a sentence about its orders.
fn deeds(orders: [Order]) -> Text { orders.map(order => deed(order)).join(", ") }

fn deed(order: Order) -> Text {
  match order {
    :claim(plot) => "claimed {plot.label()}"
  }
}

pub fn receipt(orders: [Order], cost: Cost) -> Text {
  "You {deeds(orders)}, for {cost.grain} grain."
}

// ## Descents

pub fn forecast(mountain: Mountain, viewer: Name?) -> Text {
  descent = mountain.forecast()
  die = mountain.die
  """
    Descent {descent.number} starts above column {grid.column_letter(mountain.gate())}, with {die.bottom} down, {die.south} to the south and {die.east} to the east.
    {chart.path(mountain, descent, viewer)}
    Harvest: {harvests(descent)}.
    """
}

// Lists each village's payments, as in "ash 7 (F5 6, F6 1), elm 2 (G9 2)".
fn harvests(descent: Descent) -> Text {
  var payments = Map<Name, List<Text>>()
  for landing in descent.landings {
    name = landing.paid_to else continue
    payments.get_or_insert(name, []).push("{landing.tip.onto.label()} {landing.die.bottom}")
  }

  if payments.is_empty() { return "nothing for anyone" }
  payments.map((name, parts) => "{name} {descent.harvest_of(name)} ({parts.join(", ")})").join(", ")
}
