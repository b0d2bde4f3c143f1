// Puts the game into words.
import ./order { Cost, Order }

// ## Orders

// Returns what follows a village's name in a sentence about its orders.
fn deeds(orders: [Order]) -> Text { orders.map(order => deed(order)).join(", ") }

fn deed(order: Order) -> Text {
  match order {
    :claim(plot) => "claimed {plot.label()}"
  }
}

pub fn receipt(orders: [Order], cost: Cost) -> Text {
  "You {deeds(orders)}, for {cost.grain} grain."
}
