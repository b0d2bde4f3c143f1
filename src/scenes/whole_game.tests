// Plays generated games, and holds the server to what it has told each player.
import random
import server/scenarios { close, power_loss, start }
import ./clients { connect_as, forecast_faces, found, hear_descent, send }
import ./replies { amount_of, faces_told }
import ./server { with_server }

with scenarios

// A player's own books, kept only from receipts and forecasts.
data Books {
  name: Text,
  grain: Int = 0,
  labor: Int = 8,
  harvested: Int = 0,
  season_harvest: Int = 0,
  fields: List<Text> = [],
  placing: Text = "",
}

fn Books.check(self) {
  fields = if @fields.is_empty() {
    "none yet. The first is free, as in: claim F8"
  } else {
    @fields.join(" ")
  }

  expect send(@name, "status").starts_with(
    "You have {@grain} grain and {@labor} labor, "
      + "and have harvested {@season_harvest} this season and {@harvested} in all.\n"
      + "Your fields: {fields}\n{@placing}The die rolls in "
  )
}

// Gives one or two orders for plots on the die's path.
fn Books.play(edit self, edit rng: random.Rng) {
  faces = forecast_faces("ash")
  map = send(@name, "map")
  orders = List.filled_by(1 + rng.below(2), _ => {
    forms = ["claim _", "claim _", "bank _", "level _", "dig _ e", "dig _ w", "dig _ n"]
    forms[rng.below(forms.size)].replace("_", faces.keys()[rng.below(faces.size)])
  })

  rehearsal = send(@name, "try {orders.join(", ")}").lines()[0]
  receipt = send(@name, orders.join(", ")).lines()[0]
  expect rehearsal.replace("Suppose you", "You") == receipt
  if receipt.starts_with("No: ") {
    expect send(@name, "map") == map and forecast_faces("ash") == faces
    return
  }

  claimed = orders.filter_map(order => order.strip_prefix("claim "))
  if claimed.size == orders.size { expect forecast_faces("ash") == faces }
  for plot in claimed { @fields.push(plot) }
  @grain -= amount_of("grain", receipt)
  @labor -= amount_of("labor", receipt)
}

fn close_books(edit players: [Books], number: Int) {
  harvests = players.map(books => books.season_harvest)
  for edit books in players {
    harvest = books.season_harvest
    place = 1 + harvests.count(other => other > harvest)
    if harvest > 0 {
      books.placing = "In season {number} you harvested {harvest}, for place {place}.\n"
    }

    books = Books { name: books.name, harvested: books.harvested, placing: books.placing }
  }
}

test "over several descents and a power failure, players get just what they were told" (seed: u32) {
  set_time_limit(120s)
  length = each(2, 100)
  with_server("--every 1h --season {length}", () => {
    var rng = random.new(seed)
    var players = [Books { name: "ash" }, Books { name: "elm" }]
    for books in players { found(books.name) }
    failing_round = rng.below(5)
    for round in 0..5 {
      for _ in 0..5 { players[rng.below(2)].play(edit rng) }

      faces = forecast_faces("ash")
      if round == failing_round {
        power_loss()
        start([])
        for books in players {
          close(books.name)
          _ = connect_as(books.name, village: books.name)
        }
      }

      for books in players { books.check() }
      expect faces_told(hear_descent("ash")) == faces
      for edit books in players {
        harvest = books.fields.sum(plot => faces.get(plot) else 0)
        books.grain += harvest
        books.harvested += harvest
        books.season_harvest += harvest
        books.labor = 8
      }

      if (round + 1) % length == 0 { close_books(edit players, (round + 1) / length) }
      for books in players { books.check() }
    }
  })
}
