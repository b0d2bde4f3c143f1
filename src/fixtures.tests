// What the tests of single modules share. The helpers for a whole server are in scenes/.
import ./grid { Plot }
import ./order { Cost, Order }
import ./protocol
import ./season
import ./state { State }
import ./village { Name }

pub const missed_news = "* You missed some news. Look at the forecast again."

pub fn at(label: Str) -> Plot { Plot.parse(label) else panic("there's no such plot") }

pub fn orders_in(line: Str) -> List<Order> {
  :give(orders) = protocol.parse(line) else panic("those aren't orders")
  orders
}

// Spells a number up to 9,999 in letters, so that the names sort as the numbers do: 12 is "aabc".
pub fn numbered_name(number: Int) -> Name {
  Name.of(number.zero_pad(4).bytes.map(digit => digit - '0' + 'a').utf8_lossy())
    else panic("that isn't a name")
}

pub fn two_villages() -> State {
  var state = State.new()
  state.found("ash", "hash")
  state.found("elm", "hash")
  state
}

// As in the store, the orders edit a draft, which is kept only if they succeed.
pub fn give(edit state: State, name: Name, line: Str) -> Cost {
  var draft = copy state
  cost = draft.give_orders(name, orders_in(line))
  state = draft
  cost
}

// For a test of desertion, whose fields have to outlast a thousand descents.
pub const longest_season = 10_000

// Has the timekeeper come when the next descent is due. `length` is for any season that begins.
pub fn let_die_roll(edit state: State, length: season.Length = 100) {
  if state.next_descent_at is none { state.keep_time(Moment.epoch(), 3m, length) }
  due = state.next_descent_at else panic("the timekeeper has been")
  state.keep_time(due, 3m, length)
}
