// The saved game. Each change edits a draft, which is discarded if the change fails, so a method
// doesn't have to undo its earlier edits.
import server/saved_state
import server/store
import ./mountain { Mountain }
import ./order { Cost, Order }
import ./refusal { Refusal }
import ./village { Name, Village }

const max_villages = 10_000

pub type State {
  pub readonly villages: store.Table<Name, Village> = store.Table(max_rows: max_villages),
  pub readonly mountain: Mountain = Mountain.new(),
}

pub State is store.Tables

pub State is saved_state.Stored {
  fn rules(_before: State, _after: State, edit _tx: saved_state.Tx) {}
}

pub const database = saved_state.Database<State>.new()

pub fn State.new() -> State { State {} }

// ## Villages

pub fn State.found(edit self, name: Name, password_hash: Str) {
  if @villages.has(name) { fail Refusal.name_taken }
  if @villages.size() >= max_villages { fail Refusal.too_many_villages }
  @villages.insert(name, Village(password_hash))
}

pub fn State.village(self, name: Name) -> Village {
  @villages.get(name) else panic("a village is never removed")
}

// ## Orders

// Carries out a village's orders in turn, and returns what it paid for them.
pub fn State.give_orders(edit self, name: Name, orders: [Order]) -> Cost {
  // Nobody else pays.
  claim every other: Name {
    if other != name { @villages.get(other) == (old @villages).get(other) }
  }

  var cost = Cost {}
  for order in orders { cost = cost.plus(@carry_out(name, order)) }

  var village = @village(name)
  village.pay(cost)
  @villages.put(name, village)
  cost
}

fn State.carry_out(edit self, name: Name, order: Order) -> Cost {
  match order {
    :claim(plot) => {
      if @mountain.fields.get(plot) is some(owner) { fail Refusal.held(plot, owner) }
      grain = @mountain.field_price(name, plot)
      @mountain.grant_field(name, plot)
      Cost { grain }
    }
  }
}
