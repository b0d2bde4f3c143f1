// Carries out a village's orders, and charges for them.
part of state

// Carries out a village's orders in turn, and returns what it paid for them.
pub fn State.give_orders(edit self, name: Name, orders: [Order]) -> Cost {
  spec whole_plan = plan_for(old @mountain, name, orders)

  // They're accepted just if they're allowed and the village can pay. Each is then carried out at
  // its listed price, and no other plot changes.
  claim succeeds == (are_allowed(old self, name, orders) and whole_plan.is_affordable(old self))
  claim if succeeds { whole_plan.was_carried_out(@mountain, result) }

  // It never pays for a bank on the first plot that the die will land on.
  claim if succeeds and (old @mountain).forecast().landings.first() is some(entry) {
    not orders.has(:build(entry.tip.onto, :bank))
  }

  // Nor does it pay for a chute where the die has stopped, or for one that leads to no plot.
  claim if succeeds {
    every order in orders {
      if order is :build(plot, :chute(way)) {
        plot.neighbor(:south) is not none and plot.neighbor(way) is not none
      }
    }
  }

  // The village pays just what it's told, and nobody else pays.
  claim if succeeds {
    @villages.has(name)
      and has_paid((old self).village(name), @village(name), result, @mountain.descents)
  }

  claim every other: Name {
    if other != name { @villages.get(other) == (old @villages).get(other) }
  }

  claim spares_rivals(old self, self, name)
  claim grants_only_to(old self, self, name)
  claim @next_descent_at == old @next_descent_at
  claim if succeeds {
    @event_count == old @event_count + 1
      and @events.get(old @event_count) is some(:worked(by, given))
      and by == name
      and given == orders
  }

  var cost = Cost {}
  for done, order in orders {
    invariant are_allowed(old self, name, orders[..done])
    invariant plan_for(old @mountain, name, orders[..done]).was_carried_out(@mountain, cost)
    invariant @mountain.descents == old @mountain.descents
    invariant spares_rivals(old self, self, name)
    invariant grants_only_to(old self, self, name)

    cost = cost.plus(@carry_out(name, order))
  }

  var village = @village(name)
  village.pay(cost, @mountain.descents)
  @villages.put(name, village)
  @announce(:worked(name, orders))
  cost
}

fn State.carry_out(edit self, name: Name, order: Order) -> Cost {
  spec start = empty_plan(old @mountain, name)

  claim succeeds == start.allows(order, old self)
  claim if succeeds { start.followed_by(order).was_carried_out(@mountain, result) }

  match order {
    :claim(plot) => {
      if @mountain.fields.get(plot) is some(owner) and (owner == name or not @is_deserted(owner)) {
        fail Refusal.held(plot, owner)
      }

      grain = @mountain.field_price(name, plot)
      @mountain.grant_field(name, plot)
      Cost { grain }
    }
    :build(plot, work) => {
      @mountain.build(name, plot, work)
      Cost { labor: labor_to_build(work) }
    }
    :level(plot) => {
      @mountain.level(name, plot)
      Cost { labor: leveling_labor }
    }
  }
}
