// What each command does. A change gets its reply only once it's on disk.
part of session

import server/rules
import server/saved_state
import ./chart
import ./manual
import ./order { Order }
import ./protocol { Request }
import ./report

// Fails with a Refusal, or with an error if the server is at fault.
fn Session.run_command(edit self, connection: listener.Connection, request: Request) -> Reply {
  text: Text = match request {
    :found(name, password) => {
      sign_in.found("{connection.source()}", @allowance, name, password)
      @village = name
      "You founded {name}.\n{@status()}"
    }
    :log_in(name, password) => {
      sign_in.log_in(connection.socket, name, password)
      @village = name
      "Welcome back to {name}.\n{@status()}"
    }
    :give(orders) => return save_orders(@signed_in(), orders)
    :rehearse(orders) => report.rehearsal(database.state(), @signed_in(), orders, Clock.now())
    :map => chart.relief(database.state(), @village)
    :forecast => report.forecast(database.state(), @village, Clock.now())
    :look_ahead(lead) => report.later_forecast(database.state(), lead, @village, Clock.now())
    :status => @status()
    :villages => report.ranking(database.state(), @village)
    :seasons => report.seasons(database.state())
    :rules => manual.rules
    :help => manual.commands
    :quit => {
      @is_over = true
      "Goodbye."
    }
  }

  Reply(text)
}

// The reply is made inside the change, since the die may have rolled by the time that it's saved.
fn save_orders(name: Name, orders: [Order]) -> Reply {
  claim saved_state.Database.change.calls.size <= 1
  claim if succeeds { State.give_orders(_, name, orders) returned _ }

  database.change(rules.no_caller(), (state, _) => {
    cost = state.give_orders(name, orders)
    Reply {
      text: "{report.receipt(orders, cost)}\n{report.outlook(state.mountain.forecast(), name)}",
      event_count: state.event_count,
    }
  })
}

fn Session.signed_in(self) -> Name { @village else fail Refusal.not_signed_in }

fn Session.status(self) -> Text { report.status(database.state(), @signed_in(), Clock.now()) }
