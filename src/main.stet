// mountain-die --listen HOST:PORT [--data DIR] [--every DURATION] [--season N] [--foundings N]
//
// The server of The Mountain Die. README.md has the rules and the commands.
import cli
import net
import system
import tasks
import server/account
import server/listener
import server/saved_state
import ./season
import ./session
import ./state { database, State }
import ./talk
import ./timekeeper
import ./sign_in
import ./village { Village }

// The server saves nothing but orders, foundings and the time. Each of these saves one change.
claim never uses saved_state.Database.change except [
  session.save_orders,
  sign_in.found,
  timekeeper.save_time,
]

claim never uses saved_state.Database.write
claim never uses Village.pay except [State.give_orders]

// Orders come only from connections, and only a login reads a password's hash.
claim never uses State.give_orders except [talk.handle_connection]
claim never uses Village.login_hash except [sign_in.find_account]
claim never uses sign_in.find_account except [sign_in.log_in]

// Only the timekeeper lets the die go, and no founding skips the checks in sign_in.stet.
claim never uses State.keep_time except [timekeeper.catch_up]
claim never uses State.found except [sign_in.found]

type Interval = Duration where it >= 1s, "has to be at least 1s"

data Options is cli.Cli {
  listen: net.Address,               // where players connect
  data: cli.File?,                   // the folder that holds the game (data by default)
  every: Interval = 3m,              // the time between descents
  season: season.Length = 100,       // the descents in a season
  foundings: sign_in.Allowance = 5,  // the villages that one address may found in 24 hours
}

fn serve(options: Options) {
  address = options.listen
  has_listened = listener.serve(
    address.host,
    address.port,
    talk.options,
    port => {
      // Even the first player should be told how long the season is.
      if database.state().season.last_descent is none {
        _ = timekeeper.catch_up(options.every, options.season)
      }

      Console.line("listening on {address.line_with_port(port)}")
    },
    connection => talk.handle_connection(edit connection, options.foundings),
    talk.send_goodbye,
    background: () => timekeeper.run(options.every, options.season),
  )
  if not has_listened { tasks.quit(1) }
}

fn main() {
  system.private_file_modes()  // The data includes password hashes.
  options = cli.read<Options>("mountain-die")
  account.reserve_hash_memory()
  folder: Path = options.data?.path() else "data"
  var recent_logins = account.MemoryLoginCache.new()
  with saved_state.Store = database.open_in(folder), account.LoginCache = edit recent_logins {
    database.upkeep().run(() => serve(options))
  }
}
