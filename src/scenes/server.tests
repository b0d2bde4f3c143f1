// Starts the real main on a simulated network, disk and clock.
import server/scenarios
import ../main

pub const server_port = 8090

// Runs a scene on a new game. `options` are written as on the command line. Clients on other
// machines need a `host` of 0.0.0.0.
pub fn with_server(options: Str = "--every 30s", host: Str = "127.0.0.1", scene: fn()) {
  scenarios.run(main.main, settings: arguments(options, host), scene)
}

// Runs a scene in which the server hasn't been started.
pub fn with_stopped_server(scene: fn()) { scenarios.run(main.main, autostart: false, scene) }

// Stops the server first, if it's running. The saved game stays.
pub fn start_server(options: Str) { scenarios.start(arguments(options, "127.0.0.1")) }

fn arguments(options: Str, host: Str) -> List<Text> {
  "--listen {host}:{server_port} {options}".words().map(word => "{word}")
}
