// Starts the server for the scenes, which are in scenes/.
import server/scenarios

pub fn with_server(scenario: fn()) {
  scenarios.run(main, settings: ["--listen", "127.0.0.1:8090"], scenario)
}

pub fn with_crowded_server(scenario: fn()) { scenarios.run(crowded_main, scenario) }

// The server, with room for just two connections.
fn crowded_main() -> u8 {
  store = database.open_in("data") catch _ { return 1 }
  with saved_state.Store = take store {
    _ = listener.serve(
      "127.0.0.1",
      scenarios.port,
      listener.Options { ..talk.options, max_connections: 2 },
      _ => {},
      connection => talk.handle_connection(edit connection),
      talk.send_goodbye,
    )
  }

  0
}
