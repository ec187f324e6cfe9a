// Runs the real main on a simulated network and clock, for the tests in scenes/.
import server/scenarios

pub fn with_server(scenario: fn()) {
  scenarios.run(main, settings: ["--listen", "127.0.0.1:8090"], scenario)
}

// The server has room for this many squares that are waiting to be split.
pub fn with_room_for(squares: Size, scenario: fn()) {
  scenarios.run(
    () => {
      with Room = Ledger.new(squares) { serve() }
      0
    },
    settings: ["--listen", "127.0.0.1:8090"],
    scenario,
  )
}
