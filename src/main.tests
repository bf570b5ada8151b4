// The tests of the whole server are in scenes/, with a file for each subject.
import server/scenarios

// Runs the real main on a simulated network and clock.
pub fn with_server(scenario: fn()) {
  scenarios.run(main, settings: ["--listen", "127.0.0.1:8090"], scenario)
}
