// What the scenes share. A scene runs the real main on a simulated machine and clock, and plays the
// timekeeper and the judges. Each connection is named after whoever makes it.
import server/scenarios { HostProcess, run_command, wait, write_bytes }
import ../main

pub const longest_name: Text = "n".repeat(200)

// ---- Starting and stopping ----

// Plays a scene on a machine where nothing is running yet.
pub fn with_machine(scene: fn()) { scenarios.run(main.main, autostart: false, scene) }

// Expects a run to exit with 1, and to give this reason.
pub fn expect_failure(arguments: Str, message: Str) {
  outcome = run_command(arguments)
  expect outcome.exit_code == 1 and outcome.stdout == "" and outcome.stderr.contains(message)
}

// ---- Playing a feed ----

// Sends these bytes, and returns what has come back. That takes about 100 ms.
pub fn send(who: Str, bytes: [u8]) -> Text { write_bytes(who, bytes, 100ms).body }
pub fn say(who: Str, line: Str) -> Text { send(who, "{line}\n") }
pub fn hear(who: Str) -> Text { send(who, "") }
pub fn is_dropped(who: Str) -> Bool { write_bytes(who, "", 100ms).is_closed() }

// ---- Refusals ----

pub fn already_gave(score: Str) -> Text {
  "refused: you already gave that wave {score}, which only `correct` can change\n"
}

pub fn went_to(number: Int) -> Text {
  "refused: that score already went to wave {number}. If this one is for another wave, give its number\n"
}

// ---- Waiting ----

// `since` is a reading of `scenarios.now`.
pub fn wait_until(since: Int, time: Duration) { wait(time - 1ms * (scenarios.now() - since)) }

// Expects the results this long from now, give or take a second.
pub fn expect_results_in(process: HostProcess, time: Duration) {
  wait(time - 1s)
  expect process.stdout() == ""
  wait(2s)
  expect process.stdout().starts_with("results ")
}
