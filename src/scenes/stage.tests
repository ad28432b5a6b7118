// What the scenes share. A scene runs the real main on a simulated machine and clock, and plays the
// timekeeper and the judges. Each connection is named after whoever makes it.
import unix
import server/scenarios { HostProcess, close, run_command, start_command, wait, write_bytes }
import ../main

pub const judges: List<Text> = ["ann", "bo", "cy"]
pub const longest_name: Text = "n".repeat(200)

// ---- Starting and stopping ----

// A run's command line. A scene only gives what differs from the usual.
pub data Setup {
  folder: Text = "heat",
  port: Int = 8090,  // Connections go to 8090, unless `connect_to` gives them another port.
  heat_name: Text? = none,
  surfers: List<Text> = ["kai", "lea"],
  judges: List<Text> = judges,
  absent_judges: List<Text> = [],  // also on the panel, but `start` doesn't connect them
  grace: Duration? = 1m,
  remind_every: Duration? = none,
  drop_high_low: Bool = false,
}

pub const usual = Setup {}
pub const kai_and_ann = Setup { surfers: ["kai"], judges: ["ann"] }

pub fn Setup.command(self) -> Text {
  var command = "--folder {@folder} --listen 127.0.0.1:{@port}"
  if @heat_name is some(name) { command.add(" --heat {name}") }
  for surfer in @surfers { command.add(" --surfer {surfer}") }
  for judge in @judges + @absent_judges { command.add(" --judge {judge}") }
  if @grace is some(grace) { command.add(" --grace {grace}") }
  if @remind_every is some(interval) { command.add(" --remind-every {interval}") }
  if @drop_high_low { command.add(" --drop-high-low") }
  command
}

// Starts a run, and gives it time to listen.
pub fn Setup.start_without_feeds(self) -> HostProcess {
  process = start_command(@command())
  wait(100ms)
  process
}

// Starts a run, and connects the timekeeper and the judges.
pub fn Setup.start(self) -> HostProcess {
  process = @start_without_feeds()
  @connect_feeds()
  process
}

pub fn Setup.connect_feeds(self) {
  heat = @heat_name.map(name => " {name}") else ""
  expect say("timekeeper", "timekeeper{heat}") == "ok\n"
  for judge in @judges { expect say(judge, "judge {judge}{heat}") == "ok\n" }
}

// Closes the feeds' connections to a run that has ended, and starts the next.
pub fn Setup.restart(self) -> HostProcess {
  close("timekeeper")
  for judge in @judges { close(judge) }
  @start()
}

// Stops a run mid-heat, and returns its exit code.
pub fn stop(process: HostProcess, signal: unix.SignalKind) -> Int {
  process.signal(signal)
  exit_code = process.wait_for_exit(1s) else panic("the run didn't stop")
  expect process.stdout() == ""
  exit_code
}

// Plays a scene in which a run has started, and its feeds are connected.
pub fn with_heat(setup: Setup, scene: fn(HostProcess)) { with_machine(() => scene(setup.start())) }

// Plays a scene on a machine where nothing is running yet.
pub fn with_machine(scene: fn()) { scenarios.run(main.main, autostart: false, scene) }

// Expects a run to exit with 1, and to give this reason.
pub fn expect_failure(arguments: Str, message: Str) {
  outcome = run_command(arguments)
  expect outcome.exit_code == 1 and outcome.stdout == "" and outcome.stderr.contains(message)
}

// ---- Playing a feed ----

pub table Feeder | greeting: Str {
  timekeeper     | "timekeeper"
  ann            | "judge ann"
  bo             | "judge bo"
}

// Sends these bytes, and returns what has come back. That takes about 100 ms.
pub fn send(who: Str, bytes: [u8]) -> Text { write_bytes(who, bytes, 100ms).body }
pub fn say(who: Str, line: Str) -> Text { send(who, "{line}\n") }
pub fn hear(who: Str) -> Text { send(who, "") }
pub fn is_dropped(who: Str) -> Bool { write_bytes(who, "", 100ms).is_closed() }

// ---- Refusals ----

pub fn already_gave(score: Str) -> Text {
  "refused: you already gave that wave {score}, which only `correct` can change\n"
}

pub fn went_to(number: Int) -> Text {
  "refused: that score already went to wave {number}. If this one is for another wave, give its number\n"
}

// ---- Waiting ----

// `since` is a reading of `scenarios.now`.
pub fn wait_until(since: Int, time: Duration) { wait(time - 1ms * (scenarios.now() - since)) }

// Expects the results this long from now, give or take a second.
pub fn expect_results_in(process: HostProcess, time: Duration) {
  wait(time - 1s)
  expect process.stdout() == ""
  wait(2s)
  expect process.stdout().starts_with("results ")
}
