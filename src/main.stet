// heat-buzzer --folder FOLDER --listen HOST:PORT --surfer NAME... --judge NAME... [--heat NAME]
//
// Collects one heat's waves and scores, publishes its results, and exits.
import cli
import io
import net
import sockets
import tasks
import ./collector { HeatClock }
import ./feeds { Feeds }
import ./folder { Folder }
import ./heat { Heat, Lineup }
import ./reminders
import ./results

// How long a save or the results may take after a signal.
const time_to_stop = 10s

// The results go out at most once in a run, only when they're due, and to the file first.
claim before Folder.publish(_, _) {
  not Folder.publish called and last Heat.are_results_due returned true
}

claim before Feeds.finish(_, text) {
  not Feeds.finish called and Folder.publish(_, text) returned _
}

claim before io.write_stdout(printed) {
  not io.write_stdout called and last Folder.publish(_, text) returned _ and printed == text.bytes
}

// They're the results of the heat that was saved last.
claim before Folder.publish(_, text) {
  last Folder.save(_, saved) returned _ and text == results.text(saved)
}

// Nothing else writes or removes a file.
claim never uses files except [files.read, Folder.open, Folder.save, Folder.publish]

// A run opens one folder to write in, once, and writes only through that open folder. A path could
// lead to another heat's by the time that it's used.
claim before io.Folder.open_or_create(_) { not io.Folder.open_or_create called }

claim never uses files except [
  files.read,
  io.Folder.open_or_create,
  io.Folder.lock,
  io.Folder.save,
  io.Folder.save_new,
]

// Collects the judges' scores for a surfing heat, and publishes the ranking after the horn.
data Options {
  folder: cli.File,  // where this heat is kept
  listen: net.Address,  // where the timekeeper and the judges connect
  surfers: Names,  // a surfer in the heat; repeat it for each
  judges: Names,  // a judge on the panel; repeat it for each
  heat: Name?,  // this heat's name, which every feed then has to give
  grace: Grace = 2m,  // how long to wait for scores after the horn
  remind_every: reminders.Interval = 15s,  // how often to ask for a missing score
  drop_high_low: Bool,  // leave each wave's highest and lowest score out of its average
} where not drop_high_low or judges.size >= 4, "--drop-high-low needs at least four judges"

Options is cli.Cli {
  folder as "--folder FOLDER"
  listen as "--listen HOST:PORT"
  surfers as "--surfer NAME"
  judges as "--judge NAME"
  heat as "--heat NAME"
  grace as "--grace DURATION"
  remind_every as "--remind-every DURATION"
  drop_high_low as "--drop-high-low"
}

type Name = Text where is_name(it), "has to be one word of at most 200 bytes"

type Names = List<Name>
  where it.size > 0 and Set.of(it).size == it.size, "needs at least one name, and no name twice"

type Grace = Duration where it >= 0s, "can't be negative"

// A name has to fit in a feed's line as one word.
fn is_name(text: Str) -> Bool {
  1 <= text.size <= 200 and not text.char_list().any(c => c.is_space() or c.is_unsafe_to_print())
}

fn publish(heat: Heat, folder: Folder, take feeds: Feeds) {
  text = results.text(heat)

  // A signal that comes now is too late to stop the results.
  tasks.uncanceled(forever, () => {
    // Nobody hears the results until the file is there to stop another run from announcing them.
    folder.publish(text)

    // Neither the feeds nor standard output can hold up or cancel the other.
    (_, problem) = tasks.all(() => feeds.finish(text), () => print(text))
    if problem is some(e) { fail e }
  })
}

fn print(text: Str) -> io.Error? {
  io.write_stdout(text) catch e { return e }
  none
}

fn listen(address: net.Address) -> net.Conn {
  listener = net.listen(address.host, address.port)
  port = net.LocalPort.of_conn(listener) else panic("a TCP listener has a port")
  Log.line("listening on {address.line_with_port(port)}")
  listener
}

fn run(options: Options) {
  // It carries on with the heat that it loaded, and with the grace period that it was given.
  claim before collector.collect(resumed, _, _, used, _) {
    last Folder.load returned loaded and identical(resumed, loaded) and used.grace == options.grace
  }

  // With feeds or without, what it publishes has all that it loaded.
  claim before publish(finished, _, _) {
    last Folder.load returned loaded and finished.keeps_all_of(loaded)
  }

  // The saved heat and the feeds are both held to the name that it was given.
  claim before Folder.load(_, expected) { expected.heat_name == options.heat }
  claim before Feeds.new(_, expected) { expected.heat_name == options.heat }

  // It's only scored in the way that it was asked to be.
  claim before Folder.load(_, expected) { expected.drop_high_low == options.drop_high_low }

  lineup = Lineup {
    heat_name: options.heat,
    surfers: Set.of<Text>(options.surfers),
    judges: Set.of<Text>(options.judges),
    drop_high_low: options.drop_high_low,
  }

  folder = Folder.open(options.folder.path())
  heat = folder.load(lineup)
  clock = HeatClock.start(heat)
  listener: net.Conn? = listen(options.listen) catch e {
    // Results that are due need no feed, and `collect` returns them without waiting for one.
    if not heat.are_results_due(clock.now()) { fail e }
    none
  }

  var feeds = Feeds.new(listener, lineup)
  timing = collector.Timing { grace: options.grace, remind_every: options.remind_every }
  finished = collector.collect(heat, edit feeds, folder, timing, clock) else {
    Log.line("stopped mid-heat. Run the same command again to carry on")
    return
  }

  publish(finished, folder, feeds)
}

fn main() -> u8 {
  options = cli.read<Options>("heat-buzzer") catch e { return cli.report(e) }
  (exit_code, received) = sockets.until_signal([:int, :term, :hup], time_to_stop, () => {
    run(options) catch e { return io.report(1, "heat-buzzer: {e}") }
    0
  })

  if received is some(signal) { Signals.exit_with_signal(signal) }
  exit_code
}
