// The folder in which one heat is kept, so that a later run can carry on with it.
import error
import io
import system
import ./heat { Heat, Lineup }
import ./heat_format

pub type Folder { path: Path, lock: io.Lock }

// Creates the folder if it's missing, and keeps other collectors out of it.
pub fn Folder.open(path: Path) -> Folder {
  io.make_folders(path)
  lock = io.lock("{path}/", 0s) catch io.Error { reason: :busy, .. } {
    fail error.other("another collector is using {path.display()}")
  }

  Folder { path, lock }
}

fn Folder.heat_file(self) -> Path { "{@path}/heat.saved" }
fn Folder.results_file(self) -> Path { "{@path}/results.txt" }

// Returns the heat that an earlier run left here, or else a new one. Fails if its results are out.
pub fn Folder.load(self, lineup: Lineup) -> Heat {
  // A heat is never taken up again once its results are out.
  claim if succeeds {
    last io.exists(path) returned false and path == @results_file()
  }

  // A saved heat is carried on, and is never passed over because it can't be read.
  claim if succeeds {
    (last io.read(path, _) returned saved
        and path == @heat_file()
        and heat_format.decode(saved) == result)
      or io.read failed io.Error { reason: :missing, .. }
  }

  // It's never another heat than the one that was asked for.
  claim if succeeds { result.lineup == lineup }

  if io.exists(@results_file()) {
    fail error.other("this heat's results are already out, in {@results_file().display()}")
  }

  saved = io.read(@heat_file()) catch io.Error { reason: :missing, .. } { return Heat.new(lineup) }
  heat = heat_format.decode(saved) else fail error.other("{@heat_file().display()} is damaged")
  if heat.lineup.heat_name != lineup.heat_name {
    option = heat.lineup.heat_name.map(name => "--heat {name}") else "no --heat"
    fail error.other(
      "{@path.display()} holds a heat that was started with {system.unquoted_line(option)}"
    )
  }

  if heat.lineup.drop_high_low != lineup.drop_high_low {
    option: Str = if lineup.drop_high_low { "without" } else { "with" }
    fail error.other("{@path.display()} holds a heat that was started {option} --drop-high-low")
  }

  if heat.lineup != lineup {
    fail error.other("{@path.display()} holds a heat with other surfers or judges")
  }

  heat
}

// A save finishes even if a signal has asked the collector to stop.
pub fn Folder.save(self, heat: Heat) {
  // It only succeeds once this heat has been written and synced.
  claim if succeeds {
    last io.save(path, saved, is_durable) returned _
      and path == @heat_file()
      and saved == heat_format.encode(heat)
      and is_durable
  }

  as_cleanup(() => io.save(@heat_file(), heat_format.encode(heat)))
}

// The file appears whole, and is never replaced. It's also how later runs know that the heat is
// over.
pub fn Folder.publish(self, results: Str) {
  claim if succeeds {
    last io.save_new(path, saved, _) returned _
      and path == @results_file()
      and saved == results.bytes
  }

  io.save_new(@results_file(), results)
}
