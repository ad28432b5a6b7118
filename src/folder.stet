// The folder in which one heat is kept, so that a later run can carry on with it.
import error
import file_details
import io
import system
import ./heat { Heat, Lineup }
import ./heat_format

const results_file = "results.txt"

pub type Folder {
  // It's held open, so that it stays the same folder wherever its path comes to lead.
  opened: io.Folder,
  lock: io.Lock,
  heat_file: Text,
}

// Creates the folder if it's missing, and keeps other collectors out of it.
pub fn Folder.open(path: Path) -> Folder {
  opened = io.Folder.open_or_create(path)
  lock = opened.lock(0s) catch io.Error { reason: :busy, .. } {
    fail error.other("another collector is using {opened.name}")
  }

  heat_file = follow_link(path, opened, "heat.saved")
  Folder { opened, lock, heat_file }
}

// Returns where in the folder this name leads, since an open folder's own calls follow no links.
fn follow_link(path: Path, opened: io.Folder, name: Str) -> Text {
  if opened.stat(name)?.kind != :link { return name }
  file_details.resolve_inside_text(path, name, :follow) catch io.Error { reason: :missing, .. } {
    // The link's file is yet to be made, so it can't be resolved. The first save makes it, under
    // the name that the link holds.
    system.decode_file_name(file_details.link_target_in(opened, name))
  }
}

// Returns the heat that an earlier run left here, or else a new one. Fails if its results are out.
pub fn Folder.load(self, lineup: Lineup) -> Heat {
  // A heat is never taken up again once its results are out.
  claim if succeeds {
    last io.Folder.exists(_, path) returned false and path == results_file
  }

  // A saved heat is carried on, and is never passed over because it can't be read.
  claim if succeeds {
    (last io.Folder.read(_, path, _) returned saved
        and path == @heat_file
        and heat_format.decode(saved) == result)
      or io.Folder.read failed io.Error { reason: :missing, .. }
  }

  // It's never another heat than the one that was asked for.
  claim if succeeds { result.lineup == lineup }

  if @opened.exists(results_file) {
    fail error.other("this heat's results are already out, in {@opened.name_of(results_file)}")
  }

  saved = @opened.read(@heat_file) catch io.Error { reason: :missing, .. } {
    return Heat.new(lineup)
  }

  heat = heat_format.decode(saved) else fail error.other("{@opened.name_of(@heat_file)} is damaged")
  if heat.lineup.heat_name != lineup.heat_name {
    option = heat.lineup.heat_name.map(name => "--heat {name}") else "no --heat"
    fail error.other(
      "{@opened.name} holds a heat that was started with {system.unquoted_line(option)}"
    )
  }

  if heat.lineup.drop_high_low != lineup.drop_high_low {
    option: Str = if lineup.drop_high_low { "without" } else { "with" }
    fail error.other("{@opened.name} holds a heat that was started {option} --drop-high-low")
  }

  if heat.lineup != lineup {
    fail error.other("{@opened.name} holds a heat with other surfers or judges")
  }

  heat
}

// A save finishes even if a signal has asked the collector to stop.
pub fn Folder.save(self, heat: Heat) {
  // It only succeeds once this heat has been written and synced.
  claim if succeeds {
    last io.Folder.save(_, path, saved, _, is_durable) returned _
      and path == @heat_file
      and saved == heat_format.encode(heat)
      and is_durable
  }

  as_cleanup(() => @opened.save(@heat_file, heat_format.encode(heat)))
}

// The file appears whole, and is never replaced. It's also how later runs know that the heat is
// over.
pub fn Folder.publish(self, results: Str) {
  claim if succeeds {
    last io.Folder.save_new(_, path, saved, _, is_durable) returned _
      and path == results_file
      and saved == results.bytes
      and is_durable
  }

  @opened.save_new(results_file, results)
}
