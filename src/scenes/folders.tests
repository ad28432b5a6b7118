// Which folders a run takes, and how it keeps to the one that it started in.
import file_details
import io
import system { FakeDisk }
import server/scenarios {
  connect_to, main_host, power_loss, read_file, read_file_bytes, wait, write_file,
}
import ./stage { Setup, expect_failure, kai_and_ann, say, stop, usual, with_heat, with_machine }

with scenarios

type DiskChange = rename(from: Path, to: Path) | link(at: Path, folder: Path) | delete(Path)

// Does what someone might do in a shell on the collector's machine.
fn change_disk(change: DiskChange) {
  // File calls may wait, which `edit_disk` doesn't allow, so the disk is taken out meanwhile.
  var disk = main_host().edit_disk(own => replace(edit own, FakeDisk.new()))
  with Fs, Disk, FileInfo, FileControl = edit disk {
    match change {
      :rename(from, to) => io.rename(from, to)
      :link(at, folder) => {
        io.make_folders(folder)
        io.remove(at)
        file_details.make_symlink(folder, at)
      }
      :delete(path) => io.remove_tree(path)
    }
  }

  main_host().edit_disk(own => swap(edit own, edit disk))
}

test "a folder is refused if it's in use, holds another heat or is damaged" {
  with_heat(usual, _ => {
    expect_failure(usual.command(), "another collector is using")
    power_loss()
    for extra in ["--judge di", "--surfer mo"] {
      expect_failure("{usual.command()} {extra}", "other surfers or judges")
    }

    expect_failure("{usual.command()} --heat r2", "started with no --heat")

    write_file("heat/heat.saved", "")
    expect_failure("{usual.command()} --heat r2", "is damaged")
    write_file("heat/heat.saved", "nonsense")
    expect_failure(usual.command(), "is damaged")
    expect read_file_bytes("heat/heat.saved") == "nonsense".bytes
  })
}

test "a heat stays in its own folder when the next heat is given that folder's name" {
  with_machine(() => {
    r1 = Setup { ..kai_and_ann, heat_name: "r1", grace: 3s }
    r2 = Setup { port: 7701, heat_name: "r2", surfers: ["lea"], judges: ["ann"] }
    is_link = each(false, true)
    if is_link { change_disk(:link("heat", "heat1")) }
    first = r1.start_without_feeds()
    expect say("timekeeper", "timekeeper r1\nwave kai 1\nhorn") == "ok\nok\nok\n"
    change_disk(if is_link { :link("heat", "heat2") } else { :rename("heat", "heat1") })

    second = r2.start_without_feeds()
    for who in ["timekeeper 2", "ann 2", "timekeeper 3"] { connect_to(who, 7701) }
    expect say("timekeeper 2", "timekeeper r2\nwave lea 1") == "ok\nok\n"
    expect say("ann 2", "judge ann r2\nscore lea 1 8") == "ok\nok\n"

    results = "results complete\nplace 1 kai 5.00 from 5.00\nwave kai 1 5.00\nend\n"
    expect say("ann", "judge ann r1\nscore kai 1 5") == "ok\nok\n" + results
    expect first.wait_for_exit(5s) == 0
    expect read_file("heat/results.txt") is none and read_file("heat1/results.txt") == results
    expect_failure(Setup { ..r1, folder: "heat1" }.command(), "already")

    _ = stop(second, :kill)
    _ = r2.start_without_feeds()
    expect say("timekeeper 3", "timekeeper r2\nhorn")
      == "ok\nok\nresults complete\nplace 1 lea 8.00 from 8.00\nwave lea 1 8.00\nend\n"
  })
}

test "once its folder is deleted, a run saves nothing, even if a new folder has the name" {
  with_heat(Setup { remind_every: 1h }, process => {
    _ = say("timekeeper", "wave kai 1\nhorn")
    change_disk(:delete("heat"))
    if each(false, true) { write_file("heat/notes.txt", "round two") }

    // Its next save is of a score, or else of the results.
    if each(false, true) { expect say("ann", "score kai 1 7") == "" } else { wait(1m) }
    expect process.wait_for_exit(1s) == 1 and process.stdout() == ""
    expect read_file_bytes("heat/heat.saved") is none and read_file("heat/results.txt") is none
  })
}

test "a folder is found however its path is spelled, and a file won't do" {
  with_machine(() => {
    for folder in ["day/h", "day", "day one/heat"] {
      write_file("{folder}/results.txt", "results complete\nplace 1 kai 0.00\nend\n")
    }

    for folder in ["old", "day one/heat"] { write_file("{folder}/heat.saved", "horn\n") }
    write_file("h", "round one\n")

    rest = "--listen 127.0.0.1:0 --surfer kai --judge ann"
    expect_failure("--folder ./day/h/ {rest}", "already")
    expect_failure("--folder day/../old {rest}", "damaged")
    expect_failure("--folder h {rest}", "folder")
    expect_failure("--folder 'day one/heat' {rest}", "already")
  })
}

test "a heat.saved that's a folder is refused" {
  with_machine(() => {
    write_file("h/heat.saved/notes.txt", "round one\n")
    expect_failure("--folder h --listen 127.0.0.1:0 --surfer kai --judge ann", "folder")
  })
}
