// Tests of the whole program. There are more in scenes/, by subject.
import file_details
import io
import system { FakeDisk }
import tasks
import server/scenarios {
  close, connect_to, main_host, power_loss, read_file, read_file_bytes, run_command, wait,
  write_bytes, write_file,
}
import ./samples
import ./scenes/stage {
  Setup, expect_failure, judges, kai_and_ann, longest_name, say, send, stop, usual, went_to,
  with_heat, with_machine,
}

with scenarios

const place = "--folder heat --listen 127.0.0.1:8090"
const lineup = "--surfer kai --surfer lea --judge ann --judge bo --judge cy"

type DiskChange = rename(from: Path, to: Path) | link(at: Path, folder: Path) | delete(Path)

// Does what someone might do in a shell on the collector's machine.
fn change_disk(change: DiskChange) {
  // File calls may wait, which `edit_disk` doesn't allow, so the disk is taken out meanwhile.
  var disk = main_host().edit_disk(own => replace(edit own, FakeDisk.new()))
  with Fs, Disk, FileInfo, FileControl = edit disk {
    match change {
      :rename(from, to) => io.rename(from, to)
      :link(at, folder) => {
        io.make_folders(folder)
        io.remove(at)
        file_details.make_symlink(folder, at)
      }
      :delete(path) => io.remove_tree(path)
    }
  }

  main_host().edit_disk(own => swap(edit own, edit disk))
}

// Returns what's saved once ann has given kai's first wave 7, and stops the collector.
fn save_a_score() -> List<u8> {
  expect say("timekeeper", "wave kai 1") == "ok\n" and say("ann", "score kai 1 7") == "ok\n"
  power_loss()
  read_file_bytes("heat/heat.saved") else panic("the heat was saved")
}

fn expect_damaged(saved: [u8]) {
  write_file("heat/heat.saved", saved)
  expect_failure(usual.command(), "is damaged")
  expect read_file_bytes("heat/heat.saved") == saved and read_file("heat/results.txt") is none
}

const scripts: [(Str, Str)] = [
  ("timekeeper", "timekeeper\nwave kai 1\nhorn\nwave lea 1\n"),
  ("ann", "judge ann\nscore kai 1 6\nscore lea 1 9\nscore kai 1 6\n"),
  ("bo", "judge bo\nscore kai 1 7\nscore kai 1 7\n"),
  ("cy", "judge cy\nscore lea 1 9\nscore kai 1 9.5\n"),
]

// Whether this judge's score for lea beat the horn, or none if they heard nothing after sending it.
fn was_held(judge: Str, heard: [Text]) -> Bool? {
  index = scripts.find_where(((who, _)) => who == judge) else panic("each judge has a script")
  at = scripts[index].1.lines().find("score lea 1 9") else return false
  replies = heard[index].lines().filter(line => not line.starts_with("remind "))
  replies.get(at)?.starts_with("ok")
}

// Expects the scripts' results, in which lea's wave is listed with the scores that were held.
fn expect_scripted_results(results: Str, heard: [Text]) {
  // A score that got no reply may or may not have been saved.
  scorers = judges.filter(judge => was_held(judge, heard) else results.words().has(judge))
  uncounted = if scorers.is_empty() {
    ""
  } else {
    "uncounted lea 1 scored by {scorers.join(" ")}\n"
  }

  expect results
    == "results complete\nplace 1 kai 7.50 from 7.50\nplace 2 lea 0.00\nwave kai 1 7.50\n{uncounted}end\n"
}

// Has every feed connect and send its whole script at the same time, and returns what each heard.
fn play_scripts(played: [(Str, Str)]) -> List<Text> {
  tasks.map(played, ((who, script)) => {
    // A reply waits for its save, and a simulation's disk can take over a second for those.
    heard = write_bytes(who, script, 30s).body
    close(who)
    heard
  })
}

// Each feed takes back some of its own changes, so a resend that was taken as new would show.
const changing_scripts: [(Str, Str)] = [
  (
    "timekeeper",
    "timekeeper\nwave kai 1\nwave lea 1\nwithdraw kai 1 1\nrestore kai 1 2\nwithdraw lea 1 1\n",
  ),
  ("ann", "judge ann\nscore kai 1 1\ncorrect kai 1 2 1\ncorrect kai 1 6 2\n"),
  ("bo", "judge bo\nscore kai 1 7\ncorrect kai 1 1 1\ncorrect kai 1 7 2\nscore lea 1 9\n"),
  ("cy", "judge cy\nscore kai 1 9.5\n"),
]

// ann sends the same lines on two connections. A resend that was taken as new would score wave 3.
const next_scripts: [(Str, Str)] = [
  ("ann", "judge ann\nscore kai next 9\nscore kai next 3\n"),
  ("ann 2", "judge ann\nscore kai next 9\nscore kai next 3\n"),
  ("bo", "judge bo\nscore kai next 8\nscore kai next 2\n"),
  ("cy", "judge cy\nscore kai 1 7\nscore kai next 1\n"),
]

test "--drop-high-low needs four judges, whatever the folder holds" {
  with_machine(() => {
    is_out = each(false, true)
    if is_out {
      write_file("heat/results.txt", "results complete\nplace 1 kai 0.00\nend\n")
    } else {
      write_file("heat/heat.saved", "heat")
    }

    outcome = run_command("{place} {each(lineup, "--surfer kai --judge ann")} --drop-high-low")
    expect outcome.exit_code == 2 and outcome.stdout == "" and outcome.stderr.contains("four")
    panel = each("--judge di", "--judge di --judge ed")
    expect_failure(
      "{place} {lineup} {panel} --drop-high-low",
      if is_out { "already" } else { "damaged" },
    )
  })
}

test "next is a name like any other on the command line, and not an option" {
  with_machine(() => {
    twice = run_command("{place} --surfer next --surfer next --judge ann")
    expect twice.exit_code == 2 and twice.stdout == "" and twice.stderr.contains("twice")
    option = run_command("{place} --surfer kai --judge ann --next")
    expect option.exit_code == 2 and option.stdout == "" and option.stderr.contains("--next")

    write_file("heat/heat.saved", "score kai next 7.5\n")
    expect_failure("{place} --surfer kai --surfer next --judge ann", "damaged")
    write_file("heat/results.txt", "results complete\nplace 1 next 0.00\nend\n")
    expect_failure("{place} --surfer next --judge next --heat next", "already")
  })
}

test "a folder is refused if it's in use, holds another heat or is damaged" {
  with_heat(usual, _ => {
    expect_failure(usual.command(), "another collector is using")
    power_loss()
    for extra in ["--judge di", "--surfer mo"] {
      expect_failure("{usual.command()} {extra}", "other surfers or judges")
    }

    expect_failure("{usual.command()} --heat r2", "started with no --heat")

    write_file("heat/heat.saved", "")
    expect_failure("{usual.command()} --heat r2", "is damaged")
    write_file("heat/heat.saved", "nonsense")
    expect_failure(usual.command(), "is damaged")
    expect read_file_bytes("heat/heat.saved") == "nonsense".bytes
  })
}

test "a heat stays in its own folder when the next heat is given that folder's name" {
  with_machine(() => {
    r1 = Setup { ..kai_and_ann, heat_name: "r1", grace: 3s }
    r2 = Setup { port: 7701, heat_name: "r2", surfers: ["lea"], judges: ["ann"] }
    is_link = each(false, true)
    if is_link { change_disk(:link("heat", "heat1")) }
    first = r1.start_without_feeds()
    expect say("timekeeper", "timekeeper r1\nwave kai 1\nhorn") == "ok\nok\nok\n"
    change_disk(if is_link { :link("heat", "heat2") } else { :rename("heat", "heat1") })

    second = r2.start_without_feeds()
    for who in ["timekeeper 2", "ann 2", "timekeeper 3"] { connect_to(who, 7701) }
    expect say("timekeeper 2", "timekeeper r2\nwave lea 1") == "ok\nok\n"
    expect say("ann 2", "judge ann r2\nscore lea 1 8") == "ok\nok\n"

    results = "results complete\nplace 1 kai 5.00 from 5.00\nwave kai 1 5.00\nend\n"
    expect say("ann", "judge ann r1\nscore kai 1 5") == "ok\nok\n" + results
    expect first.wait_for_exit(5s) == 0
    expect read_file("heat/results.txt") is none and read_file("heat1/results.txt") == results
    expect_failure(Setup { ..r1, folder: "heat1" }.command(), "already")

    _ = stop(second, :kill)
    _ = r2.start_without_feeds()
    expect say("timekeeper 3", "timekeeper r2\nhorn")
      == "ok\nok\nresults complete\nplace 1 lea 8.00 from 8.00\nwave lea 1 8.00\nend\n"
  })
}

test "once its folder is deleted, a run saves nothing, even if a new folder has the name" {
  with_heat(Setup { remind_every: 1h }, process => {
    _ = say("timekeeper", "wave kai 1\nhorn")
    change_disk(:delete("heat"))
    if each(false, true) { write_file("heat/notes.txt", "round two") }

    // Its next save is of a score, or else of the results.
    if each(false, true) { expect say("ann", "score kai 1 7") == "" } else { wait(1m) }
    expect process.wait_for_exit(1s) == 1 and process.stdout() == ""
    expect read_file_bytes("heat/heat.saved") is none and read_file("heat/results.txt") is none
  })
}

test "a folder is found however its path is spelled, and a file won't do" {
  with_machine(() => {
    for folder in ["day/h", "day", "day one/heat"] {
      write_file("{folder}/results.txt", "results complete\nplace 1 kai 0.00\nend\n")
    }

    for folder in ["old", "day one/heat"] { write_file("{folder}/heat.saved", "horn\n") }
    write_file("h", "round one\n")

    rest = "--listen 127.0.0.1:0 --surfer kai --judge ann"
    expect_failure("--folder ./day/h/ {rest}", "already")
    expect_failure("--folder day/../old {rest}", "damaged")
    expect_failure("--folder h {rest}", "folder")
    expect_failure("--folder 'day one/heat' {rest}", "already")
  })
}

test "one altered bit doesn't change a score or a surfer" {
  with_heat(usual, _ => {
    var saved = save_a_score()
    seven = saved.find_bytes(u16(700).le_bytes()) else panic("the score is there")
    kai = saved.find_bytes("kai") else panic("the surfer is there")
    saved[each(seven + 1, kai)] ^= 1  // That makes 9.56, or jai.
    expect_damaged(saved)
  })
}

test "a saved heat that's altered or cut short anywhere is refused, and left as it is" {
  with_heat(usual, _ => {
    saved = save_a_score()
    for at in 0..saved.size {
      var altered = copy saved
      altered[at] ^= 1 << (at % 8)
      expect_damaged(altered)
      expect_damaged(saved[..at])
    }
  })
}

test "a heat that an earlier build saved carries on, and is checked from then on" {
  with_machine(() => {
    write_file("heat/heat.saved", samples.unchecked_heat())
    expect_failure("{kai_and_ann.command()} --heat r2", "started with no --heat")
    _ = kai_and_ann.start_without_feeds()
    expect say("ann", "judge ann\nscore kai 1 7") == "ok\nok repeated\n"
    power_loss()

    saved = read_file_bytes("heat/heat.saved") else panic("the heat was saved")
    expect_damaged(saved.replace("kai", "jai"))
  })
}

test "a heat from before corrections carries on without --drop-high-low, and can be changed" {
  with_machine(() => {
    setup = Setup { surfers: ["kai"], judges: ["ann", "bo", "cy", "di"], grace: 0s }
    write_file("heat/heat.saved", samples.heat_before_corrections())
    expect_failure("{setup.command()} --drop-high-low", "started without --drop-high-low")
    expect read_file_bytes("heat/heat.saved") == samples.heat_before_corrections()

    process = setup.start_without_feeds()
    _ = say("ann", "judge ann\ncorrect kai 1 8 1")
    _ = say("timekeeper", "timekeeper\nwithdraw kai 1 1\nhorn")
    expect process.stdout()
      .ends_with("\nwithdrawn kai 1\ncorrected kai 1 by ann from 7.00 to 8.00\nend\n")
  })
}

test "a heat from before next carries on, and takes next scores" {
  with_machine(() => {
    write_file("heat/heat.saved", samples.heat_before_next())
    process = kai_and_ann.start()
    expect say("ann", "score kai next 7\nscore kai next 8") == went_to(1).repeat(2)
    expect say("ann", "score kai next 6") == "ok wave 3\n"
    expect say("timekeeper", "horn") == "ok\n" + process.stdout()
    expect process.stdout() == """
      results complete
      place 1 kai 14.00 from 8.00 6.00
      wave kai 1 8.00
      wave kai 3 6.00
      withdrawn kai 2
      corrected kai 1 by ann from 7.00 to 8.00
      end

      """
  })
}

test "a stranger's score in an unchecked heat is listed, and doesn't stop the results" {
  with_machine(() => {
    var saved = samples.unchecked_heat()
    saved[saved.find_last('k') else panic("the score names kai")] = 'j'
    write_file("heat/heat.saved", saved)
    process = Setup { ..kai_and_ann, grace: 0s }.start_without_feeds()
    _ = say("timekeeper", "timekeeper\nhorn")
    expect process.stdout().ends_with("missing ann\nuncounted jai 1 scored by ann\nend\n")
  })
}

test "feeds that race each other get the same ranking in any order" {
  with_machine(() => {
    process = Setup { grace: 2m }.start_without_feeds()
    heard = simulate(only: [], () => play_scripts(scripts))
    expect process.wait_for_exit(5s) == 0
    expect judges.all(judge => was_held(judge, heard) is not none)
    expect_scripted_results(process.stdout(), heard)
    expect heard.any(text => text.ends_with(process.stdout()))
  })
}

test "whatever fails, nothing that got an ok is lost, and the results go out once" {
  with_machine(() => {
    // No fault lasts as long as this grace period.
    first = Setup { grace: 24h }.start_without_feeds()
    heard = simulate(() => play_scripts(scripts))
    power_loss()

    // Only a feed that didn't get all of its replies sends its script again.
    second = Setup { grace: 24h }.start_without_feeds()
    for index, (who, script) in scripts {
      if heard[index].count("\n") < script.count("\n") { _ = send(who, script) }
    }

    _ = second.wait_for_exit(10s)
    results = read_file("heat/results.txt") else ""
    expect_scripted_results(results, heard)
    printed = first.stdout() + second.stdout()
    expect printed == results or printed == ""
    if heard.any(text => text.contains("results")) { expect second.stdout() == "" }
  })
}

test "whatever fails while feeds race to make changes, resending makes each change just once" {
  with_machine(() => {
    _ = Setup { remind_every: 24h }.start_without_feeds()
    heard = simulate(() => play_scripts(changing_scripts))
    power_loss()

    // Each feed resends what was answered, last first, and then the rest in its first order.
    process = Setup { remind_every: 24h }.start_without_feeds()
    for index, (who, script) in changing_scripts {
      lines = script.lines()
      expect say(who, lines[0]) == "ok\n"
      answered = max(heard[index].count("\n"), 1)
      for line in lines[1..answered].reversed() { expect say(who, line) == "ok repeated\n" }
      for line in lines[answered..] { expect say(who, line).starts_with("ok") }
    }

    expect say("timekeeper", "horn") == "ok\n" + process.stdout()
    expect process.stdout() == """
      results complete
      place 1 kai 7.50 from 7.50
      place 2 lea 0.00
      wave kai 1 7.50
      uncounted lea 1 scored by bo
      withdrawn lea 1
      corrected kai 1 by ann from 1.00 to 2.00
      corrected kai 1 by ann from 2.00 to 6.00
      corrected kai 1 by bo from 7.00 to 1.00
      corrected kai 1 by bo from 1.00 to 7.00
      end

      """
  })
}

test "whatever fails while judges race to score by next, resending counts each score once" {
  with_machine(() => {
    setup = Setup { grace: 0s, remind_every: 24h }
    _ = setup.start_without_feeds()
    expect say("timekeeper", "timekeeper\nwave kai 3\nwave kai 2\nwave kai 1") == "ok\n".repeat(4)
    close("timekeeper")
    heard = simulate(() => play_scripts(next_scripts))
    power_loss()

    // Each feed resends all of its lines. Those that were answered have been saved.
    process = setup.start_without_feeds()
    for index, (who, script) in next_scripts {
      for number, line in script.lines() {
        reply = say(who, line)
        if not line.contains("next") { continue }
        is_answered = number < heard[index].count("\n")
        expect reply == went_to(number) or (not is_answered and reply == "ok wave {number}\n")
      }
    }

    expect say("timekeeper", "timekeeper\nhorn") == "ok\nok\n" + process.stdout()
    expect process.stdout() == """
      results missing ann bo cy
      place 1 kai 10.00 from 8.00 2.00
      place 2 lea 0.00
      wave kai 3 unscored missing ann bo cy
      wave kai 2 2.00
      wave kai 1 8.00
      end

      """
  })
}

test "a heat's name has the same limits as other names" {
  with_machine(() => {
    name = each("'round 2'", "''", "{longest_name}n")
    outcome = run_command("{place} {lineup} --heat {name}")
    expect outcome.exit_code == 2 and outcome.stdout == ""
    expect outcome.stderr.contains("one word of at most 200 bytes")

    write_file("heat/results.txt", "results complete\nplace 1 kai 0.00\nend\n")
    expect_failure("{place} {lineup} --heat {longest_name}", "already out")
  })
}

test "a bad command line is refused" {
  with_machine(() => {
    options = each(
      "--surfer kai",
      "--judge ann",
      "{lineup} --judge ann",
      "{lineup} --surfer 'two words'",
      "{lineup} --surfer {longest_name}n",
      "{lineup} --grace -1s",
      "{lineup} --remind-every 0s",
    )
    expect run_command("{place} {options}").exit_code == 2
  })
}

test "an address needs a port and a duration needs a unit, and the refusal says what's wrong" {
  with_machine(() => {
    (options, message) = each(
      ("", "--listen"),
      ("--listen 127.0.0.1", "HOST:PORT"),
      ("--listen 127.0.0.1:0 --grace 20", "--grace"),
    )
    outcome = run_command("--folder h --surfer kai --judge ann {options}")
    expect outcome.exit_code == 2 and outcome.stdout == "" and outcome.stderr.contains(message)
  })
}

test "a name is measured in bytes, its case matters, and a judge may share a surfer's" {
  with_machine(() => {
    command = "--folder h --listen 127.0.0.1:0 --surfer kai --judge ann"
    outcome = run_command("{command} --judge {"ë".repeat(101)}")
    expect outcome.exit_code == 2 and outcome.stdout == "" and outcome.stderr.contains("200")

    write_file("h/results.txt", "")
    expect_failure("{command} --judge {"ë".repeat(100)} --surfer Kai --judge kai", "already")
  })
}

test "a heat.saved that's a folder is refused" {
  with_machine(() => {
    write_file("h/heat.saved/notes.txt", "round one\n")
    expect_failure("--folder h --listen 127.0.0.1:0 --surfer kai --judge ann", "folder")
  })
}
