// Stopping mid-heat, and carrying on in another run.
import unix
import server/scenarios { power_loss, read_file, run_command, set_disk_fault, wait }
import ./stage {
  Setup, expect_failure, expect_results_in, hear, say, stop, usual, with_heat, with_machine,
}

with scenarios

test "after a power cut the heat carries on, with its scores, its horn and its deadline" {
  with_heat(usual, _ => {
    expect say("ann", "score kai 1 7") == "ok held\n"
    expect say("timekeeper", "wave kai 1\nhorn") == "ok\nok\n"
    power_loss()
    wait(40s)

    process = usual.restart()
    expect say("ann", "score kai 1 7") == "ok repeated\n"
    expect say("timekeeper", "wave lea 1").starts_with("refused: ")
    expect say("bo", "score kai 1 8") == "ok\n"
    wait(18s)
    expect process.stdout() == ""
    wait(5s)
    expect process.stdout().starts_with("results missing cy\nplace 1 kai 7.50")
  })
}

test "after the horn, a restart with another grace period doesn't move the deadline" {
  with_heat(usual, _ => {
    expect say("timekeeper", "wave kai 1\nhorn") == "ok\nok\n"
    power_loss()
    wait(20s)

    process = Setup { grace: each(0s, 30s, 10m), remind_every: 1h }.restart()
    expect say("timekeeper", "horn") == "ok repeated\n"
    expect_results_in(process, 39s)
  })
}

test "before the horn, a restart's grace period takes the place of the first" {
  with_heat(usual, _ => {
    _ = say("timekeeper", "wave kai 1")
    power_loss()
    grace = each(10s, 2m)
    process = Setup { grace, remind_every: 1h }.restart()
    wait(30s)
    expect say("timekeeper", "horn") == "ok\n"
    expect_results_in(process, grace)
  })
}

test "a restart after the deadline publishes at once" {
  with_heat(usual, _ => {
    _ = say("timekeeper", "wave kai 1\nhorn")
    power_loss()
    wait(1m)
    process = Setup { grace: 10m }.start_without_feeds()
    expect process.wait_for_exit(1s) == 0
    expect process.stdout().starts_with("results missing ann bo cy\n")
  })
}

test "an overdue heat publishes while the next heat has its port, and one that isn't due fails" {
  with_machine(() => {
    grace = each(1s, 2m)
    r1 = Setup { folder: "a", heat_name: "r1", surfers: ["kai"], judges: ["ann", "bo"], grace }
    first = r1.start()
    expect say("timekeeper", "wave kai 1") == "ok\n"
    expect say("ann", "score kai 1 7") == "ok\n"
    expect say("timekeeper", "horn") == "ok\n"
    _ = stop(first, :kill)

    _ = Setup { ..r1, folder: "b", heat_name: "r2" }.start_without_feeds()
    wait(2s)
    if grace == 1s {
      results = "results missing bo\nplace 1 kai 7.00 from 7.00\nwave kai 1 7.00 missing bo\nend\n"
      outcome = run_command(r1.command())
      expect outcome.exit_code == 0 and outcome.stdout == results
      expect read_file("a/results.txt") == results
      expect_failure(r1.command(), "already out")
    } else {
      expect_failure(r1.command(), "in use")
      expect read_file("a/results.txt") is none
    }

    expect say("timekeeper 2", "timekeeper r2\nhorn")
      == "ok\nok\nresults complete\nplace 1 kai 0.00\nend\n"
  })
}

test "a signal stops the collector without results, and the next run carries on" {
  with_heat(usual, process => {
    _ = say("timekeeper", "wave kai 1\nhorn")
    for judge in ["ann", "bo"] { _ = say(judge, "score kai 1 7") }
    stops: [(unix.SignalKind, Int)] = [(:hup, 129), (:int, 130), (:term, 143)]
    (signal, exit_code) = each(stops)
    expect stop(process, signal) == exit_code
    expect process.stdout() == "" and process.stderr().contains("stopped mid-heat")
    expect read_file("heat/results.txt") is none

    _ = usual.restart()
    expect say("cy", "score kai 1 4").starts_with("ok\nresults complete\nplace 1 kai 6.00")
  })
}

test "a signal that comes while the last change is being saved doesn't stop the results" {
  with_heat(usual, process => {
    set_disk_fault(:slow(500ms))
    expect say("timekeeper", "horn") == ""
    process.signal(:term)
    expect process.wait_for_exit(10s) == 143
    expect process.stdout().starts_with("results complete\n")
    expect hear("ann") == process.stdout()
  })
}

test "a score that can't be saved gets no ok, and stops the collector" {
  with_heat(usual, process => {
    _ = say("timekeeper", "wave kai 1")
    set_disk_fault(:full)
    expect say("ann", "score kai 1 7") == ""
    expect process.wait_for_exit(1s) == 1

    set_disk_fault(:ok)
    _ = usual.restart()
    expect say("ann", "score kai 1 7") == "ok\n"
  })
}
