// The machine's date is set, during a run or between runs.
import server/scenarios { HostProcess, move_clock, power_loss, wait }
import ./stage {
  Setup, expect_results_in, hear, kai_and_ann, say, stop, usual, wait_until, with_heat,
  with_machine,
}

with scenarios

type DateChange = Int where -1440 <= it <= 1440  // minutes
type Downtime = Int where 0 <= it <= 10          // seconds
type Upset = date_set(DateChange) | power_cut(Downtime) | interrupted(DateChange, Downtime)
type Upsets = List<Upset> where it.size <= 4

fn suffer(upset: Upset, edit process: HostProcess) {
  match upset {
    :date_set(minutes) => {
      move_clock(1m * minutes)
      wait(1.1s)  // If the power went at once, no program could tell this from time spent stopped.
    }
    :power_cut(seconds) => {
      power_loss()
      wait(1s * seconds)
      process = Setup { remind_every: 1h }.restart()
    }
    :interrupted(minutes, seconds) => {
      move_clock(1m * minutes)
      expect stop(process, :int) == 130
      wait(1s * seconds)
      process = Setup { remind_every: 1h }.restart()
    }
  }
}

// These are in seconds. A run that started on a date beyond the deadline would be the one to
// publish, so a date that's set between runs is never far ahead.
type Shift = Int where -7200 <= it <= 7200
type ShiftBetweenRuns = Int where -7200 <= it <= 10

type DateFault = set_in_a_run(Shift) | set_between_runs(ShiftBetweenRuns) | mended_between_runs
type DateFaults = List<(DateFault, Downtime)> where it.size <= 5

test "a date that's set during a run doesn't move the deadline at a restart" {
  with_heat(usual, _ => {
    move_clock(each(1h, -1h))
    expect say("timekeeper", "wave kai 1\nhorn") == "ok\nok\n"
    wait(10s)
    power_loss()
    wait(10s)

    process = Setup { grace: 2m }.start_without_feeds()
    expect process.stdout() == ""
    expect say("ann 2", "judge ann\nscore kai 1 7") == "ok\nok\n"
    expect_results_in(process, 39.5s)
  })
}

test "the judges get one whole grace period and no more, through any restarts and changes of date" (
  before_horn: Upsets,
  after_horn: Upsets,
) {
  with_heat(Setup { remind_every: 1h }, first => {
    var process = first
    expect say("timekeeper", "wave kai 1") == "ok\n"
    for upset in before_horn { suffer(upset, edit process) }

    sounded = scenarios.now()
    expect say("timekeeper", "horn") == "ok\n"
    for upset in after_horn { suffer(upset, edit process) }
    expect_results_in(process, 1m - 1ms * (scenarios.now() - sounded))
  })
}

test "putting right a date that was an hour behind doesn't end the grace period" {
  with_machine(() => {
    setup = Setup { judges: ["ann"], grace: 2m, remind_every: 1h }
    var process = setup.start()
    expect say("timekeeper", "wave kai 1\nwave lea 1") == "ok\nok\n"
    expect say("ann", "score lea 1 6") == "ok\n"
    sounded = scenarios.now()
    expect say("timekeeper", "horn") == "ok\n"

    is_killed = each(true, false)
    if is_killed { _ = stop(process, :kill) }
    wait_until(sounded, 10s)
    move_clock(-1h)
    if is_killed { process = setup.restart() }
    wait_until(sounded, 20s)
    _ = stop(process, :term)

    move_clock(1h)
    wait_until(sounded, 30s)
    process = setup.restart()
    wait_until(sounded, 115s)
    if each(true, false) {
      expect say("ann", "score kai 1 9") == "ok\n" + """
        results complete
        place 1 kai 9.00 from 9.00
        place 2 lea 6.00 from 6.00
        wave kai 1 9.00
        wave lea 1 6.00
        end

        """
    } else {
      expect_results_in(process, 5s)
      expect process.stdout().starts_with("results missing ann\n")
    }
  })
}

test "however the date goes wrong after the horn, once it's mended the judges get their whole time" (
  before_horn: Shift,
  faults: DateFaults,
  is_killed: Bool,
) {
  with_machine(() => {
    setup = Setup { ..kai_and_ann, grace: 2m, remind_every: 1h }
    var process = setup.start(), wrong_by = 0s
    move_clock(1s * before_horn)
    sounded = scenarios.now()
    expect say("timekeeper", "wave kai 1\nhorn") == "ok\nok\n"

    for (fault, seconds) in faults + [(:mended_between_runs, 0)] {
      shift = match fault {
        :set_in_a_run(by) => 1s * by
        :set_between_runs(by) => 1s * by
        :mended_between_runs => -wrong_by
      }

      // If the next run's date is still wrong, this one needs a second to save any change. No
      // program could tell an unsaved jump past the deadline from time spent stopped.
      if fault is :set_between_runs(_) and is_killed { wait(1.1s) }

      is_stopped = fault is not :set_in_a_run(_)
      if is_stopped {
        _ = stop(process, if is_killed { :kill } else { :term })
      }

      move_clock(shift)
      wrong_by += shift
      wait(1s * seconds)
      if is_stopped { process = setup.restart() }
    }

    started = scenarios.now()
    wait_until(sounded, 119.9s)
    expect process.stdout() == ""
    wait_until(started, 2m)
    expect process.stdout().starts_with("results missing ann\n")
  })
}

test "a date that goes back between runs doesn't hold up the reminders" {
  with_heat(usual, _ => {
    _ = say("timekeeper", "wave kai 1")
    power_loss()
    move_clock(-24h)
    _ = Setup { remind_every: 10s }.restart()
    wait(10s)
    expect hear("bo") == "remind kai 1\n"
  })
}

test "a date that goes back between runs delays the results by one grace period at most" {
  with_heat(usual, _ => {
    _ = say("timekeeper", "wave kai 1")
    wait(each(0s, 5m))
    _ = say("timekeeper", "horn")
    power_loss()
    move_clock(-24h)
    process = usual.restart()
    wait(1m)
    expect process.stdout().starts_with("results ") and process.wait_for_exit(5s) == 0
  })
}

test "a date that went back before the horn doesn't begin the grace period again at a restart" {
  with_heat(usual, _ => {
    _ = say("timekeeper", "wave kai 1")
    power_loss()
    move_clock(-24h)
    _ = usual.restart()
    _ = say("timekeeper", "horn")
    power_loss()
    wait(20s)
    expect_results_in(usual.restart(), 39.5s)
  })
}
