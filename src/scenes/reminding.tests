// Who is reminded of a missing score, and when.
import server/scenarios { close, power_loss, wait }
import ./stage { Setup, expect_results_in, hear, say, usual, with_heat }

with scenarios

test "only a slow judge is reminded, again and again, until the score comes" {
  with_heat(Setup { remind_every: 10s }, _ => {
    _ = say("timekeeper", "wave kai 1")
    _ = say("ann", "score kai 1 5")
    wait(9s)
    expect hear("bo") == ""
    wait(1s)
    expect hear("bo") == "remind kai 1\n"
    expect say("bo", "score kai 1 5") == "ok\n"

    _ = say("timekeeper", "horn")
    wait(20s)
    expect hear("cy") == "remind kai 1\n".repeat(3)
    for who in ["timekeeper", "ann", "bo"] { expect hear(who) == "" }

    close("cy")
    expect say("cy", "judge cy") == "ok\n"
    wait(10s)
    expect hear("cy") == "remind kai 1\n"
  })
}

test "a judge who has reconnected is reminded, and told the results, on every connection" {
  with_heat(Setup { remind_every: 10s }, process => {
    // The collector can't tell which of these are dead.
    for again in ["bo 2", "bo 3"] { expect say(again, "judge bo") == "ok\n" }
    connections: [Str] = ["bo", "bo 2", "bo 3"]
    expect hear("stranger") == ""
    _ = say("timekeeper", "wave kai 1")
    for judge in ["ann", "cy"] { _ = say(judge, "score kai 1 5") }
    wait(10s)
    for each in connections { expect hear(each) == "remind kai 1\n" }

    // A score on one connection ends the reminders on all of them, and counts once.
    expect say("bo 2", "score kai 1 8") == "ok\n"
    expect say("bo", "score kai 1 8") == "ok repeated\n"
    wait(20s)
    expect say("timekeeper", "horn").starts_with("ok\nresults complete\nplace 1 kai 6.00 ")
    for each in connections { expect hear(each) == process.stdout() }
    expect hear("stranger") == ""
  })
}

test "by default, reminders come every 15 seconds and the grace period is two minutes" {
  with_heat(Setup { grace: none, remind_every: none }, process => {
    _ = say("timekeeper", "wave kai 1\nhorn")
    wait(14s)
    expect hear("bo") == ""
    wait(1s)
    expect hear("bo") == "remind kai 1\n"
    expect_results_in(process, 104.5s)
  })
}

test "a restart keeps each wave's turns, and doesn't make up for those that it missed" {
  with_heat(usual, _ => {
    _ = say("timekeeper", "wave kai 1")
    power_loss()
    wait(24s)
    _ = Setup { remind_every: 10s }.restart()
    wait(4s)
    expect hear("bo") == ""
    wait(2s)
    expect hear("bo") == "remind kai 1\n"
  })
}
