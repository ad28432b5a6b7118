// Scoring by `next`, and resending such a score.
import server/scenarios { power_loss, set_disk_fault, wait }
import ./stage {
  Setup, already_gave, expect_results_in, hear, kai_and_ann, say, stop, usual, went_to, with_heat,
  with_machine,
}

with scenarios

const no_next_wave =
  "refused: no wave of that surfer is waiting for your score, so give the wave's number\n"

test "each judge has their own next wave, and a next score can send the results out" {
  with_heat(Setup { judges: ["ann", "bo"] }, process => {
    expect say("timekeeper", "wave kai 1\nwave lea 1\nwave kai 2") == "ok\nok\nok\n"
    expect say("ann", "score kai next 7") == "ok wave 1\n"
    expect say("ann", "score lea next 6") == "ok wave 1\n"
    expect say("ann", "score kai next 8.5") == "ok wave 2\n"
    expect say("bo", "score kai 1 8") == "ok\n"
    expect say("bo", "score kai next 7.5") == "ok wave 2\n"
    expect say("timekeeper", "horn") == "ok\n"
    expect say("bo", "score lea next 6.5") == "ok wave 1\n" + process.stdout()
    expect process.stdout() == """
      results complete
      place 1 kai 15.50 from 8.00 7.50
      place 2 lea 6.25 from 6.25
      wave kai 1 7.50
      wave lea 1 6.25
      wave kai 2 8.00
      end

      """
  })
}

test "a next score with no wave to take it is refused, and never held" {
  with_heat(Setup { surfers: ["kai", "next"], judges: ["ann"] }, process => {
    expect say("ann", "score kai next 5") == no_next_wave
    expect say("timekeeper", "wave kai 1\nwave next 1") == "ok\nok\n"
    expect say("timekeeper", "wave kai next").starts_with("refused: ")
    expect say("ann", "score zed next 5") == "refused: that surfer isn't in this heat\n"
    for line in ["score kai next 10.5", "score kai next", "score kai Next 5"] {
      expect say("ann", line).starts_with("refused: ")
    }

    expect say("ann", "score kai next 6\nscore next next 4") == "ok wave 1\nok wave 1\n"
    expect say("ann", "correct kai next 7 1").starts_with("refused: ")
    expect say("ann", "score kai next 7") == no_next_wave
    expect say("timekeeper", "horn") == "ok\n" + process.stdout()
    expect process.stdout() == """
      results complete
      place 1 kai 6.00 from 6.00
      place 2 next 4.00 from 4.00
      wave kai 1 6.00
      wave next 1 4.00
      end

      """
  })
}

test "a next score goes to the lowest wave that counts just now, and is saved like any other" {
  with_heat(kai_and_ann, first => {
    expect say("timekeeper", "wave kai 10\nwave kai 1\nwave kai 3\nwithdraw kai 1 1")
      == "ok\n".repeat(4)
    expect say("ann", "score kai next 6") == "ok wave 3\n"
    expect say("timekeeper", "restore kai 1 2") == "ok\n"
    expect say("ann", "score kai next 0.4") == "ok wave 1\n"

    _ = stop(first, :kill)
    process = kai_and_ann.restart()
    expect say("ann", "correct kai 1 4 1") == "ok\n"
    expect say("ann", "score kai next 9") == "ok wave 10\n"
    expect say("timekeeper", "horn") == "ok\n" + process.stdout()
    expect process.stdout() == """
      results complete
      place 1 kai 15.00 from 9.00 6.00
      wave kai 10 9.00
      wave kai 3 6.00
      wave kai 1 4.00
      corrected kai 1 by ann from 0.40 to 4.00
      end

      """
  })
}

test "a next score passes over one that was held, and ends that judge's reminders for its wave" {
  setup = Setup { surfers: ["kai"], judges: ["ann", "bo"], grace: 15s, remind_every: 10s }
  with_heat(setup, process => {
    expect say("ann", "score kai 1 5") == "ok held\n"
    expect say("timekeeper", "wave kai 1\nwave kai 2") == "ok\nok\n"
    wait(4.9s)
    expect say("ann", "score kai next 8") == "ok wave 2\n"
    expect say("bo", "score kai next 6") == "ok wave 1\n"
    wait(4.5s)
    expect hear("bo") == ""
    wait(400ms)
    expect hear("bo") == "remind kai 2\n"
    wait(1.7s)
    expect say("timekeeper", "horn") == "ok\n"
    wait(7.6s)
    expect hear("bo") == ""
    wait(400ms)
    expect hear("bo") == "remind kai 2\n"

    expect_results_in(process, 6.7s)
    for judge in ["ann", "bo"] { expect hear(judge) == process.stdout() }
    expect process.stdout() == """
      results missing bo
      place 1 kai 13.50 from 8.00 5.50
      wave kai 1 5.50
      wave kai 2 8.00 missing bo
      end

      """
  })
}

test "a next score finds a lower wave that was read together with it" {
  with_heat(usual, _ => {
    expect say("timekeeper 2", "timekeeper") == "ok\n" and say("ann 2", "judge ann") == "ok\n"
    _ = say("timekeeper", "wave kai 1\nwithdraw kai 1 1\nwave kai 5\nwave kai 6")
    (line, number) = each(("restore kai 1 2", 1), ("wave kai 2", 2))

    // These lines arrive while a score is being saved, so the collector reads them together.
    set_disk_fault(:slow(2s))
    expect say("bo", "score kai 5 7") == ""
    expect say("ann", "score kai next 7") == ""
    expect say("timekeeper 2", line) == ""
    expect say("ann 2", "score kai next 8") == ""
    set_disk_fault(:ok)
    wait(5s)
    expect hear("ann") == "ok wave 5\n" and hear("ann 2") == "ok wave {number}\n"
  })
}

test "a resent next score never counts twice, and the same points can still be given by number" {
  with_machine(() => {
    var process = kai_and_ann.start()
    _ = say("timekeeper", "wave kai 1\nwave kai 2\nwave kai 3")
    expect say("ann", "score kai next 9\nscore kai next 2") == "ok wave 1\nok wave 2\n"
    if each(false, true) {
      power_loss()
      process = kai_and_ann.restart()
    }

    expect say("ann", "score kai next 9\nscore kai next 2.00") == went_to(1) + went_to(2)
    expect say("ann 2", "judge ann\nscore kai next 9") == "ok\n" + went_to(1)
    expect say("ann", "score kai 1 9\nscore kai 1 8") == "ok repeated\n" + already_gave("9.00")
    expect say("timekeeper", "horn") == "ok\n"
    expect say("ann", "score kai 3 2") == "ok\n" + process.stdout()
    expect process.stdout().ends_with("\nwave kai 1 9.00\nwave kai 2 2.00\nwave kai 3 2.00\nend\n")
  })
}

test "a score that was refused as next, and then given by number, counts once when both are resent" {
  with_machine(() => {
    setup = Setup { judges: ["ann"], grace: 2m, remind_every: 1h }
    var process = setup.start()
    expect say("timekeeper", "wave lea 1\nwave lea 2") == "ok\nok\n"
    expect say("ann", "score lea 1 7\nscore lea 2 7") == "ok\nok\n"
    both_forms = "score kai next 9\nscore kai 1 9"
    expect say("ann", both_forms) == no_next_wave + "ok held\n"
    expect say("timekeeper", "wave kai 1\nwave kai 2") == "ok\nok\n"
    if each(false, true) {
      _ = stop(process, :kill)
      process = setup.restart()
    }

    expect say("ann 2", "judge ann\n{both_forms}") == "ok\n{went_to(1)}ok repeated\n"
    expect say("ann 2", "score lea next 7") == went_to(1)
    expect say("ann 2", "correct lea 2 6 1\nscore lea next 6") == "ok\n" + went_to(2)
    expect say("timekeeper", "horn") == "ok\n"
    expect_results_in(process, 2m)
    expect process.stdout() == """
      results missing ann
      place 1 lea 13.00 from 7.00 6.00
      place 2 kai 9.00 from 9.00
      wave lea 1 7.00
      wave lea 2 6.00
      wave kai 1 9.00
      wave kai 2 unscored missing ann
      corrected lea 2 by ann from 7.00 to 6.00
      end

      """
  })
}

test "a line with a number is taken even if the same points went to another wave by next" {
  with_heat(kai_and_ann, _ => {
    expect say("timekeeper", "wave kai 1\nwave kai 2") == "ok\nok\n"
    both_forms = "score kai next 9\nscore kai 2 9"
    expect say("ann", both_forms) == "ok wave 1\nok\n"
    expect say("ann 2", "judge ann\n{both_forms}") == "ok\n{went_to(1)}ok repeated\n"
    expect say("timekeeper", "horn") == "ok\n" + """
      results complete
      place 1 kai 18.00 from 9.00 9.00
      wave kai 1 9.00
      wave kai 2 9.00
      end

      """
  })
}
