// Correcting a score, and withdrawing or restoring a wave.
import server/scenarios { power_loss, wait }
import ./stage { Setup, already_gave, expect_results_in, hear, judges, say, stop, usual, with_heat }

with scenarios

fn next_is(number: Int) -> Text {
  "refused: your next change to that wave is number {number}\n"
}

const results_due = "refused: the results are already due\n"

test "a judge corrects a slip, and resending after a crash neither undoes nor repeats it" {
  with_heat(usual, first => {
    expect say("timekeeper", "wave kai 1\nwave lea 1") == "ok\nok\n"
    for judge in ["ann", "bo"] { expect say(judge, "score kai 1 7.5") == "ok\n" }
    for judge in judges { expect say(judge, "score lea 1 6.5") == "ok\n" }
    expect say("cy", "correct kai 1 7.5 1") == "refused: you haven't scored that wave\n"
    expect say("cy", "score kai 1 0.75") == "ok\n"
    expect say("cy", "score kai 1 7.5") == already_gave("0.75")
    expect say("cy", "correct kai 1 7.5 2") == next_is(1)
    expect say("cy", "correct kai 1 7 1") == "ok\n"
    expect say("cy", "correct kai 1 7.5 2") == "ok\n"

    _ = stop(first, :kill)
    process = usual.restart()
    expect say("cy", "correct kai 1 7.00 1") == "ok repeated\n"
    expect say("cy", "score kai 1 0.75") == "ok repeated\n"
    expect say("cy", "correct kai 1 8 1") == next_is(3)
    expect say("cy", "score kai 1 {each("9", "7.5")}") == already_gave("7.50")
    expect say("timekeeper", "horn") == "ok\n" + process.stdout()
    expect process.stdout() == """
      results complete
      place 1 kai 7.50 from 7.50
      place 2 lea 6.50 from 6.50
      wave kai 1 7.50
      wave lea 1 6.50
      corrected kai 1 by cy from 0.75 to 7.00
      corrected kai 1 by cy from 7.00 to 7.50
      end

      """
  })
}

test "the last score can't be corrected, even by a line that arrives with it" {
  with_heat(usual, _ => {
    _ = say("timekeeper", "wave kai 1\nhorn")
    expect say("ann", "score kai 1 1\ncorrect kai 1 7 1") == "ok\nok\n"
    _ = say("bo", "score kai 1 7")
    expect say("cy", "score kai 1 1\ncorrect kai 1 7 1") == "ok\n{results_due}" + """
      results complete
      place 1 kai 5.00 from 5.00
      place 2 lea 0.00
      wave kai 1 5.00
      corrected kai 1 by ann from 1.00 to 7.00
      end

      """
  })
}

test "withdrawing the last wave that lacks a score sends the results at once" {
  with_heat(Setup { surfers: ["lea", "kai"], judges: ["ann", "bo"] }, process => {
    _ = say("timekeeper", "wave kai 1\nwave kai 2\nwave lea 1\nwave lea 2")
    for judge in ["ann", "bo"] {
      expect say(judge, "score kai 1 6\nscore lea 1 5") == "ok\nok\n"
    }

    expect say("ann", "score kai 2 9") == "ok\n"
    expect say("timekeeper", "horn\nwithdraw kai 2 1\nwave kai 2") == "ok\nok\nok repeated\n"
    expect say("ann", "score kai 2 9") == "ok repeated\n"

    expect say("timekeeper", "withdraw lea 3 1") == "refused: that wave doesn't count\n"
    expect say("timekeeper", "restore kai 2 2")
      == "refused: a wave can't be restored after the horn\n"
    expect say("bo", "score kai 2 9") == "refused: that wave has been withdrawn\n"
    expect say("bo", "withdraw lea 2 1").starts_with("refused: expected ")
    expect say("ann", "correct kai 2 8 1") == "refused: that wave has been withdrawn\n"

    expect say("timekeeper", "withdraw lea 2 1") == "ok\n" + process.stdout()
    expect process.stdout() == """
      results complete
      place 1 kai 6.00 from 6.00
      place 2 lea 5.00 from 5.00
      wave kai 1 6.00
      wave lea 1 5.00
      uncounted kai 2 scored by ann
      withdrawn lea 2
      withdrawn kai 2
      end

      """
  })
}

test "a restored wave counts from that moment, with the scores that were held" {
  with_heat(Setup { judges: ["ann", "bo"], remind_every: 10s }, process => {
    expect say("timekeeper", "wave kai 1\nwithdraw kai 1 1\nwave lea 1") == "ok\nok\nok\n"
    for judge in ["ann", "bo"] { expect say(judge, "score lea 1 6") == "ok\n" }
    expect say("ann", "score kai 1 4\ncorrect kai 1 8 1") == "ok held\nok held\n"
    wait(24.6s)
    expect say("timekeeper", "restore kai 1 2\nwithdraw kai 1 1") == "ok\nok repeated\n"
    wait(9.5s)
    expect hear("bo") == ""
    wait(500ms)
    expect hear("bo") == "remind kai 1\n"
    wait(4.7s)
    expect say("bo", "score kai 1 7") == "ok\n" and hear("ann") == ""

    expect say("timekeeper", "horn") == "ok\n" + process.stdout()
    expect process.stdout() == """
      results complete
      place 1 kai 7.50 from 7.50
      place 2 lea 6.00 from 6.00
      wave lea 1 6.00
      wave kai 1 7.50
      corrected kai 1 by ann from 4.00 to 8.00
      end

      """
  })
}

test "no wave is withdrawn once the results are due, even by a line that arrives with the last" {
  with_heat(usual, process => {
    _ = say("timekeeper", "wave kai 1")
    for judge in judges { _ = say(judge, "score kai 1 7") }
    last = each("horn", "wave lea 1\nhorn\nwithdraw lea 1 1")
    expect say("timekeeper", "{last}\nwithdraw kai 1 1")
      == "ok\n".repeat(last.lines().size) + results_due + process.stdout()
    expect process.stdout().starts_with("results complete\nplace 1 kai 7.00 ")
  })
}

test "changes after the horn survive a power cut, and don't move the deadline" {
  with_heat(Setup { remind_every: 1h }, _ => {
    _ = say("timekeeper", "wave kai 1\nwave lea 1\nhorn")
    wait(30s)
    expect say("ann", "score kai 1 1\ncorrect kai 1 7 1") == "ok\nok\n"
    expect say("timekeeper", "withdraw lea 1 1") == "ok\n"
    power_loss()

    process = usual.restart()
    expect_results_in(process, 29.2s)
    expect process.stdout()
      .ends_with("\nwithdrawn lea 1\ncorrected kai 1 by ann from 1.00 to 7.00\nend\n")
  })
}
