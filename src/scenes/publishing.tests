// When the results go out, where they go, and what they say.
import server/scenarios { move_clock, read_file, read_file_bytes, set_disk_fault, wait }
import ./stage {
  Setup, expect_failure, expect_results_in, hear, judges, say, stop, usual, with_heat, with_machine,
}

with scenarios

test "the results go out as soon as the last wave begun before the horn is fully scored" {
  with_heat(usual, process => {
    expect say("timekeeper", "wave lea 1") == "ok\n"
    for judge in judges { expect say(judge, "score lea 1 6") == "ok\n" }
    expect say("timekeeper", "wave kai 1\nhorn\nwave lea 2")
      == "ok\nok\nrefused: that wave wasn't begun before the horn\n"
    expect say("ann", "score lea 2 10") == "refused: that wave wasn't begun before the horn\n"
    expect say("ann", "score kai 1 7\nscore kai 1 7") == "ok\nok repeated\n"
    expect say("bo", "score kai 1 8") == "ok\n"
    expect process.stdout() == ""

    results = """
      results complete
      place 1 kai 7.67 from 7.67
      place 2 lea 6.00 from 6.00
      wave lea 1 6.00
      wave kai 1 7.67
      end

      """
    expect say("cy", "score kai 1 8") == "ok\n" + results
    for who in ["timekeeper", "ann", "bo"] { expect hear(who) == results }
    expect process.wait_for_exit(5s) == 0 and process.stdout() == results
    expect read_file("heat/results.txt") == results
    expect_failure(usual.command(), "already out")
  })
}

test "at the deadline the results name the missing judge, whatever the date or a second horn says" {
  with_heat(usual, process => {
    _ = say("timekeeper", "wave kai 1")
    for judge in ["ann", "cy"] { _ = say(judge, "score kai 1 5") }
    _ = say("timekeeper", "horn")
    move_clock(each(-1h, 1h))
    wait(30s)
    expect say("timekeeper", "horn") == "ok repeated\n"
    wait(29s)
    expect hear("ann") == ""
    wait(1s)
    expect hear("ann").starts_with("results missing bo\nplace 1 kai 5.00 from 5.00\n")
    expect process.wait_for_exit(5s) == 0
  })
}

test "at the deadline, scores from half of the panel are enough" {
  with_heat(Setup { absent_judges: ["di"] }, process => {
    _ = say("timekeeper", "wave kai 1\nwave lea 1\nhorn")
    _ = say("ann", "score kai 1 7\nscore lea 1 9")
    _ = say("bo", "score kai 1 7.25")
    expect_results_in(process, 59.7s)
    expect process.stdout() == """
      results missing bo cy di
      place 1 kai 7.13 from 7.13
      place 2 lea 0.00
      wave kai 1 7.13 missing cy di
      wave lea 1 unscored missing bo cy di
      end

      """
  })
}

test "waves that were scored but never reported are listed, and change nothing else" {
  with_heat(Setup { surfers: ["lea", "kai"], remind_every: 10s }, process => {
    expect say("timekeeper", "wave lea 1") == "ok\n"
    for judge in ["bo", "cy"] { expect say(judge, "score lea 1 6") == "ok\n" }
    expect say("cy", "score kai 10 9") == "ok held\n"
    for judge in ["cy", "bo", "ann"] { expect say(judge, "score kai 2 9") == "ok held\n" }
    expect say("bo", "score lea 2 9") == "ok held\n"

    too_late = "refused: that wave wasn't begun before the horn\n"
    expect say("timekeeper", "horn\nwave kai 10") == "ok\n" + too_late
    expect say("ann", "score kai 3 5") == too_late
    wait(10s)
    expect judges.map(hear) == ["remind lea 1\n", "", ""]

    results = """
      results complete
      place 1 lea 6.00 from 6.00
      place 2 kai 0.00
      wave lea 1 6.00
      uncounted lea 2 scored by bo
      uncounted kai 2 scored by ann bo cy
      uncounted kai 10 scored by cy
      end

      """
    expect say("ann", "score lea 1 6") == "ok\n" + results
    expect process.wait_for_exit(5s) == 0 and process.stdout() == results
  })
}

test "the highest and lowest of four or more scores are dropped, and a later run has to agree" {
  with_machine(() => {
    setup = Setup { absent_judges: ["di", "ed"], drop_high_low: true }
    first = setup.start_without_feeds()
    waves: [Str] = ["kai 1", "kai 2", "lea 1", "lea 2"]
    _ = say("timekeeper", "timekeeper\nwave " + waves.join("\nwave "))
    for row in [
      "ann 7.5 5 4 8", "bo 7.5 6 5 7", "cy 0.75 6.25 9 7.5", "di 7.5 9 - 9", "ed 7.5 - - 1",
    ] {
      cells = row.words().list()
      _ = say(cells[0], "judge {cells[0]}")
      for index, points in cells[1..] {
        if points != "-" {
          expect say(cells[0], "score {waves[index]} {points}") == "ok\n"
        }
      }
    }

    expect stop(first, :int) == 130
    saved = read_file_bytes("heat/heat.saved")
    expect_failure(
      Setup { ..setup, drop_high_low: false }.command(),
      "started with --drop-high-low",
    )
    expect read_file_bytes("heat/heat.saved") == saved

    process = setup.restart()
    expect say("timekeeper", "horn") == "ok\n"
    expect say("ed 2", "judge ed\ncorrect lea 2 10 1") == "ok\nok\n"
    expect_results_in(process, 59.8s)
    expect process.stdout() == """
      results missing di ed
      place 1 lea 14.17 from 8.17 6.00
      place 2 kai 13.63 from 7.50 6.13
      wave kai 1 7.50
      wave kai 2 6.13 missing ed
      wave lea 1 6.00 missing di ed
      wave lea 2 8.17
      corrected lea 2 by ed from 1.00 to 10.00
      end

      """
  })
}

test "a slow save of the horn doesn't delay the results" {
  with_heat(Setup { remind_every: 1h }, process => {
    _ = say("timekeeper", "wave kai 1")
    set_disk_fault(:slow(5s))
    expect say("timekeeper", "horn") == ""
    wait(20s)
    set_disk_fault(:ok)
    expect_results_in(process, 40s)
  })
}

test "a score that's read after the deadline is refused, even if it was sent in time" {
  with_heat(Setup { remind_every: 1h }, process => {
    _ = say("timekeeper", "wave kai 1\nhorn")
    wait(58s)

    // The deadline passes while ann's score is being saved.
    set_disk_fault(:slow(2s))
    expect say("ann", "score kai 1 7") == ""
    expect say("bo", "score kai 1 9") == ""
    wait(5s)
    expect process.wait_for_exit(20s) == 0
    expect hear("bo") == "refused: the deadline has passed\n" + process.stdout()
    expect process.stdout().starts_with("results missing bo cy\n")
  })
}

test "the results aren't announced unless their file is saved, and the next run announces them" {
  with_heat(usual, process => {
    _ = say("timekeeper", "wave kai 1\nhorn")
    set_disk_fault(:full)
    expect process.wait_for_exit(61s) == 1 and process.stdout() == ""
    expect not hear("ann").contains("results") and read_file("heat/results.txt") is none

    set_disk_fault(:ok)
    second = Setup { grace: 2m }.start_without_feeds()
    expect second.wait_for_exit(1s) == 0 and second.stdout().starts_with("results missing ")
  })
}

test "the feeds and the file get the results even if standard output is closed" {
  with_heat(usual, process => {
    process.close_output()
    expect say("timekeeper", "horn").starts_with("ok\nresults complete\n")
    expect process.wait_for_exit(5s) == 1
    expect read_file("heat/results.txt") is not none
  })
}
