// Feeds that are silent or slow to read, during the heat and at its end.
import tasks
import server/scenarios { close, wait, write_bytes_until }
import ../heat
import ./stage {
  Feeder, Setup, hear, is_dropped, longest_name, say, usual, wait_until, with_heat, with_machine,
}

with scenarios

// Begins waves whose reminders come to some 200 KB a turn, which is more than the network holds.
fn begin_long_waves(count: Size = 999) {
  _ = say(
    "timekeeper",
    List.filled_by(count, index => "wave {longest_name} {index + 1}").join("\n"),
  )
}

// Half seconds after the results go out.
type Beat = Int where 1 <= it <= 9

// When a feed sends lines, and when, if ever, it reads the results and hangs up.
data Farewell { sends: List<Beat>, reads: Beat? }

test "a judge who never reads holds up neither the others nor the results" {
  with_heat(Setup { remind_every: 1s }, process => {
    // Within seconds, the reminders for these waves fill the network's buffers.
    numbers = List.filled_by(999, index => index + 1)
    _ = say("timekeeper", numbers.map(number => "wave kai {number}").join("\n"))
    scores = numbers.map(number => "score kai {number} 5").join("\n")
    _ = say("ann", scores)
    wait(10s)
    expect say("timekeeper", "horn") == "ok\n"
    _ = say("cy", scores)
    expect process.wait_for_exit(66s) == 0
    expect process.stdout().starts_with("results missing bo\nplace 1 kai 10.00")
  })
}

test "a connection is dropped once it leaves 4 MB unread, and can connect again" {
  with_heat(Setup { surfers: ["kai", "lea", longest_name], remind_every: 1s }, _ => {
    for judge in ["ann", "cy"] { close(judge) }
    begin_long_waves()
    (turns, is_too_many) = each((18, false), (22, true))
    wait(1s * turns)
    expect is_dropped("bo") == is_too_many
    expect say("bo 2", "judge bo\nscore kai 1 7").starts_with("ok\nok held\n")
  })
}

test "a connection is dropped once it has read nothing for a minute while output waits" {
  with_heat(Setup { surfers: ["kai", "lea", longest_name], remind_every: 2m }, _ => {
    begin_long_waves()
    (delay, is_too_long) = each((55s, false), (65s, true))
    wait(2m + delay)
    expect is_dropped("bo") == is_too_long
  })
}

test "feeds that are silent for hours keep their connections" {
  with_heat(usual, _ => {
    wait(3h)
    expect say("timekeeper", "wave kai 1") == "ok\n" and say("ann", "score kai 1 7") == "ok\n"
  })
}

test "feeds get five seconds to take the results, and nobody else waits for them" {
  with_heat(Setup { surfers: ["kai", "lea", longest_name], remind_every: 1h }, process => {
    begin_long_waves()
    _ = say("timekeeper", "horn")
    wait(1m)
    expect process.stdout().ends_with("\nend\n") and process.stdout().size > 200_000

    // Only ann ever reads them.
    wait(4s)
    expect hear("ann") == process.stdout()
    expect process.wait_for_exit(1.5s) == 0
  })
}

test "whatever feeds send, each has five seconds to take the results, and no longer than it needs" (
  farewells: [Farewell; 3],
  waves: heat.WaveNumber,
  has_stranger: Bool,
) {
  setup = Setup { surfers: [longest_name], judges: ["ann", "bo"], grace: 10s, remind_every: 1h }
  with_heat(setup, process => {
    begin_long_waves(waves)
    if has_stranger { expect hear("stranger") == "" }
    sounded = scenarios.now()
    expect say("timekeeper", "horn") == "ok\n"

    _ = tasks.map(Feeder.all, feeder => {
      farewell = farewells[Int(feeder)]
      var heard = ""
      for beat in 1..=9 {
        wait_until(sounded, 10s + 500ms * beat)
        expect process.exit_code() is none
        if farewell.sends.has(beat) {
          // Sending also reads what has come, and hangs up if that's the end.
          reply = write_bytes_until(feeder.name, "score kai 1 7\n", 0s, _ => true)
          heard += reply.body
          if reply.is_closed() {
            expect heard == process.stdout()
            return
          }
        }

        if farewell.reads == beat {
          expect heard + hear(feeder.name) == process.stdout()
          close(feeder.name)
          return
        }
      }

      wait_until(sounded, 15s)
    })

    expect process.wait_for_exit(100ms) == 0 and process.stdout().ends_with("\nend\n")
  })
}

test "results of over 4 MB reach a feed whose last reply hasn't left yet" {
  // Each wave's line names all of these judges as missing.
  panel = List.filled_by(22, index => "{index}".pad_end(200, 'n'))
  with_machine(() => {
    process = Setup { absent_judges: panel, grace: 0s }.start_without_feeds()
    waves = List.filled_by(999, index => "wave kai {index + 1}").join("\n")
    expect say("timekeeper", "timekeeper\n{waves}") == "ok\n".repeat(1000)

    heard = say("timekeeper", "horn")
    expect process.stdout().size > 4 << 20
    expect heard.size == 3 + process.stdout().size and heard == "ok\n" + process.stdout()
  })
}
