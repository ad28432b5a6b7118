// Feeds that all send at once, while the network and the disk fail.
import tasks
import server/scenarios { close, power_loss, read_file, write_bytes }
import ./stage { Setup, judges, say, send, went_to, with_machine }

with scenarios

const scripts: [(Str, Str)] = [
  ("timekeeper", "timekeeper\nwave kai 1\nhorn\nwave lea 1\n"),
  ("ann", "judge ann\nscore kai 1 6\nscore lea 1 9\nscore kai 1 6\n"),
  ("bo", "judge bo\nscore kai 1 7\nscore kai 1 7\n"),
  ("cy", "judge cy\nscore lea 1 9\nscore kai 1 9.5\n"),
]

// Whether this judge's score for lea beat the horn, or none if they heard nothing after sending it.
fn was_held(judge: Str, heard: [Text]) -> Bool? {
  index = scripts.find_where(((who, _)) => who == judge) else panic("each judge has a script")
  at = scripts[index].1.lines().find("score lea 1 9") else return false
  replies = heard[index].lines().filter(line => not line.starts_with("remind "))
  replies.get(at)?.starts_with("ok")
}

// Expects the scripts' results, in which lea's wave is listed with the scores that were held.
fn expect_scripted_results(results: Str, heard: [Text]) {
  // A score that got no reply may or may not have been saved.
  scorers = judges.filter(judge => was_held(judge, heard) else results.words().has(judge))
  uncounted = if scorers.is_empty() {
    ""
  } else {
    "uncounted lea 1 scored by {scorers.join(" ")}\n"
  }

  expect results
    == "results complete\nplace 1 kai 7.50 from 7.50\nplace 2 lea 0.00\nwave kai 1 7.50\n{uncounted}end\n"
}

// Has every feed connect and send its whole script at the same time, and returns what each heard.
fn play_scripts(played: [(Str, Str)]) -> List<Text> {
  tasks.map(played, ((who, script)) => {
    // A reply waits for its save, and a simulation's disk can take over a second for those.
    heard = write_bytes(who, script, 30s).body
    close(who)
    heard
  })
}

// Each feed takes back some of its own changes, so a resend that was taken as new would show.
const changing_scripts: [(Str, Str)] = [
  (
    "timekeeper",
    "timekeeper\nwave kai 1\nwave lea 1\nwithdraw kai 1 1\nrestore kai 1 2\nwithdraw lea 1 1\n",
  ),
  ("ann", "judge ann\nscore kai 1 1\ncorrect kai 1 2 1\ncorrect kai 1 6 2\n"),
  ("bo", "judge bo\nscore kai 1 7\ncorrect kai 1 1 1\ncorrect kai 1 7 2\nscore lea 1 9\n"),
  ("cy", "judge cy\nscore kai 1 9.5\n"),
]

// ann sends the same lines on two connections. A resend that was taken as new would score wave 3.
const next_scripts: [(Str, Str)] = [
  ("ann", "judge ann\nscore kai next 9\nscore kai next 3\n"),
  ("ann 2", "judge ann\nscore kai next 9\nscore kai next 3\n"),
  ("bo", "judge bo\nscore kai next 8\nscore kai next 2\n"),
  ("cy", "judge cy\nscore kai 1 7\nscore kai next 1\n"),
]

test "feeds that race each other get the same ranking in any order" {
  with_machine(() => {
    process = Setup { grace: 2m }.start_without_feeds()
    heard = simulate(only: [], () => play_scripts(scripts))
    expect process.wait_for_exit(5s) == 0
    expect judges.all(judge => was_held(judge, heard) is not none)
    expect_scripted_results(process.stdout(), heard)
    expect heard.any(text => text.ends_with(process.stdout()))
  })
}

test "whatever fails, nothing that got an ok is lost, and the results go out once" {
  with_machine(() => {
    // No fault lasts as long as this grace period.
    first = Setup { grace: 24h }.start_without_feeds()
    heard = simulate(() => play_scripts(scripts))
    power_loss()

    // Only a feed that didn't get all of its replies sends its script again.
    second = Setup { grace: 24h }.start_without_feeds()
    for index, (who, script) in scripts {
      if heard[index].count("\n") < script.count("\n") { _ = send(who, script) }
    }

    _ = second.wait_for_exit(10s)
    results = read_file("heat/results.txt") else ""
    expect_scripted_results(results, heard)
    printed = first.stdout() + second.stdout()
    expect printed == results or printed == ""
    if heard.any(text => text.contains("results")) { expect second.stdout() == "" }
  })
}

test "whatever fails while feeds race to make changes, resending makes each change just once" {
  with_machine(() => {
    _ = Setup { remind_every: 24h }.start_without_feeds()
    heard = simulate(() => play_scripts(changing_scripts))
    power_loss()

    // Each feed resends what was answered, last first, and then the rest in its first order.
    process = Setup { remind_every: 24h }.start_without_feeds()
    for index, (who, script) in changing_scripts {
      lines = script.lines()
      expect say(who, lines[0]) == "ok\n"
      answered = max(heard[index].count("\n"), 1)
      for line in lines[1..answered].reversed() { expect say(who, line) == "ok repeated\n" }
      for line in lines[answered..] { expect say(who, line).starts_with("ok") }
    }

    expect say("timekeeper", "horn") == "ok\n" + process.stdout()
    expect process.stdout() == """
      results complete
      place 1 kai 7.50 from 7.50
      place 2 lea 0.00
      wave kai 1 7.50
      uncounted lea 1 scored by bo
      withdrawn lea 1
      corrected kai 1 by ann from 1.00 to 2.00
      corrected kai 1 by ann from 2.00 to 6.00
      corrected kai 1 by bo from 7.00 to 1.00
      corrected kai 1 by bo from 1.00 to 7.00
      end

      """
  })
}

test "whatever fails while judges race to score by next, resending counts each score once" {
  with_machine(() => {
    setup = Setup { grace: 0s, remind_every: 24h }
    _ = setup.start_without_feeds()
    expect say("timekeeper", "timekeeper\nwave kai 3\nwave kai 2\nwave kai 1") == "ok\n".repeat(4)
    close("timekeeper")
    heard = simulate(() => play_scripts(next_scripts))
    power_loss()

    // Each feed resends all of its lines. Those that were answered have been saved.
    process = setup.start_without_feeds()
    for index, (who, script) in next_scripts {
      for number, line in script.lines() {
        reply = say(who, line)
        if not line.contains("next") { continue }
        is_answered = number < heard[index].count("\n")
        expect reply == went_to(number) or (not is_answered and reply == "ok wave {number}\n")
      }
    }

    expect say("timekeeper", "timekeeper\nhorn") == "ok\nok\n" + process.stdout()
    expect process.stdout() == """
      results missing ann bo cy
      place 1 kai 10.00 from 8.00 2.00
      place 2 lea 0.00
      wave kai 3 unscored missing ann bo cy
      wave kai 2 2.00
      wave kai 1 8.00
      end

      """
  })
}
