// The limits on connections, for each feed and in all.
import tasks
import server/scenarios { close, set_disk_fault, wait, write_bytes }
import ./stage { Feeder, Setup, hear, is_dropped, say, send, usual, with_heat, with_machine }

with scenarios

type Burst = Int where 1 <= it <= 10

type Traffic =
  | connects(Feeder, Burst)
  | connects_silently
  | greets_late(Feeder)  // on the oldest silent connection
  | hangs_up(u8)

type Traffics = List<Traffic> where it.size <= 8

// The connections that should be open, oldest first, and whose each is.
data Census { open: List<(Text, Feeder?)> = [], dropped: List<Text> = [], made: Int = 0 }

fn Census.connect(edit self) {
  @made += 1
  @open.push(("connection {@made}", none))
  expect hear("connection {@made}") == ""
}

fn Census.greet(edit self, at: Int, feeder: Feeder) {
  expect say(@open[at].0, feeder.greeting) == "ok\n"
  own = @open.filter(((_, owner)) => owner == feeder)
  @open[at].1 = feeder
  if own.size == 8 {
    @dropped.push(own[0].0)
    @open.retain(connection => connection != own[0])
  }
}

test "a judge's ninth connection costs that judge their oldest, and no other" {
  with_machine(() => {
    _ = Setup { surfers: ["kai"], judges: ["ann", "bo"] }.start_without_feeds()
    expect say("bo", "judge bo") == "ok\n"
    for number in 1..=9 { expect say("ann {number}", "judge ann") == "ok\n" }
    for number in 1..=9 { expect is_dropped("ann {number}") == (number == 1) }

    expect say("timekeeper", "timekeeper\nwave kai 1") == "ok\nok\n"
    expect say("ann 2", "score kai 1 7") == "ok\n" and say("bo", "score kai 1 8") == "ok\n"
    results = "results complete\nplace 1 kai 7.50 from 7.50\nwave kai 1 7.50\nend\n"
    expect say("timekeeper", "horn") == "ok\n" + results
    expect hear("bo") == results
    for number in 2..=9 { expect hear("ann {number}") == results }
  })
}

test "no feed ever has over eight connections, and none loses one to another" (traffic: Traffics) {
  with_machine(() => {
    _ = usual.start_without_feeds()
    var census = Census {}
    for step in traffic {
      match step {
        :connects(feeder, count) => for _ in 0..count {
          census.connect()
          census.greet(census.open.size - 1, feeder)
        }
        :connects_silently => census.connect()
        :greets_late(feeder) => {
          at = census.open.find_where(((_, owner)) => owner is none) else continue
          census.greet(at, feeder)
        }
        :hangs_up(choice) => if not census.open.is_empty() {
          close(census.open.remove(Int(choice) % census.open.size).0)
        }
      }
    }

    for name in census.dropped { expect is_dropped(name) }
    for (name, _) in census.open { expect not is_dropped(name) }
  })
}

test "of many connections that come at once, each feed keeps its newest eight" {
  with_heat(usual, _ => {
    for index in 0..20 {
      for who in ["timekeeper", "bo"] { expect hear("{who} {index}") == "" }
    }

    // All of these lines arrive while a score is being saved, so the collector reads them together.
    set_disk_fault(:slow(2s))
    expect say("ann", "score kai 1 7") == ""
    _ = write_bytes("timekeeper", "wave kai 1\n", 0s)
    _ = tasks.map_index(20, index => {
      _ = say("timekeeper {index}", "timekeeper")
      say("bo {index}", "judge bo")
    })

    set_disk_fault(:ok)
    wait(5s)
    for who in ["timekeeper", "bo"] {
      expect is_dropped(who)
      for index in 0..20 { expect is_dropped("{who} {index}") == (index < 12) }
    }

    // The wave was taken before its connection was dropped.
    expect say("cy", "score kai 1 7") == "ok\n"
  })
}

test "a connection whose first line comes late isn't dropped for being its feed's oldest" {
  with_heat(usual, _ => {
    close("ann")
    expect hear("late") == ""
    for number in 1..=8 { expect say("ann {number}", "judge ann") == "ok\n" }
    expect say("late", "judge ann\nscore kai 1 7") == "ok\nok held\n" and not is_dropped("late")
    for number in 1..=8 { expect is_dropped("ann {number}") == (number == 1) }
  })
}

test "a first line that's refused costs no feed a connection" {
  with_heat(usual, _ => {
    for number in 2..=8 { expect say("ann {number}", "judge ann") == "ok\n" }
    expect say("stray", "judge ann r1").starts_with("refused: ")
    expect not is_dropped("ann")
  })
}

test "a feed that leaks connections loses its own, and locks nobody out" {
  with_heat(usual, _ => {
    greeting = each("", "judge bo\n")
    for index in 0..600 { _ = send("leak {index}", greeting) }
    expect say("timekeeper", "wave kai 1") == "ok\n"
    close("ann")
    expect say("ann", "judge ann\nscore kai 1 7") == "ok\nok\n"
  })
}

test "the 257th connection costs whoever has the most their oldest, and no other" {
  // With the first four, these judges' seven connections each and cy's seven more make 256.
  with_heat(Setup { absent_judges: List.filled_by(35, index => "extra{index}") }, _ => {
    for index in 0..35 * 7 { _ = say("leak {index}", "judge extra{index % 35}") }
    for index in 35 * 7..256 - 4 { _ = say("leak {index}", "judge cy") }
    expect not is_dropped("cy")
    expect say("ann 2", "judge ann") == "ok\n"
    expect is_dropped("cy")
    for who in ["timekeeper", "ann", "bo", "leak 0", "leak 251"] { expect not is_dropped(who) }
  })
}

test "a feed that leaks refused connections in a burst keeps nobody waiting" {
  with_heat(usual, _ => {
    // None of these waits for its refusal, or hangs up.
    _ = tasks.map_index(1200, index => write_bytes("leak {index}", "judge nobody\n", 0s))
    close("ann")
    expect say("ann", "judge ann\nscore kai 1 7") == "ok\nok held\n"
    expect say("timekeeper", "wave kai 1") == "ok\n"
  })
}
