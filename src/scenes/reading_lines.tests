// How a feed's lines are read, in what order, and which of them end its connection.
import server/scenarios { close, read_file_bytes, set_disk_fault, wait, write_bytes }
import ./stage {
  Setup, already_gave, expect_failure, hear, is_dropped, kai_and_ann, say, send, stop, usual,
  with_heat, with_machine,
}

with scenarios

type Departure = stays | hangs_up | crowded_out

test "a score that's split between packets is read whole, and one that's cut off isn't read" {
  with_heat(usual, _ => {
    _ = say("timekeeper", "wave kai 1")
    expect send("ann", "score kai 1 7") == ""
    close("ann")
    expect send("ann", "judge ann\r\n\r\nscore kai 1 7") == "ok\n"
    expect send("ann", ".5\r\n") == "ok\n"
    expect say("ann", "score kai 1 7") == already_gave("7.50")
  })
}

test "a judge may carry on after a mistake, but not a stranger or an endless line" {
  with_heat(usual, process => {
    expect say("ann", "horn\nscore kai 1 7")
      == "refused: expected `score SURFER NUMBER POINTS` or `correct SURFER NUMBER POINTS K`\n"
        + "ok held\n"
    stranger = write_bytes("browser", "POST / HTTP/1.1\n\ntimekeeper\nhorn\n", 1s)
    expect stranger.body.starts_with("refused: ") and stranger.is_closed()
    endless = write_bytes("bo", "x".repeat(5000), 1s)
    expect endless.body == "refused: the line is too long\n" and endless.is_closed()
    expect process.exit_code() is none
  })
}

test "a line may have 4,096 bytes with its ending, and no more" {
  with_heat(usual, _ => {
    expect say("ann", "score kai 1 7".pad_end(4095)) == "ok held\n"
    expect say("ann", "score kai 2 7".pad_end(4096)) == "refused: the line is too long\n"
  })
}

test "the last heat's horn doesn't end this heat, which keeps its name through a restart" {
  with_machine(() => {
    setup = Setup { ..kai_and_ann, heat_name: "r2" }
    first = setup.start_without_feeds()
    for greeting in ["timekeeper r1", "timekeeper"] {
      stray = write_bytes(greeting, "{greeting}\nhorn\n", 1s)
      expect stray.body.starts_with("refused: ") and stray.body.contains("r2")
      expect stray.body.count("\n") == 1 and stray.is_closed()
    }

    expect say("timekeeper 2", "timekeeper r2\nwave kai 1") == "ok\nok\n"
    expect stop(first, :int) == 130

    saved = read_file_bytes("heat/heat.saved")
    for other in ["--heat r3", ""] {
      expect_failure("{kai_and_ann.command()} {other}", "--heat r2")
    }

    expect read_file_bytes("heat/heat.saved") == saved

    second = setup.start_without_feeds()
    expect say("ann", "judge ann r2\nscore kai 1 7") == "ok\nok\n"
    results = "results complete\nplace 1 kai 7.00 from 7.00\nwave kai 1 7.00\nend\n"
    expect say("timekeeper 3", "timekeeper r2\nhorn") == "ok\nok\n" + results
    expect second.wait_for_exit(5s) == 0 and second.stdout() == results
  })
}

test "the horn doesn't overtake a wave when the timekeeper reconnects between them" {
  with_machine(() => {
    process = usual.start_without_feeds()
    departure = each(Departure.all)
    passers_by = if departure is :crowded_out { 256 - 5 } else { 1 }  // Five feeds follow them.
    for index in 0..passers_by { expect hear("passer-by {index}") == "" }
    usual.connect_feeds()
    expect say("timekeeper 2", "timekeeper") == "ok\n"

    // Losing an older connection mustn't shuffle those that are left.
    match departure {
      :stays => {}
      :hangs_up => close("passer-by 0")
      :crowded_out => expect hear("one too many") == "" and is_dropped("passer-by 0")
    }

    wait(100ms)

    // Both lines arrive while a score is being saved, so the collector reads them together.
    set_disk_fault(:slow(2s))
    expect say("ann", "score kai 1 7") == ""
    expect say("timekeeper", "wave kai 1") == ""
    if each(false, true) { close("timekeeper") }
    expect say("timekeeper 2", "horn") == ""
    set_disk_fault(:ok)

    expect process.wait_for_exit(2m) == 0
    expect process.stdout().contains("\nwave kai 1 unscored missing bo cy\n")
  })
}
