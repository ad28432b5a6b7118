// Saved heats that are damaged, or that an earlier build wrote.
import server/scenarios { power_loss, read_file, read_file_bytes, write_file }
import ../samples
import ./stage { Setup, expect_failure, kai_and_ann, say, usual, went_to, with_heat, with_machine }

with scenarios

// Returns what's saved once ann has given kai's first wave 7, and stops the collector.
fn save_a_score() -> List<u8> {
  expect say("timekeeper", "wave kai 1") == "ok\n" and say("ann", "score kai 1 7") == "ok\n"
  power_loss()
  read_file_bytes("heat/heat.saved") else panic("the heat was saved")
}

fn expect_damaged(saved: [u8]) {
  write_file("heat/heat.saved", saved)
  expect_failure(usual.command(), "is damaged")
  expect read_file_bytes("heat/heat.saved") == saved and read_file("heat/results.txt") is none
}

test "one altered bit doesn't change a score or a surfer" {
  with_heat(usual, _ => {
    var saved = save_a_score()
    seven = saved.find_bytes(u16(700).le_bytes()) else panic("the score is there")
    kai = saved.find_bytes("kai") else panic("the surfer is there")
    saved[each(seven + 1, kai)] ^= 1  // That makes 9.56, or jai.
    expect_damaged(saved)
  })
}

test "a saved heat that's altered or cut short anywhere is refused, and left as it is" {
  with_heat(usual, _ => {
    saved = save_a_score()
    for at in 0..saved.size {
      var altered = copy saved
      altered[at] ^= 1 << (at % 8)
      expect_damaged(altered)
      expect_damaged(saved[..at])
    }
  })
}

test "a heat that an earlier build saved carries on, and is checked from then on" {
  with_machine(() => {
    write_file("heat/heat.saved", samples.unchecked_heat())
    expect_failure("{kai_and_ann.command()} --heat r2", "started with no --heat")
    _ = kai_and_ann.start_without_feeds()
    expect say("ann", "judge ann\nscore kai 1 7") == "ok\nok repeated\n"
    power_loss()

    saved = read_file_bytes("heat/heat.saved") else panic("the heat was saved")
    expect_damaged(saved.replace("kai", "jai"))
  })
}

test "a heat from before corrections carries on without --drop-high-low, and can be changed" {
  with_machine(() => {
    setup = Setup { surfers: ["kai"], judges: ["ann", "bo", "cy", "di"], grace: 0s }
    write_file("heat/heat.saved", samples.heat_before_corrections())
    expect_failure("{setup.command()} --drop-high-low", "started without --drop-high-low")
    expect read_file_bytes("heat/heat.saved") == samples.heat_before_corrections()

    process = setup.start_without_feeds()
    _ = say("ann", "judge ann\ncorrect kai 1 8 1")
    _ = say("timekeeper", "timekeeper\nwithdraw kai 1 1\nhorn")
    expect process.stdout()
      .ends_with("\nwithdrawn kai 1\ncorrected kai 1 by ann from 7.00 to 8.00\nend\n")
  })
}

test "a heat from before next carries on, and takes next scores" {
  with_machine(() => {
    write_file("heat/heat.saved", samples.heat_before_next())
    process = kai_and_ann.start()
    expect say("ann", "score kai next 7\nscore kai next 8") == went_to(1).repeat(2)
    expect say("ann", "score kai next 6") == "ok wave 3\n"
    expect say("timekeeper", "horn") == "ok\n" + process.stdout()
    expect process.stdout() == """
      results complete
      place 1 kai 14.00 from 8.00 6.00
      wave kai 1 8.00
      wave kai 3 6.00
      withdrawn kai 2
      corrected kai 1 by ann from 7.00 to 8.00
      end

      """
  })
}

test "a stranger's score in an unchecked heat is listed, and doesn't stop the results" {
  with_machine(() => {
    var saved = samples.unchecked_heat()
    saved[saved.find_last('k') else panic("the score names kai")] = 'j'
    write_file("heat/heat.saved", saved)
    process = Setup { ..kai_and_ann, grace: 0s }.start_without_feeds()
    _ = say("timekeeper", "timekeeper\nhorn")
    expect process.stdout().ends_with("missing ann\nuncounted jai 1 scored by ann\nend\n")
  })
}
