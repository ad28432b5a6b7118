// The command line. The other tests of the whole program are in scenes/, by subject.
import server/scenarios { run_command, write_file }
import ./scenes/stage { expect_failure, longest_name, with_machine }

with scenarios

const place = "--folder heat --listen 127.0.0.1:8090"
const lineup = "--surfer kai --surfer lea --judge ann --judge bo --judge cy"

test "--drop-high-low needs four judges, whatever the folder holds" {
  with_machine(() => {
    is_out = each(false, true)
    if is_out {
      write_file("heat/results.txt", "results complete\nplace 1 kai 0.00\nend\n")
    } else {
      write_file("heat/heat.saved", "heat")
    }

    outcome = run_command("{place} {each(lineup, "--surfer kai --judge ann")} --drop-high-low")
    expect outcome.exit_code == 2 and outcome.stdout == "" and outcome.stderr.contains("four")
    panel = each("--judge di", "--judge di --judge ed")
    expect_failure(
      "{place} {lineup} {panel} --drop-high-low",
      if is_out { "already" } else { "damaged" },
    )
  })
}

test "next is a name like any other on the command line, and not an option" {
  with_machine(() => {
    twice = run_command("{place} --surfer next --surfer next --judge ann")
    expect twice.exit_code == 2 and twice.stdout == "" and twice.stderr.contains("twice")
    option = run_command("{place} --surfer kai --judge ann --next")
    expect option.exit_code == 2 and option.stdout == "" and option.stderr.contains("--next")

    write_file("heat/heat.saved", "score kai next 7.5\n")
    expect_failure("{place} --surfer kai --surfer next --judge ann", "damaged")
    write_file("heat/results.txt", "results complete\nplace 1 next 0.00\nend\n")
    expect_failure("{place} --surfer next --judge next --heat next", "already")
  })
}

test "a heat's name has the same limits as other names" {
  with_machine(() => {
    name = each("'round 2'", "''", "{longest_name}n")
    outcome = run_command("{place} {lineup} --heat {name}")
    expect outcome.exit_code == 2 and outcome.stdout == ""
    expect outcome.stderr.contains("one word of at most 200 bytes")

    write_file("heat/results.txt", "results complete\nplace 1 kai 0.00\nend\n")
    expect_failure("{place} {lineup} --heat {longest_name}", "already out")
  })
}

test "a bad command line is refused" {
  with_machine(() => {
    options = each(
      "--surfer kai",
      "--judge ann",
      "{lineup} --judge ann",
      "{lineup} --surfer 'two words'",
      "{lineup} --surfer {longest_name}n",
      "{lineup} --grace -1s",
      "{lineup} --remind-every 0s",
    )
    expect run_command("{place} {options}").exit_code == 2
  })
}

test "an address needs a port and a duration needs a unit, and the refusal says what's wrong" {
  with_machine(() => {
    (options, message) = each(
      ("", "--listen"),
      ("--listen 127.0.0.1", "HOST:PORT"),
      ("--listen 127.0.0.1:0 --grace 20", "--grace"),
    )
    outcome = run_command("--folder h --surfer kai --judge ann {options}")
    expect outcome.exit_code == 2 and outcome.stdout == "" and outcome.stderr.contains(message)
  })
}

test "a name is measured in bytes, its case matters, and a judge may share a surfer's" {
  with_machine(() => {
    command = "--folder h --listen 127.0.0.1:0 --surfer kai --judge ann"
    outcome = run_command("{command} --judge {"ë".repeat(101)}")
    expect outcome.exit_code == 2 and outcome.stdout == "" and outcome.stderr.contains("200")

    write_file("h/results.txt", "")
    expect_failure("{command} --judge {"ë".repeat(100)} --surfer Kai --judge kai", "already")
  })
}
