import ./samples { card, new_heat, wave }

test "a greeting names the timekeeper or a judge of this heat" {
  lineup = copy new_heat().lineup
  expect read_greeting("timekeeper", lineup) == :timekeeper
  expect read_greeting(" judge  bo ", lineup) == :judge("bo")
  line = each("judge zed", "judge", "judge ann bo", "horn", "POST / HTTP/1.1")
  expect read_greeting(line, lineup) fails Mistake.greeting
}

test "a greeting ends with this heat's name, and only if it has one" {
  unnamed = copy new_heat().lineup
  named = Lineup { ..unnamed, heat_name: "r2" }
  expect read_greeting("timekeeper r2", named) == :timekeeper
  expect read_greeting(" judge  bo  r2 ", named) == :judge("bo")
  for who in ["timekeeper", "judge bo"] {
    expect read_greeting("{who} r2", unnamed) fails Mistake.greeting
    for heat in ["", "r", "R2", "r22", "r1 r2", "r2 r2"] {
      expect read_greeting("{who} {heat}", named) fails Mistake.greeting
    }
  }

  expect read_greeting(each("r2", "judge r2", "judge zed r2"), named) fails Mistake.greeting
}

test "a judge's name isn't taken for the heat's" {
  lineup = Lineup { ..new_heat().lineup, heat_name: "bo" }
  expect read_greeting("judge bo", lineup) fails Mistake.greeting
  expect read_greeting("judge bo bo", lineup) == :judge("bo")
}

test "the timekeeper reports waves and the horn, and can't score" {
  expect read_request(:timekeeper, "wave kai 999") == :wave(wave("kai", 999))
  expect read_request(:timekeeper, "horn") == :horn
  line = each("score kai 1 7", "horn now", "wave kai")
  expect read_request(:timekeeper, line) fails Mistake.timekeeper
}

test "only the timekeeper withdraws and restores, and with a number from 1 to 10" {
  (word, change): (Str, WaveChange) = each(("withdraw", :withdraw), ("restore", :restore))
  expect read_request(:timekeeper, "{word} kai 2 10") == :change_wave(wave("kai", 2), change, 10)
  expect read_request(:judge("ann"), "{word} kai 2 1") fails Mistake.judge
  expect read_request(:timekeeper, "{word} kai 2") fails Mistake.timekeeper
  expect read_request(:timekeeper, "{word} kai 2 {each(0, 11)}") fails Mistake.change_number
}

test "only a judge corrects, and with a number from 1 to 10" {
  expect read_request(:judge("ann"), "correct kai 2 7.5 10")
    == :correct(card("ann", "kai", 2), 7.5, 10)
  expect read_request(:timekeeper, "correct kai 2 7.5 1") fails Mistake.timekeeper
  expect read_request(:judge("ann"), "correct kai 2 7.5") fails Mistake.judge
  expect read_request(:judge("ann"), "correct kai 2 10.01 1") fails Mistake.points
  number = each("0", "11", "-1", "1.0", "99999999999999999999")
  expect read_request(:judge("ann"), "correct kai 2 7.5 {number}") fails Mistake.change_number
}

test "a judge can't begin a wave or sound the horn" {
  expect read_request(:judge("ann"), each("wave kai 1", "horn")) fails Mistake.judge
}

test "any score is read as it was written" (number: WaveNumber, score: Score) {
  expect read_request(:judge("ann"), "score kai {number} {score}")
    == :score(card("ann", "kai", number), score)
}

test "only a judge's score takes next, in lower case, and it's still a good name" {
  expect read_request(:judge("next"), "score next next 7.5")
    == :score_next(Award { surfer: "next", judge: "next", score: 7.5 })
  expect read_request(:judge("ann"), "score next 1 7") == :score(card("ann", "next", 1), 7)
  expect read_request(:judge("ann"), "score kai next 10.5") fails Mistake.points
  expect read_request(:judge("ann"), "score kai next") fails Mistake.judge
  expect read_request(:timekeeper, "score kai next 7") fails Mistake.timekeeper
  for line in ["score kai Next 5", "correct kai next 7 1"] {
    expect read_request(:judge("ann"), line) fails Mistake.number
  }

  for line in ["wave kai next", "withdraw kai next 1", "restore kai next 2"] {
    expect read_request(:timekeeper, line) fails Mistake.number
  }
}

test "a number that's out of range is refused, and never rounded" {
  points = each("10.01", "-0.1", "7.555", "7,5", "nan", "99999999999999999999")
  expect read_request(:judge("ann"), "score kai 1 {points}") fails Mistake.points
  number = each("0", "1000", "-1", "1.0", "99999999999999999999")
  expect read_request(:timekeeper, "wave kai {number}") fails Mistake.number
}

test "a line that isn't UTF-8 is refused" {
  expect read_request(:judge("ann"), concat(["score ", [u8(0xff)], " 1 7"])) fails Mistake.judge
}

test "each mistake has its own reason, and only a greeting's gives the heat's name" {
  unnamed = copy new_heat().lineup
  named = Lineup { ..unnamed, heat_name: "r2" }
  expect Mistake.greeting.line(unnamed)
    == "refused: expected `timekeeper`, or `judge NAME` with one of this heat's judges\n"
  expect Mistake.greeting.line(named)
    == "refused: expected `timekeeper r2`, or `judge NAME r2` with one of this heat's judges\n"

  (mistake, reason): (Mistake, Str) = each(
    (
      :timekeeper,
      "expected `wave SURFER NUMBER`, `horn`, or `withdraw` or `restore` with `SURFER NUMBER K`",
    ),
    (:judge, "expected `score SURFER NUMBER POINTS` or `correct SURFER NUMBER POINTS K`"),
    (:number, "a wave's number is from 1 to 999"),
    (:points, "a score is from 0 to 10, with at most two decimal places"),
    (:change_number, "a change's number is from 1 to 10"),
    (:too_long, "the line is too long"),
    (:unfinished, "the line has no end"),
  )
  for lineup in [unnamed, named] { expect mistake.line(lineup) == "refused: {reason}\n" }
}

test answer_line {
  :recorded                      => "ok\n"
  :recorded_for(12)              => "ok wave 12\n"
  :held                          => "ok held\n"
  :repeated                      => "ok repeated\n"
  :refused(:already_scored(7.5)) => "refused: you already gave that wave 7.50, which only `correct` can change\n"
  :refused(:wrong_number(none))  => "refused: you have no changes left for that wave\n"
}
