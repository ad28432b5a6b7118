import ./samples { apply, at, card, new_heat, wave }

test "a wave begun before the horn is scored after it, and one begun later isn't" {
  var heat = new_heat()
  expect heat.begin_wave(wave("kai", 1), at(10s)) == :recorded
  expect heat.sound_horn(at(10s), 1m) == :recorded
  expect heat.begin_wave(wave("lea", 1), at(10s)) == :refused(:not_before_horn)
  expect heat.add_score(card("ann", "kai", 1), 7.5, at(20s)) == :recorded
  expect heat.add_score(card("ann", "lea", 1), 9, at(20s)) == :refused(:not_before_horn)
  expect heat.waves.keys() == [wave("kai", 1)]
}

test "a score that overtakes its wave is held, and counts once the wave begins" {
  var heat = new_heat()
  expect heat.add_score(card("bo", "kai", 1), 6, at(1s)) == :held
  expect heat.begin_wave(wave("kai", 1), at(2s)) == :recorded
  expect heat.missing_judges(wave("kai", 1)) == ["ann", "cy"]
}

test "a held score whose wave never begins doesn't delay the results" {
  var heat = new_heat()
  expect heat.add_score(card("bo", "kai", 1), 6, at(1s)) == :held
  expect not heat.are_results_due(at(2s))
  _ = heat.sound_horn(at(2s), 1m)
  expect heat.are_results_due(at(2s))
}

test "what's resent changes nothing, and the first score stands" {
  var heat = new_heat()
  _ = heat.begin_wave(wave("kai", 1), at(1s))
  _ = heat.add_score(card("ann", "kai", 1), 7.5, at(2s))
  _ = heat.sound_horn(at(3s), 1m)
  before = copy heat
  expect heat.begin_wave(wave("kai", 1), at(4s)) == :repeated
  expect heat.sound_horn(at(4s), 1m) == :repeated
  expect heat.add_score(card("ann", "kai", 1), 7.5, at(4s)) == :repeated
  expect heat.add_score(card("ann", "kai", 1), 9, at(4s)) == :refused(:already_scored(7.5))
  expect heat == before
}

test "a held score that's resent after the horn is a repeat" {
  var heat = new_heat()
  expect heat.add_score(card("bo", "kai", 1), 6, at(1s)) == :held
  _ = heat.sound_horn(at(2s), 1m)
  expect heat.add_score(card("bo", "kai", 1), 6, at(each(3s, 1h))) == :repeated
  expect heat.add_score(card("bo", "kai", 1), 7, at(3s)) == :refused(:already_scored(6))
  expect heat.add_score(card("cy", "kai", 1), 6, at(3s)) == :refused(:not_before_horn)
}

test "only the lineup takes part" {
  var heat = new_heat()
  expect heat.begin_wave(wave("zed", 1), at(1s)) == :refused(:unknown_surfer)
  expect heat.add_score(card("ann", "zed", 1), 5, at(1s)) == :refused(:unknown_surfer)
  expect heat.add_score(card("zed", "kai", 1), 5, at(1s)) == :refused(:unknown_judge)
}

test "the results are due at the last score, or at the deadline, which is too late to score" {
  var heat = new_heat(["ann"])
  _ = heat.begin_wave(wave("kai", 1), at(0s))
  _ = heat.sound_horn(at(10s), 1m)
  expect not heat.are_results_due(at(70s - 1us))
  expect heat.are_results_due(at(70s))
  expect heat.add_score(card("ann", "kai", 1), 5, at(70s)) == :refused(:past_deadline)
  expect heat.add_score(card("ann", "kai", 1), 5, at(70s - 1us)) == :recorded
  expect heat.are_results_due(at(70s - 1us))
}

test "the horn's own date only ever lengthens the wait, and only from inside its grace period" {
  var heat = new_heat()
  _ = heat.sound_horn(at(0s), 1m)
  expect heat.note_date(at(10s), at(30s))
  expect heat.resume_time(at(40s)) == at(20s)

  expect heat.note_date(at(10s), at(-10s))
  for (date, time) in [(-1h, 0s), (-1s, 19s), (0s, 0s), (59s, 59s), (61s, 81s)] {
    expect heat.resume_time(at(date)) == at(time)
  }
}

// Returns a heat in which ann has given kai's first wave 1, and bo has yet to score it.
fn scored_by_ann() -> Heat {
  var heat = new_heat(["ann", "bo"])
  _ = heat.begin_wave(wave("kai", 1), at(0s))
  _ = heat.add_score(card("ann", "kai", 1), 1, at(0s))
  heat
}

test "a judge has ten corrections for a wave, and each can be resent for good" {
  var heat = scored_by_ann()
  anns = card("ann", "kai", 1)
  for number in 1..=10 {
    for early in number + 1..=10 {
      expect apply(edit heat, :correct(anns, 5, early), at(1s)) == :refused(:wrong_number(number))
    }

    expect apply(edit heat, :correct(anns, Points.units(number), number), at(1s)) == :recorded
  }

  _ = heat.sound_horn(at(2s), 1m)
  before = copy heat
  now = at(each(3s, 1h))
  for number in 1..=10 {
    expect apply(edit heat, :correct(anns, Points.units(number), number), now) == :repeated
    expect apply(edit heat, :correct(anns, 5, number), now) == :refused(:wrong_number(none))
  }

  expect heat == before and heat.standing_score(anns) == 0.1
}

test "each judge has their own score and their own count" {
  var heat = scored_by_ann()
  expect apply(edit heat, :correct(card("ann", "kai", 1), 2, 1), at(1s)) == :recorded
  expect apply(edit heat, :correct(card("bo", "kai", 1), 2, 1), at(1s)) == :refused(:not_scored)
  _ = heat.add_score(card("bo", "kai", 1), 3, at(1s))
  expect apply(edit heat, :correct(card("bo", "kai", 1), 4, 1), at(1s)) == :recorded
  expect heat.standing_score(card("ann", "kai", 1)) == 2
}

test "a correction is held or refused just as a first score would be" {
  var heat = scored_by_ann()
  _ = heat.add_score(card("ann", "lea", 1), 1, at(0s))
  expect apply(edit heat, :correct(card("ann", "lea", 1), 2, 1), at(0s)) == :held
  expect apply(edit heat, :correct(card("ann", "zed", 1), 2, 1), at(0s))
    == :refused(:unknown_surfer)
  _ = heat.sound_horn(at(0s), 1m)
  expect apply(edit heat, :correct(card("ann", "lea", 1), 3, 2), at(0s))
    == :refused(:not_before_horn)
  expect apply(edit heat, :correct(card("ann", "kai", 1), 2, 1), at(1m)) == :refused(:past_deadline)
  expect apply(edit heat, :correct(card("ann", "kai", 1), 2, 1), at(1m - 1us)) == :recorded
}

test "the timekeeper has ten changes for a wave, and each can be resent for good" {
  var heat = scored_by_ann()
  kai = wave("kai", 1)
  turns: [WaveChange] = [:restore, :withdraw]
  for number in 1..=10 {
    wrong = apply(edit heat, :change_wave(kai, turns[1 - number % 2], number), at(1s))
    expect wrong == :refused(if number % 2 == 1 { :not_withdrawn } else { :not_counting })
    expect apply(edit heat, :change_wave(kai, turns[number % 2], number), at(1s * number))
      == :recorded
    expect heat.begin_wave(kai, at(1s * number)) == :repeated
    expect heat.waves.has(kai) == (number % 2 == 0)
  }

  _ = heat.sound_horn(at(10s), 1m)
  before = copy heat
  now = at(each(11s, 1h))
  for number in 1..=10 {
    expect apply(edit heat, :change_wave(kai, turns[number % 2], number), now) == :repeated
    expect apply(edit heat, :change_wave(kai, turns[1 - number % 2], number), now)
      == :refused(:wrong_number(none))
  }

  expect heat == before and heat.waves.get(kai) == at(10s)
}

test "a withdrawal keeps the other waves in order, and a restored wave goes last" {
  var heat = new_heat()
  for number in 1..=4 { _ = heat.begin_wave(wave("kai", number), at(0s)) }
  expect apply(edit heat, :change_wave(wave("kai", 1), :withdraw, 1), at(0s)) == :recorded
  expect apply(edit heat, :change_wave(wave("kai", 1), :restore, 2), at(0s)) == :recorded
  expect heat.waves.map((each, _) => each.number) == [2, 3, 4, 1]
}

test "a wave can be withdrawn until the deadline" {
  var heat = scored_by_ann()
  _ = heat.sound_horn(at(0s), 1m)
  expect apply(edit heat, :change_wave(wave("kai", 1), :withdraw, 1), at(1m))
    == :refused(:results_due)
  expect apply(edit heat, :change_wave(wave("kai", 1), :withdraw, 1), at(1m - 1us)) == :recorded
}

fn award(judge: Str, surfer: Str, score: Score) -> Award { Award { surfer, judge, score } }

test "a next score passes over waves that are scored, withdrawn, unreported or another's" {
  var heat = scored_by_ann()
  for number in [999, 2] { _ = heat.begin_wave(wave("kai", number), at(0s)) }
  _ = heat.begin_wave(wave("lea", 3), at(0s))
  _ = apply(edit heat, :change_wave(wave("kai", 2), :withdraw, 1), at(0s))
  expect apply(edit heat, :score_next(award("ann", "kai", 5)), at(0s)) == :recorded_for(999)
  expect apply(edit heat, :score_next(award("bo", "kai", 5)), at(0s)) == :recorded_for(1)

  before = copy heat
  expect apply(edit heat, :score_next(award("ann", "kai", 6)), at(0s)) == :refused(:no_next_wave)
  expect apply(edit heat, :score_next(award("ann", "zed", 6)), at(0s)) == :refused(:unknown_surfer)
  expect apply(edit heat, :score_next(award("zed", "kai", 6)), at(0s)) == :refused(:unknown_judge)
  expect heat == before
}

test "a next score is taken until the deadline" {
  var heat = scored_by_ann()
  _ = heat.sound_horn(at(0s), 1m)
  expect apply(edit heat, :score_next(award("bo", "kai", 5)), at(1m)) == :refused(:past_deadline)
  expect apply(edit heat, :score_next(award("bo", "kai", 5)), at(1m - 1us)) == :recorded_for(1)
}

test "a resent next score goes to no other wave, whatever has happened to the first" {
  var heat = new_heat()
  for number in 1..=2 { _ = heat.begin_wave(wave("kai", number), at(0s)) }
  expect apply(edit heat, :score_next(award("ann", "kai", 7)), at(0s)) == :recorded_for(1)
  if each(false, true) {
    expect apply(edit heat, :correct(card("ann", "kai", 1), 8, 1), at(0s)) == :recorded
  }

  if each(false, true) {
    expect apply(edit heat, :change_wave(wave("kai", 1), :withdraw, 1), at(0s)) == :recorded
  }

  if each(false, true) { _ = heat.sound_horn(at(0s), 1m) }

  before = copy heat
  expect apply(edit heat, :score_next(award("ann", "kai", 7)), at(each(0s, 1h)))
    == :refused(:maybe_resent(1))
  expect heat == before
}

test "points are only taken for a resend if that judge gave them to that surfer" {
  var heat = scored_by_ann()
  expect apply(edit heat, :score_next(award("ann", "kai", 4)), at(0s)) == :refused(:no_next_wave)
  for number in 2..=5 { _ = heat.begin_wave(wave("kai", number), at(0s)) }
  _ = heat.begin_wave(wave("lea", 1), at(0s))
  _ = apply(edit heat, :correct(card("ann", "kai", 1), 2, 1), at(0s))
  expect apply(edit heat, :score_next(award("bo", "kai", 3)), at(0s)) == :recorded_for(1)
  expect apply(edit heat, :score_next(award("ann", "lea", 3)), at(0s)) == :recorded_for(1)

  // These were given by number, and as a correction.
  for points in [1, 2] {
    expect apply(edit heat, :score_next(award("ann", "kai", Points.units(points * 100))), at(0s))
      == :refused(:maybe_resent(1))
  }

  // These were given by or to someone else, and in a refused line.
  for points in [3, 4] {
    expect apply(edit heat, :score_next(award("ann", "kai", Points.units(points * 100))), at(0s))
      == :recorded_for(points - 1)
  }
}

test "a refusal names the wave that took the points by next, or else the lowest that got them" {
  var heat = new_heat()
  _ = heat.begin_wave(wave("kai", 5), at(0s))
  expect apply(edit heat, :score_next(award("ann", "kai", 7)), at(0s)) == :recorded_for(5)
  expect heat.add_score(card("ann", "kai", 1), 7, at(0s)) == :held
  expect apply(edit heat, :score_next(award("ann", "kai", 7)), at(0s)) == :refused(:maybe_resent(5))

  for number in [3, 2, 4] {
    expect heat.add_score(card("ann", "kai", number), 8, at(0s)) == :held
  }

  expect apply(edit heat, :score_next(award("ann", "kai", 8)), at(0s)) == :refused(:maybe_resent(2))
}
