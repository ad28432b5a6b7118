// What must never happen to a surfer, worded from their side and with no regard to how `rank`
// works.
part of ranking

// What a wave earns a surfer, in hundredths. It's nothing unless the wave is theirs, and counts.
spec fn worth(heat: Heat, surfer: Str, wave: Wave) -> Int {
  if wave.surfer == surfer and heat.waves.has(wave) { average(heat, wave)?.units else 0 } else { 0 }
}

// No two of a surfer's waves add up to more than their total.
pub proof fn nobody_is_shortchanged(heat: Heat, standing: Standing, a: Wave, b: Wave) {
  require rank(heat).has(standing), a != b

  spec surfer = standing.tally.surfer
  claim worth(heat, surfer, a) + worth(heat, surfer, b) <= standing.tally.total.units

  averages = standing.tally.averages
  prove is_tally_of(heat, standing.tally) by { ranked_tally(heat, standing) }
  spec x = if worth(heat, surfer, a) > 0 { average(heat, a) } else { none }
  spec y = if worth(heat, surfer, b) > 0 { average(heat, b) } else { none }
  if x is some(score) { best_is_first(averages, score) }
  if y is some(score) { best_is_first(averages, score) }

  if x is some(first) and y is some(second) {
    prove if first == second { averages.count_of(first) >= 2 }
    best_two_are_first(averages, first, second)
  }
}

// If no two of a surfer's waves add up to more than some limit, nor does their total.
pub proof fn nobody_is_overpaid(heat: Heat, standing: Standing, limit: Int) {
  spec surfer = standing.tally.surfer

  require rank(heat).has(standing)
  require every a: Wave {
    every b: Wave {
      a == b or worth(heat, surfer, a) + worth(heat, surfer, b) <= limit
    }
  }

  claim standing.tally.total.units <= limit

  averages = standing.tally.averages
  prove is_tally_of(heat, standing.tally) by { ranked_tally(heat, standing) }

  // Any two waves show that the limit isn't negative.
  spec one = Wave { surfer: "", number: 1 }
  spec another = Wave { surfer: "", number: 2 }
  prove worth(heat, surfer, one) + worth(heat, surfer, another) <= limit
  if averages.size == 0 { return }

  waves = heat.waves.keys()
  prove averages.count_of(averages[0]) >= 1
  prove any wave in waves { earned(heat, surfer, wave, averages[0]) }
  best = waves.first_where(wave => earned(heat, surfer, wave, averages[0])) else return
  prove worth(heat, surfer, best) == averages[0].units
  prove best == one or worth(heat, surfer, best) + worth(heat, surfer, one) <= limit
  prove best == another or worth(heat, surfer, best) + worth(heat, surfer, another) <= limit
  if averages.size == 1 { return }

  prove averages.count_of(averages[1]) >= 1 + Int(averages[0] == averages[1])
  another_wave(heat, waves, surfer, averages[1], best)
  second =
    waves.first_where(wave => wave != best and earned(heat, surfer, wave, averages[1])) else return
  prove worth(heat, surfer, second) == averages[1].units
  prove worth(heat, surfer, best) + worth(heat, surfer, second) <= limit
}

// Two surfers share a place if, and only if, their waves have the same averages.
pub proof fn only_equals_share_a_place(heat: Heat, a: Standing, b: Standing) {
  require rank(heat).has(a), rank(heat).has(b)

  claim (a.place == b.place) == (a.tally.averages == b.tally.averages)

  // If their averages differ, one of them is ahead, and whichever that is gets the better place.
  one_is_ahead(a.tally, b.tally)
  winner_places_better(rank(heat), a, b)
  winner_places_better(rank(heat), b, a)  // the other way around
}

// Whatever one judge gives a wave, dropping the extremes keeps it within the range of the others.
pub proof fn one_judge_cannot_decide_a_wave(
  heat: Heat,
  wave: Wave,
  odd: Text,
  low: Score,
  high: Score,
) {
  spec judges = heat.lineup.judges.keys()

  require heat.lineup.drop_high_low
  require judges.count(judge => heat.scores.has(Card { wave, judge })) >= 4
  require every judge in judges {
    if judge != odd and heat.standing_score(Card { wave, judge }) is some(score) {
      low <= score <= high
    }
  }

  claim if average(heat, wave) is some(score) { low <= score <= high }

  spec given = judges.filter_map(judge => heat.standing_score(Card { wave, judge }))
  prove judges.count_of(odd) <= 1
  only_one_is_outside(heat, wave, judges, odd, low, high)
  middle_is_inside(given, low, high)
}

proof fn only_one_is_outside(
  heat: Heat,
  wave: Wave,
  judges: [Text],
  odd: Text,
  low: Score,
  high: Score,
) {
  require every judge in judges {
    if judge != odd and heat.standing_score(Card { wave, judge }) is some(score) {
      low <= score <= high
    }
  }

  spec given = judges.filter_map(judge => heat.standing_score(Card { wave, judge }))
  claim given.size == judges.count(judge => heat.scores.has(Card { wave, judge }))
  claim given.count(score => score < low or score > high) <= judges.count_of(odd)

  if judges.size > 0 {
    only_one_is_outside(heat, wave, judges[..judges.size - 1], odd, low, high)
  }
}

proof fn middle_is_inside(scores: [Score], low: Score, high: Score) {
  require scores.size >= 3, scores.count(score => score < low or score > high) <= 1
  claim low <= mean_of_middle(scores) <= high

  spec sorted = scores.sorted()
  prove sorted.count(score => score < low or score > high) <= 1
  prove sorted[1] >= low and sorted[sorted.size - 2] <= high
  spec middle = sorted[1..scores.size - 1]
  prove low.units * middle.size <= middle.sum(score => score.units) <= high.units * middle.size
}

spec fn earned(heat: Heat, surfer: Str, wave: Wave, score: Score) -> Bool {
  wave.surfer == surfer and average(heat, wave) == score
}

spec fn is_tally_of(heat: Heat, tally: Tally) -> Bool {
  averages = tally.averages
  tally.total.units == averages.first_items(2).sum(each => each.units)
    and (every i in 1..averages.size { averages[i - 1] >= averages[i] })
    and every score: Score {
      averages.count_of(score)
        == heat.waves.keys().count(wave => earned(heat, tally.surfer, wave, score))
    }
}

proof fn ranked_tally(heat: Heat, standing: Standing) {
  require rank(heat).has(standing)
  claim is_tally_of(heat, standing.tally)
}

proof fn best_is_first(averages: [Score], score: Score) {
  require every i in 1..averages.size { averages[i - 1] >= averages[i] }
  require averages.has(score)
  claim score.units <= averages.first_items(2).sum(each => each.units)
}

proof fn best_two_are_first(averages: [Score], x: Score, y: Score) {
  require every i in 1..averages.size { averages[i - 1] >= averages[i] }
  require averages.has(x), averages.has(y), x != y or averages.count_of(x) >= 2
  claim x.units + y.units <= averages.first_items(2).sum(each => each.units)
}

// If `known` doesn't account for all of the waves that earned this score, another one did.
proof fn another_wave(heat: Heat, waves: [Wave], surfer: Str, score: Score, known: Wave) {
  require every j in 0..waves.size {
    every i in 0..j { waves[i] != waves[j] }
  }

  claim if waves.count(wave => earned(heat, surfer, wave, score))
      > Int(waves.has(known) and earned(heat, surfer, known, score)) {
    any wave in waves { wave != known and earned(heat, surfer, wave, score) }
  }

  if waves.size > 0 {
    another_wave(heat, waves[..waves.size - 1], surfer, score, known)
  }
}

proof fn one_is_ahead(a: Tally, b: Tally) {
  claim a.averages == b.averages or a.is_ahead_of(b) or b.is_ahead_of(a)
}
