// Averages each wave's scores, and ranks the surfers by their best two waves.
part fairness

import ./heat { Card, Heat, Points, Score, Wave }

pub data Tally {
  surfer: Text,
  total: Points,
  averages: List<Score>,  // of each wave that has one, best first
}

pub data Standing { place: Int, tally: Tally }

// Returns the mean, rounded to the nearest hundredth, with a half going up.
fn mean(scores: [Score]) -> Score {
  require scores.size > 0

  spec excess = result.units * scores.size - scores.sum(score => score.units)
  claim -scores.size < 2 * excess <= scores.size

  total = scores.sum(score => score.units)
  Points.units((2 * total + scores.size) / (2 * scores.size))
}

// Returns the mean of all but one highest and one lowest score.
fn mean_of_middle(scores: [Score]) -> Score {
  require scores.size >= 3

  spec count = scores.size - 2
  spec extremes = (scores.min()?.units else 0) + (scores.max()?.units else 0)
  spec excess = result.units * count - (scores.sum(score => score.units) - extremes)
  claim -count < 2 * excess <= count

  mean(scores.sorted()[1..scores.size - 1])
}

// Returns none unless at least half of the judges have scored the wave.
pub fn average(heat: Heat, wave: Wave) -> Score? {
  // Each judge's score, as last corrected, goes into the average exactly once.
  spec judges = heat.lineup.judges.keys()
  spec count = judges.count(judge => heat.scores.has(Card { wave, judge }))
  spec total = judges.sum(judge => heat.standing_score(Card { wave, judge })?.units else 0)
  claim (result is not none) == (count > 0 and 2 * count >= judges.size)
  claim if result is some(score) and not (heat.lineup.drop_high_low and count >= 4) {
    -count < 2 * (score.units * count - total) <= count
  }

  // Or else all of them do but one highest and one lowest.
  claim if result is some(score) and heat.lineup.drop_high_low and count >= 4 {
    spec given = judges.filter_map(judge => heat.standing_score(Card { wave, judge }))
    spec kept = total - (given.min()?.units else 0) - (given.max()?.units else 0)
    -(count - 2) < 2 * (score.units * (count - 2) - kept) <= count - 2
  }

  scores = heat.lineup.judges.keys().filter_map(judge => heat.standing_score(Card { wave, judge }))
  prove scores.size == count and scores.sum(score => score.units) == total
  if scores.is_empty() or 2 * scores.size < heat.lineup.judges.size { return none }
  if heat.lineup.drop_high_low and scores.size >= 4 { mean_of_middle(scores) } else { mean(scores) }
}

// A surfer with fewer than two waves gets nothing for those that are lacking.
fn tally(surfer: Str, take averages: List<Score>) -> Tally {
  claim result.surfer == surfer and is_permutation(result.averages, old averages)
  claim every i in 1..result.averages.size { result.averages[i - 1] >= result.averages[i] }
  claim result.total.units == result.averages.first_items(2).sum(each => each.units)

  averages.sort_with((a, b) => a > b)
  total = Points.units(averages.first_items(2).sum(each => each.units))
  Tally { surfer, total, averages }
}

fn averages_of(heat: Heat, surfer: Str) -> List<Score> {
  // There's one average for each of the surfer's own waves that counts and has one, and no other.
  claim every score: Score {
    result.count_of(score)
      == heat.waves.keys().count(wave => wave.surfer == surfer and average(heat, wave) == score)
  }

  waves = heat.waves.keys().filter(wave => wave.surfer == surfer)
  averages = waves.filter_map(wave => average(heat, wave))
  prove every score: Score {
    averages.count_of(score)
      == heat.waves.keys().count(wave => wave.surfer == surfer and average(heat, wave) == score)
  } by {
    filtering_keeps_averages(heat, heat.waves.keys(), surfer, score)
  }

  averages
}

proof fn filtering_keeps_averages(heat: Heat, waves: [Wave], surfer: Str, score: Score) {
  claim waves
      .filter(wave => wave.surfer == surfer)
      .filter_map(wave => average(heat, wave))
      .count_of(score)
    == waves.count(wave => wave.surfer == surfer and average(heat, wave) == score)

  if waves.size > 0 {
    filtering_keeps_averages(heat, waves[..waves.size - 1], surfer, score)
  }
}

// Whether `a` has the better wave at the first position where the lists differ. Any wave beats
// none.
spec fn wins_countback(a: [Score], b: [Score]) -> Bool {
  opaque
  any at in 0..a.size {
    at <= b.size and a[..at] == b[..at] and (at == b.size or a[at] > b[at])
  }
}

spec fn beats(a: Tally, b: Tally) -> Bool {
  if a.total == b.total { wins_countback(a.averages, b.averages) } else { a.total > b.total }
}

// Equal totals are split by the best wave, then by the next best, and so on.
fn Tally.is_ahead_of(self, other: Tally) -> Bool {
  claim result == beats(self, other)

  @total > other.total or (@total == other.total and @averages > other.averages)
}

// Surfers who can't be split share a place.
fn Tally.place_among(self, tallies: [Tally]) -> Int {
  1 + tallies.count(other => other.is_ahead_of(self))
}

// Whoever beats `a` beats `b` too, and so does `a`.
proof fn winner_places_better(standings: [Standing], a: Standing, b: Standing) {
  claim if a.tally.is_ahead_of(b.tally) {
    standings.count(other => beats(other.tally, a.tally)) + Int(standings.has(a))
      <= standings.count(other => beats(other.tally, b.tally))
  }

  if standings.last() is some(last) { winner_places_better(standings[..standings.size - 1], a, b) }
}

proof fn count_by_standings(tallies: [Tally], standings: [Standing], tally: Tally) {
  require standings.size == tallies.size,
    every at in 0..tallies.size { standings[at].tally == tallies[at] }
  claim standings.count(other => beats(other.tally, tally))
    == tallies.count(other => other.is_ahead_of(tally))

  if tallies.size > 0 {
    count_by_standings(tallies[..tallies.size - 1], standings[..standings.size - 1], tally)
  }
}

// Returns every surfer's standing, from the winner down.
pub fn rank(heat: Heat) -> List<Standing> {
  claim result.size == heat.lineup.surfers.size
  claim every surfer in heat.lineup.surfers {
    any each in result { each.tally.surfer == surfer }
  }

  claim every each in result {
    each.tally == tally(each.tally.surfer, averages_of(heat, each.tally.surfer))
  }

  // A place is one more than the number of surfers who beat this one.
  claim every each in result {
    each.place == 1 + result.count(other => beats(other.tally, each.tally))
  }

  claim every i in 1..result.size { result[i - 1].place <= result[i].place }
  claim every a in result {
    every b in result {
      if a.tally.total > b.tally.total { a.place < b.place }
    }
  }

  tallies = heat.lineup.surfers.keys().map(surfer => tally(surfer, averages_of(heat, surfer)))
  standings = tallies.map(each => Standing { place: each.place_among(tallies), tally: each })
  prove every each in standings {
    each.place == 1 + standings.count(other => beats(other.tally, each.tally))
  } by {
    count_by_standings(tallies, standings, each.tally)
  }

  prove every a in standings {
    every b in standings {
      if a.tally.total > b.tally.total { a.place < b.place }
    }
  } by {
    winner_places_better(standings, a, b)
  }

  standings.sorted_by(each => each.place)
}
