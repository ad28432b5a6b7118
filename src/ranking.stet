// Averages each wave's scores, and ranks the surfers by their best two waves.
import ./heat { Card, Heat, Points, Score, Wave }

pub data Tally {
  surfer: Text,
  total: Points,
  averages: List<Score>,  // of each wave that has one, best first
}

pub data Standing { place: Int, tally: Tally }

// Returns the mean, rounded to the nearest hundredth, with a half going up.
fn mean(scores: [Score]) -> Score {
  require scores.size > 0

  spec excess = result.units * scores.size - scores.sum(score => score.units)
  claim -scores.size < 2 * excess <= scores.size

  total = scores.sum(score => score.units)
  Points.units((2 * total + scores.size) / (2 * scores.size))
}

// Returns none unless more than half of the judges have scored the wave.
pub fn average(heat: Heat, wave: Wave) -> Score? {
  // Each judge's score goes into the average exactly once.
  spec judges = heat.lineup.judges.keys()
  spec count = judges.count(judge => heat.scores.has(Card { wave, judge }))
  spec total = judges.sum(judge => heat.scores.get(Card { wave, judge })?.units else 0)
  claim (result is not none) == (2 * count > judges.size)
  claim if result is some(score) { -count < 2 * (score.units * count - total) <= count }

  scores = heat.lineup.judges.keys().filter_map(judge => heat.scores.get(Card { wave, judge }))
  prove scores.size == count and scores.sum(score => score.units) == total
  if 2 * scores.size > heat.lineup.judges.size { mean(scores) } else { none }
}

// A surfer with fewer than two waves gets nothing for those that are lacking.
fn tally(surfer: Str, take averages: List<Score>) -> Tally {
  claim result.surfer == surfer and is_permutation(result.averages, old averages)
  claim every i in 1..result.averages.size { result.averages[i - 1] >= result.averages[i] }
  claim result.total.units == result.averages.first_items(2).sum(each => each.units)

  averages.sort_with((a, b) => a > b)
  total = Points.units(averages.first_items(2).sum(each => each.units))
  Tally { surfer, total, averages }
}

fn averages_of(heat: Heat, surfer: Str) -> List<Score> {
  waves = heat.waves.keys().filter(wave => wave.surfer == surfer)
  waves.filter_map(wave => average(heat, wave))
}

// Equal totals are split by the best wave, then by the next best, and so on.
fn Tally.is_ahead_of(self, other: Tally) -> Bool {
  @total > other.total or (@total == other.total and @averages > other.averages)
}

// Surfers who can't be split share a place.
fn Tally.place_among(self, tallies: [Tally]) -> Int {
  1 + tallies.count(other => other.is_ahead_of(self))
}

// Whoever is ahead of `a` is ahead of `b` too, and so is `a`.
proof fn higher_total_places_better(tallies: [Tally], a: Tally, b: Tally) {
  claim if a.total > b.total {
    tallies.count(other => other.is_ahead_of(a)) + Int(tallies.has(a))
      <= tallies.count(other => other.is_ahead_of(b))
  }

  if tallies.size > 0 {
    higher_total_places_better(tallies[..tallies.size - 1], a, b)
  }
}

// Returns every surfer's standing, from the winner down.
pub fn rank(heat: Heat) -> List<Standing> {
  claim result.size == heat.lineup.surfers.size
  claim every surfer in heat.lineup.surfers {
    any each in result { each.tally.surfer == surfer }
  }

  claim every each in result {
    each.tally == tally(each.tally.surfer, averages_of(heat, each.tally.surfer))
  }

  claim every i in 1..result.size { result[i - 1].place <= result[i].place }
  claim every a in result {
    every b in result {
      if a.tally.total > b.tally.total { a.place < b.place }
    }
  }

  tallies = heat.lineup.surfers.keys().map(surfer => tally(surfer, averages_of(heat, surfer)))
  standings = tallies.map(each => Standing { place: each.place_among(tallies), tally: each })
  prove every a in standings {
    every b in standings {
      if a.tally.total > b.tally.total { a.place < b.place }
    }
  } by {
    higher_total_places_better(tallies, a.tally, b.tally)
  }

  standings.sorted_by(each => each.place)
}
