// Finds the wave that a judge has already given some points, without going through all the scores.
import ../heat { Award, Card, Heat, Score, WaveNumber }

pub type GivenAwards {
  // For all the points that a judge has ever given a surfer, the lowest wave that got them.
  lowest: Map<Award, WaveNumber> = Map(),
}

pub fn GivenAwards.new(heat: Heat) -> GivenAwards {
  claim result.agrees_with(heat)

  var given = GivenAwards {}
  for card, score in heat.scores {
    invariant given.has_only_scores_of(heat)
    invariant every done, first in heat.scores { _rest.has(done) or given.has_noted(done, first) }

    given.note(card, score)
  }

  for card, scores in heat.corrections {
    invariant given.has_only_scores_of(heat)
    invariant every done, first in heat.scores { given.has_noted(done, first) }
    invariant every done, later in heat.corrections {
      _rest.has(done) or every score in later { given.has_noted(done, score) }
    }

    spec before = given
    for index, score in scores {
      invariant given.has_only_scores_of(heat)
      invariant every award, number in before.lowest {
        given.lowest.get(award) is some(lowest) and lowest <= number
      }

      invariant every done in scores[..index] { given.has_noted(card, done) }

      given.note(card, score)
    }
  }

  given
}

// Whether exactly the heat's scores and corrections have been noted.
pub spec fn GivenAwards.agrees_with(self, heat: Heat) -> Bool {
  @has_only_scores_of(heat) and every card: Card {
    every score: Score { not heat.was_given(card, score) or @has_noted(card, score) }
  }
}

spec fn GivenAwards.has_only_scores_of(self, heat: Heat) -> Bool {
  every award, number in @lowest { heat.was_given(award.card(number), award.score) }
}

spec fn GivenAwards.has_noted(self, card: Card, score: Score) -> Bool {
  @lowest.get(card.award(score)) is some(lowest) and lowest <= card.wave.number
}

// This has to be called whenever a score or a correction is taken.
pub fn GivenAwards.note(edit self, card: Card, score: Score) {
  edit lowest = @lowest.get_or_insert(card.award(score), card.wave.number)
  lowest = min(lowest, card.wave.number)
}

// Returns the surfer's lowest-numbered wave that the judge has ever given these points.
pub fn GivenAwards.lowest_wave(self, award: Award) -> WaveNumber? { @lowest.get(award) }
