// Tells whether the results are due, which wave a judge owes next, and which they've given some
// points already, cheaply enough to be asked for every line. Going through all of the waves each
// time would let a flood of lines hold up the other feeds.
import ./heat { Card, Heat, Award, Score, Wave, WaveNumber }

// A wave's number, or one past the last if a search found none.
type SearchStop = Int where 1 <= it <= 1000

pub type Watch {
  // The waves that may still lack a score, once they've been listed after the horn. From then on no
  // wave is added and no score is removed, so one that's crossed off never has to come back.
  unfinished: List<Wave>? = none,
  // For a surfer and a judge, the number that the last search stopped at. The judge owes no score
  // below it, until another wave begins or is restored.
  searched: Map<(Text, Text), SearchStop> = Map(),
  // For all the points that a judge has ever given a surfer, the lowest wave that got them.
  given: Map<Award, WaveNumber> = Map(),
}

pub fn Watch.new(heat: Heat) -> Watch {
  claim result.covers(heat)

  var watch = Watch {}
  for card, score in heat.scores {
    invariant watch.has_only_scores_of(heat)
    invariant every done, first in heat.scores { _rest.has(done) or watch.has_noted(done, first) }

    watch.note_score(card, score)
  }

  for card, scores in heat.corrections {
    invariant watch.has_only_scores_of(heat)
    invariant every done, first in heat.scores { watch.has_noted(done, first) }
    invariant every done, later in heat.corrections {
      _rest.has(done) or every score in later { watch.has_noted(done, score) }
    }

    spec before = watch
    for index, score in scores {
      invariant watch.has_only_scores_of(heat)
      invariant every award, number in before.given {
        watch.given.get(award) is some(lowest) and lowest <= number
      }

      invariant every done in scores[..index] { watch.has_noted(card, done) }

      watch.note_score(card, score)
    }
  }

  watch
}

// Whether no wave that still needs a score has been crossed off, or passed by a search, and exactly
// the heat's scores have been noted.
pub spec fn Watch.covers(self, heat: Heat) -> Bool {
  (if @unfinished is some(waves) {
    heat.horn is not none and every card: Card { not heat.awaits(card) or waves.has(card.wave) }
  })
    and every card: Card {
      if heat.awaits(card) and @searched.get((card.wave.surfer, card.judge)) is some(stop) {
        stop <= card.wave.number
      }
    }
    and @has_only_scores_of(heat)
    and every card: Card {
      every score: Score { not heat.was_given(card, score) or @has_noted(card, score) }
    }
}

spec fn Watch.has_only_scores_of(self, heat: Heat) -> Bool {
  every award, number in @given { heat.was_given(award.card(number), award.score) }
}

spec fn Watch.has_noted(self, card: Card, score: Score) -> Bool {
  @given.get(card.award(score)) is some(lowest) and lowest <= card.wave.number
}

// This has to be called whenever a score or a correction is taken.
pub fn Watch.note_score(edit self, card: Card, score: Score) {
  edit lowest = @given.get_or_insert(card.award(score), card.wave.number)
  lowest = min(lowest, card.wave.number)
}

// Returns the surfer's lowest-numbered wave that the judge has ever given these points.
pub fn Watch.wave_given(self, award: Award) -> WaveNumber? { @given.get(award) }

pub fn Watch.are_results_due(edit self, heat: Heat, now: Moment) -> Bool {
  claim if (old self).covers(heat) { result == heat.are_results_due(now) and @covers(heat) }

  horn = heat.horn else return false
  var waves = @unfinished.take() else heat.waves.keys()
  while waves.last() is some(wave) and not needs_score(heat, wave) { _ = waves.pop() }
  is_due = waves.is_empty() or now >= horn.deadline
  @unfinished = waves
  is_due
}

// Returns the surfer's lowest-numbered wave that counts and that the judge hasn't scored.
pub fn Watch.next_wave(edit self, heat: Heat, award: Award) -> WaveNumber? {
  claim if result is some(found) {
    heat.waves.has(award.card(found).wave) and not heat.scores.has(award.card(found))
  }

  claim if (old self).covers(heat) { @covers(heat) }
  claim every number: WaveNumber {
    if (old self).covers(heat)
        and heat.lineup.surfers.has(award.surfer)
        and heat.awaits(award.card(number)) {
      result is some(found) and found <= number
    }
  }

  if not heat.lineup.surfers.has(award.surfer) { return none }
  var at = @searched.get((award.surfer, award.judge)) else 1
  while WaveNumber.of(at) is some(number) and not is_unscored(heat, award.card(number)) { at += 1 }
  @searched[(award.surfer, award.judge)] = at
  WaveNumber.of(at)
}

// This has to be called whenever a wave may start to count.
pub fn Watch.forget_searches(edit self) { @searched.clear() }

fn is_unscored(heat: Heat, card: Card) -> Bool {
  heat.waves.has(card.wave) and not heat.scores.has(card)
}

fn needs_score(heat: Heat, wave: Wave) -> Bool {
  heat.waves.has(wave) and not heat.missing_judges(wave).is_empty()
}
