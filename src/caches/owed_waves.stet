// Finds the wave that a judge owes a surfer next, without searching from the first for every line.
import ../heat { Award, Card, Heat, WaveNumber }

// A wave's number, or one past the last if a search found none.
type SearchStop = Int where 1 <= it <= 1000

pub type OwedWaves {
  // For a surfer and a judge, the number that the last search stopped at. The judge owes no score
  // below it, until another wave begins or is restored.
  searched: Map<(Text, Text), SearchStop> = Map(),
}

pub fn OwedWaves.new() -> OwedWaves { OwedWaves {} }

// Whether no search has passed a wave that still needs that judge's score.
pub spec fn OwedWaves.agrees_with(self, heat: Heat) -> Bool {
  every card: Card {
    if heat.awaits(card) and @searched.get((card.wave.surfer, card.judge)) is some(stop) {
      stop <= card.wave.number
    }
  }
}

// Returns the surfer's lowest-numbered wave that counts and that the judge hasn't scored.
pub fn OwedWaves.lowest(edit self, heat: Heat, award: Award) -> WaveNumber? {
  claim if result is some(found) {
    heat.waves.has(award.card(found).wave) and not heat.scores.has(award.card(found))
  }

  claim if (old self).agrees_with(heat) { @agrees_with(heat) }
  claim every number: WaveNumber {
    if (old self).agrees_with(heat)
        and heat.lineup.surfers.has(award.surfer)
        and heat.awaits(award.card(number)) {
      result is some(found) and found <= number
    }
  }

  if not heat.lineup.surfers.has(award.surfer) { return none }
  var at = @searched.get((award.surfer, award.judge)) else 1
  while WaveNumber.of(at) is some(number) and not is_unscored(heat, award.card(number)) { at += 1 }
  @searched[(award.surfer, award.judge)] = at
  WaveNumber.of(at)
}

// This has to be called whenever a wave may start to count.
pub fn OwedWaves.forget_searches(edit self) { @searched.clear() }

fn is_unscored(heat: Heat, card: Card) -> Bool {
  heat.waves.has(card.wave) and not heat.scores.has(card)
}
