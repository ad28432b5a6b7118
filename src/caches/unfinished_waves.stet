// Tells whether the results are due, without going through all of the waves for every line.
import ../heat { Card, Heat, Wave }

pub type UnfinishedWaves {
  // The waves that may still lack a score, once they've been listed after the horn. From then on no
  // wave is added and no score is removed, so one that's crossed off never has to come back.
  waves: List<Wave>? = none,
}

pub fn UnfinishedWaves.new() -> UnfinishedWaves { UnfinishedWaves {} }

// Whether no wave that still needs a score has been crossed off.
pub spec fn UnfinishedWaves.agrees_with(self, heat: Heat) -> Bool {
  if @waves is some(waves) {
    heat.horn is not none and every card: Card { not heat.awaits(card) or waves.has(card.wave) }
  }
}

pub fn UnfinishedWaves.are_results_due(edit self, heat: Heat, now: Moment) -> Bool {
  claim if (old self).agrees_with(heat) {
    result == heat.are_results_due(now) and @agrees_with(heat)
  }

  horn = heat.horn else return false
  var waves = @waves.take() else heat.waves.keys()
  while waves.last() is some(wave) and not needs_score(heat, wave) { _ = waves.pop() }
  is_due = waves.is_empty() or now >= horn.deadline
  @waves = waves
  is_due
}

fn needs_score(heat: Heat, wave: Wave) -> Bool {
  heat.waves.has(wave) and not heat.missing_judges(wave).is_empty()
}
