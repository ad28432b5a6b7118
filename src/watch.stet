// Tells whether the results are due, cheaply enough to be asked before every change. Going through
// all of the waves each time would let a flood of changes hold up the other feeds.
import ./heat { Card, Heat, Wave }

pub type Watch {
  // The waves that may still lack a score, once they've been listed after the horn. From then on no
  // wave is added and no score is removed, so one that's crossed off never has to come back.
  unfinished: List<Wave>? = none,
}

pub fn Watch.new() -> Watch { Watch {} }

// Whether no wave that still needs a score has been crossed off.
pub spec fn Watch.covers(self, heat: Heat) -> Bool {
  if @unfinished is some(waves) {
    heat.horn is not none and every card: Card { not heat.awaits(card) or waves.has(card.wave) }
  }
}

pub fn Watch.are_results_due(edit self, heat: Heat, now: Moment) -> Bool {
  claim if (old self).covers(heat) { result == heat.are_results_due(now) and @covers(heat) }

  horn = heat.horn else return false
  var waves = @unfinished.take() else heat.waves.keys()
  while waves.last() is some(wave) and not needs_score(heat, wave) { _ = waves.pop() }
  is_due = waves.is_empty() or now >= horn.deadline
  @unfinished = waves
  is_due
}

fn needs_score(heat: Heat, wave: Wave) -> Bool {
  heat.waves.has(wave) and not heat.missing_judges(wave).is_empty()
}
