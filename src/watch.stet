// Tells whether the results are due, and which wave a judge owes next, cheaply enough to be asked
// for every line. Going through all of the waves each time would let a flood of lines hold up the
// other feeds.
import ./heat { Card, Heat, NextScore, Wave, WaveNumber }

pub type Watch {
  // The waves that may still lack a score, once they've been listed after the horn. From then on no
  // wave is added and no score is removed, so one that's crossed off never has to come back.
  unfinished: List<Wave>? = none,
  // For a surfer and a judge, the number that the last search stopped at. The judge owes no score
  // below it, until another wave begins or is restored.
  searched: Map<(Text, Text), Int> = Map(),
}

pub fn Watch.new() -> Watch { Watch {} }

// Whether no wave that still needs a score has been crossed off.
pub spec fn Watch.covers(self, heat: Heat) -> Bool {
  if @unfinished is some(waves) {
    heat.horn is not none and every card: Card { not heat.awaits(card) or waves.has(card.wave) }
  }
}

pub fn Watch.are_results_due(edit self, heat: Heat, now: Moment) -> Bool {
  claim if (old self).covers(heat) { result == heat.are_results_due(now) and @covers(heat) }

  horn = heat.horn else return false
  var waves = @unfinished.take() else heat.waves.keys()
  while waves.last() is some(wave) and not needs_score(heat, wave) { _ = waves.pop() }
  is_due = waves.is_empty() or now >= horn.deadline
  @unfinished = waves
  is_due
}

// Returns the surfer's lowest-numbered wave that counts and that the judge hasn't scored.
pub fn Watch.next_wave(edit self, heat: Heat, next: NextScore) -> WaveNumber? {
  if not heat.lineup.surfers.has(next.surfer) { return none }
  var at = @searched.get((next.surfer, next.judge)) else 1
  while WaveNumber.of(at) is some(number) and not heat.awaits(next.card(number)) { at += 1 }
  @searched[(next.surfer, next.judge)] = at
  WaveNumber.of(at)
}

// This has to be called whenever a wave may start to count.
pub fn Watch.forget_searches(edit self) { @searched.clear() }

fn needs_score(heat: Heat, wave: Wave) -> Bool {
  heat.waves.has(wave) and not heat.missing_judges(wave).is_empty()
}
