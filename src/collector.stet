// The event loop, which owns the heat and listens to every feed at once.
import tasks
import ./feeds { Feeds }
import ./heat { Answer, Heat }
import ./protocol { Request }

pub data Timing { grace: Duration }

// Tells the time by the steady clock, so that setting the machine's date can't move the deadline.
type HeatClock { started: Moment, started_tick: MonotonicTime }

fn HeatClock.start() -> HeatClock {
  HeatClock { started: Clock.now(), started_tick: Clock.monotonic() }
}

fn HeatClock.now(self) -> Moment { @started + (Clock.monotonic() - @started_tick) }

fn apply(edit heat: Heat, request: Request, now: Moment, grace: Duration) -> Answer {
  match request {
    :wave(wave) => heat.begin_wave(wave, now)
    :horn => heat.sound_horn(now, grace)
    :score(card, score) => heat.add_score(card, score, now)
  }
}

// Returns the heat once its results are due, or none if the task is canceled first.
pub fn collect(take heat: Heat, edit feeds: Feeds, timing: Timing) -> Heat? {
  clock = HeatClock.start()
  var now = clock.now()
  while not heat.are_results_due(now) {
    feeds.wait(if heat.horn is some(horn) { horn.deadline - clock.now() } else { forever })
    if tasks.is_canceled() { return none }

    now = clock.now()
    feeds.answer(request => apply(edit heat, request, now, timing.grace))
  }

  heat
}
