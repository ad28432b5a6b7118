// The event loop, which owns the heat and listens to every feed at once.
import conns
import tasks
import ./feeds { Feeds }
import ./folder { Folder }
import ./heat { Answer, Card, Heat, NextScore, WaveNumber }
import ./protocol { Request }
import ./reminders
import ./watch { Watch }

pub data Timing { grace: Duration, remind_every: reminders.Interval }

// After the horn, the collector wakes this often to see whether the machine's date has been set.
const date_check_interval = 1s

// Tells the time by the steady clock, so that setting the machine's date can't move the deadline.
type HeatClock { started: Moment, started_tick: MonotonicTime }

fn HeatClock.start(heat: Heat) -> HeatClock {
  HeatClock { started: heat.resume_time(Clock.now()), started_tick: Clock.monotonic() }
}

fn HeatClock.now(self) -> Moment { @started + (Clock.monotonic() - @started_tick) }

// Whether this line has been accepted.
spec fn holds(heat: Heat, request: Request) -> Bool {
  match request {
    :wave(wave) => heat.is_reported(wave)
    :change_wave(wave, change, number) => heat.changes_to(wave).get(number - 1) == change
    :horn => heat.horn is not none
    :score(card, score) => heat.scores.get(card) == score and heat.lineup.judges.has(card.judge)
    :score_next(next) => heat.next_scores.get(next) is some(number)
      and heat.scores.get(next.card(number)) == next.score
    :correct(card, score, number) => heat.corrections_of(card).get(number - 1) == score
  }
}

// Whatever comes after an accepted line, `apply` will know a resend of it, and change nothing.
pub proof fn a_line_stays_accepted(earlier: Heat, later: Heat, request: Request) {
  require holds(earlier, request), later.keeps_all_of(earlier), later.lineup == earlier.lineup
  claim holds(later, request)
}

fn apply(
  edit heat: Heat,
  edit watch: Watch,
  request: Request,
  now: Moment,
  grace: Duration,
) -> Answer {
  // `collect` proves that its watch is always sound.
  spec is_sound = (old watch).covers(old heat)
  claim if is_sound { watch.covers(heat) }

  // Only what the heat now holds gets an ok, and what it held already changes nothing.
  claim result is :refused(_) or holds(heat, request)
  claim if holds(old heat, request) {
    identical(heat, old heat)
      and if request is :score_next(next) {
        result is :refused(:maybe_resent(number))
          and heat.scores.get(next.card(number)) == next.score
      } else {
        result is :repeated
      }
  }

  claim heat.keeps_all_of(old heat)
  claim result is :recorded | :recorded_for(_) | :held or identical(heat, old heat)

  // A score only changes by a line for that judge's own card.
  claim every card: Card {
    heat.standing_score(card) == (old heat).standing_score(card)
      or (request is :score(own, _) | :correct(own, _, _) and own == card)
      or (request is :score_next(next) and result is :recorded_for(n) and next.card(n) == card)
  }

  // A `next` score is never held. It goes to the wave that's named, which counts and which that
  // judge hadn't scored, or else it changes nothing.
  claim if request is :score_next(next) {
    if result is :recorded_for(number) {
      spec card = next.card(number)
      card.wave.surfer == next.surfer
        and card.wave.number == number
        and card.judge == next.judge
        and heat.waves.has(card.wave)
        and not (old heat).scores.has(card)
        and heat.scores.get(card) == next.score
    } else {
      result is :refused(_) and identical(heat, old heat)
    }
  }

  // Points that a judge has given one of a surfer's waves only reach another by a line that gives
  // its number. So no other line, whether new, resent or once refused, can make them count twice.
  claim every points: NextScore {
    every first: WaveNumber {
      every second: WaveNumber {
        spec card = points.card(second)
        if is_sound
            and (old heat).was_given(points.card(first), points.score)
            and not (old heat).was_given(card, points.score)
            and heat.was_given(card, points.score) {
          request is :score(named, _) | :correct(named, _, _) and named == card
        }
      }
    }
  }

  // A `next` line with such points is told the wave that took them by `next`, or else the lowest.
  claim every number: WaveNumber {
    if is_sound
        and request is :score_next(next)
        and (old heat).was_given(next.card(number), next.score) {
      result is :refused(:maybe_resent(named))
        and if heat.next_scores.get(next) is some(taken_by) {
          named == taken_by
        } else {
          heat.was_given(next.card(named), next.score) and named <= number
        }
    }
  }

  // A wave only stops counting when it's withdrawn.
  claim every wave, _ in (old heat).waves {
    heat.waves.has(wave) or (request is :change_wave(named, :withdraw, _) and named == wave)
  }

  // Once the results are due, no line changes them.
  claim if is_sound and (old heat).are_results_due(now) { identical(heat, old heat) }

  // A wave is taken until the horn, a first score for it until the deadline, and a change to either
  // until the results are due.
  claim not is_sound or match request {
    :wave(wave) => heat.waves.has(wave)
      == ((old heat).waves.has(wave)
        or (heat.horn is none
          and heat.lineup.surfers.has(wave.surfer)
          and not (old heat).is_withdrawn(wave)))
    :horn => heat.horn is not none
    :change_wave(wave, change, number) => if number == (old heat).changes_to(wave).size + 1
        and not (old heat).are_results_due(now) {
      heat.waves.has(wave)
        == (change is :restore
          and ((old heat).waves.has(wave) or (heat.horn is none and (old heat).is_withdrawn(wave))))
    }
    :correct(card, score, number) => if number == (old heat).corrections_of(card).size + 1
        and not (old heat).are_results_due(now)
        and heat.waves.has(card.wave)
        and heat.scores.has(card) {
      heat.standing_score(card) == score
    }
    :score(card, score) => if (old heat).awaits(card) {
      heat.scores.get(card)
        == if heat.horn is some(horn) and now >= horn.deadline { none } else { score }
    }
    // Unless it may be a resend, it's taken if any wave awaits it, and by the lowest of them.
    :score_next(next) => every number: WaveNumber {
      if (old heat).awaits(next.card(number))
          and heat.lineup.surfers.has(next.surfer)
          and not (old heat).next_scores.has(next)
          and not (any other: WaveNumber { (old heat).was_given(next.card(other), next.score) })
          and not (heat.horn is some(horn) and now >= horn.deadline) {
        result is :recorded_for(taken) and taken <= number
      }
    }
  }

  // Nothing but its own acceptance marks a `next` line as taken.
  claim every next, _ in heat.next_scores {
    (old heat).next_scores.has(next)
      or (request == :score_next(next) and result is :recorded_for(_))
  }

  // The first horn sets the deadline, one grace period away.
  claim if request is :horn and (old heat).horn is none { heat.horn?.deadline == now + grace }
  claim if (old heat).allows_grace(grace) { heat.allows_grace(grace) }

  if request is :wave(_) | :change_wave(_, :restore, _) { watch.forget_searches() }
  answer = match request {
    :wave(wave) => heat.begin_wave(wave, now)
    :change_wave(wave, change, number) =>
      heat.change_wave(wave, change, number, now, watch.are_results_due(heat, now))
    :horn => heat.sound_horn(now, grace)
    :score(card, score) => heat.add_score(card, score, now)
    :score_next(next) =>
      heat.add_next_score(next, watch.next_wave(heat, next), watch.wave_given(next), now)
    :correct(card, score, number) =>
      heat.correct_score(card, score, number, now, watch.are_results_due(heat, now))
  }

  if request is :score(card, score) | :correct(card, score, _) and answer is :recorded | :held {
    watch.note_score(card, score)
  } else if request is :score_next(next) and answer is :recorded_for(number) {
    watch.note_score(next.card(number), next.score)
  }

  answer
}

// Returns when there's next something to do if no feed says anything.
fn next_alarm(heat: Heat, timing: Timing, now: Moment) -> Moment? {
  // The alarm is never after the heat's own deadline, whatever this run's grace period is.
  claim if heat.horn is some(horn) { result is some(alarm) and alarm <= horn.deadline }

  // Nor is it after the next reminder.
  claim if reminders.next_time(heat, timing.remind_every, now) is some(reminder) {
    result is some(alarm) and alarm <= reminder
  }

  reminder = reminders.next_time(heat, timing.remind_every, now)
  horn = heat.horn else return reminder
  alarm = min(horn.deadline, now + date_check_interval)
  min(alarm, reminder else alarm)
}

// Sends what's queued, until some feed has news or the next alarm comes.
fn wait_for_feeds(heat: Heat, edit feeds: Feeds, timing: Timing, clock: HeatClock, now: Moment) {
  // After the horn, no wait is allowed longer than the clock has left to the deadline.
  claim before Feeds.wait(_, limit) {
    if heat.horn is some(horn) {
      last HeatClock.now returned time and limit <= horn.deadline - time
    }
  }

  feeds.wait(next_alarm(heat, timing, now).map(alarm => alarm - clock.now()) else forever)
}

// Returns the heat once its results are due, or none if the task is canceled first.
pub fn collect(take heat: Heat, edit feeds: Feeds, folder: Folder, timing: Timing) -> Heat? {
  // The results are only worked out from a heat that has been saved.
  claim if succeeds and result is some(finished) {
    last Folder.save(_, saved) returned _ and identical(saved, finished)
  }

  // It was that heat's results that were due, by the latest reading of the clock.
  claim if succeeds and result is some(finished) {
    last HeatClock.now returned time and finished.are_results_due(time)
  }

  // Replies only leave during a wait for the feeds, and by then every change has been saved.
  claim before wait_for_feeds(current, _, _, _, _) {
    last Folder.save(_, saved) returned _ and identical(saved, current)
  }

  claim never uses network.io except [wait_for_feeds, conns.Conns.abort]

  // Whatever an earlier run accepted is still there in the end, and so is its deadline.
  claim if succeeds and result is some(finished) { finished.keeps_all_of(old heat) }

  // A horn that sounds in this run gets this run's grace period.
  claim if succeeds and result is some(finished) and (old heat).horn is none {
    finished.allows_grace(timing.grace)
  }

  // Every reminder is for a score that's missing from a wave that counts.
  claim before Feeds.remind(_, card) {
    last Folder.save(_, saved) returned _
      and saved.waves.has(card.wave)
      and not saved.scores.has(card)
  }

  spec loaded = heat
  clock = HeatClock.start(heat)
  _ = heat.note_date(clock.now(), Clock.now())

  // The last run may have died partway through a save, and "ok repeated" promises that it's safe.
  folder.save(heat)

  var now = clock.now(), reminded = now, watch = Watch.new(heat)
  while not heat.are_results_due(now) {
    // Each round begins with the heat saved, so the wait below sends no reply that could be undone.
    invariant last Folder.save(_, saved) returned _ and identical(saved, heat)

    invariant watch.covers(heat)

    // Stating these keeps the proof from having to search for them.
    invariant last HeatClock.now returned time and time == now
    invariant heat.keeps_all_of(loaded)
    invariant loaded.horn is not none or heat.allows_grace(timing.grace)

    for card in reminders.due(heat, timing.remind_every, reminded, now) { feeds.remind(card) }
    reminded = now

    wait_for_feeds(heat, edit feeds, timing, clock, now)
    now = clock.now()

    // The next run would take an unsaved change of date for time spent stopped.
    if heat.note_date(now, Clock.now()) { folder.save(heat) }
    if tasks.is_canceled() { return none }

    var has_changed = false
    spec before = heat
    feeds.answer(request => {
      invariant has_changed or identical(heat, before)
      invariant watch.covers(heat)         // Some of `apply`'s claims only hold if this does.
      invariant heat.keeps_all_of(loaded)  // as in the loop
      invariant loaded.horn is not none or heat.allows_grace(timing.grace)

      answer = apply(edit heat, edit watch, request, now, timing.grace)
      if answer is :recorded | :recorded_for(_) | :held { has_changed = true }
      answer
    })

    // This has to come before the next wait, which sends the replies.
    if has_changed { folder.save(heat) }
  }

  heat
}
