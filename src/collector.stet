// The event loop, which owns the heat and listens to every feed at once.
import conns
import tasks
import ./feeds { Feeds }
import ./folder { Folder }
import ./heat { Heat }
import ./reminders
import ./scorekeeper { Scorekeeper }

pub data Timing { grace: Duration, remind_every: reminders.Interval }

// After the horn, the collector wakes this often to see whether the machine's date has been set.
const date_check_interval = 1s

// Tells the time by the steady clock, so that setting the machine's date can't move the deadline.
pub type HeatClock { started: Moment, started_tick: MonotonicTime }

pub fn HeatClock.start(heat: Heat) -> HeatClock {
  HeatClock { started: heat.resume_time(Clock.now()), started_tick: Clock.monotonic() }
}

pub fn HeatClock.now(self) -> Moment { @started + (Clock.monotonic() - @started_tick) }

// Returns when there's next something to do if no feed says anything.
fn next_alarm(heat: Heat, timing: Timing, now: Moment) -> Moment? {
  // The alarm is never after the heat's own deadline, whatever this run's grace period is.
  claim if heat.horn is some(horn) { result is some(alarm) and alarm <= horn.deadline }

  // Nor is it after the next reminder.
  claim if reminders.next_time(heat, timing.remind_every, now) is some(reminder) {
    result is some(alarm) and alarm <= reminder
  }

  reminder = reminders.next_time(heat, timing.remind_every, now)
  horn = heat.horn else return reminder
  alarm = min(horn.deadline, now + date_check_interval)
  min(alarm, reminder else alarm)
}

// Sends what's queued, until some feed has news or the next alarm comes.
fn wait_for_feeds(heat: Heat, edit feeds: Feeds, timing: Timing, clock: HeatClock, now: Moment) {
  // After the horn, no wait is allowed longer than the clock has left to the deadline.
  claim before Feeds.wait(_, limit) {
    if heat.horn is some(horn) {
      last HeatClock.now returned time and limit <= horn.deadline - time
    }
  }

  feeds.wait(next_alarm(heat, timing, now).map(alarm => alarm - clock.now()) else forever)
}

// Returns the heat once its results are due, or none if the task is canceled first.
pub fn collect(
  take heat: Heat,
  edit feeds: Feeds,
  folder: Folder,
  timing: Timing,
  clock: HeatClock,
) -> Heat? {
  // The results are only worked out from a heat that has been saved.
  claim if succeeds and result is some(finished) {
    last Folder.save(_, saved) returned _ and identical(saved, finished)
  }

  // It was that heat's results that were due, by the latest reading of the clock.
  claim if succeeds and result is some(finished) {
    last HeatClock.now returned time and finished.are_results_due(time)
  }

  // Replies only leave during a wait for the feeds, and by then every change has been saved.
  claim before wait_for_feeds(current, _, _, _, _) {
    last Folder.save(_, saved) returned _ and identical(saved, current)
  }

  claim never uses network.io except [wait_for_feeds, conns.Conns.abort]

  // Whatever an earlier run accepted is still there in the end, and so is its deadline.
  claim if succeeds and result is some(finished) { finished.keeps_all_of(old heat) }

  // A horn that sounds in this run gets this run's grace period.
  claim if succeeds and result is some(finished) and (old heat).horn is none {
    finished.allows_grace(timing.grace)
  }

  // Every reminder is for a score that's missing from a wave that counts.
  claim before Feeds.remind(_, card) {
    last Folder.save(_, saved) returned _
      and saved.waves.has(card.wave)
      and not saved.scores.has(card)
  }

  spec loaded = heat
  _ = heat.note_date(clock.now(), Clock.now())

  // The last run may have died partway through a save, and "ok repeated" promises that it's safe.
  folder.save(heat)

  var now = clock.now(), reminded = now, keeper = Scorekeeper.new(heat)
  while not keeper.heat.are_results_due(now) {
    // Each round begins with the heat saved, so the wait below sends no reply that could be undone.
    invariant last Folder.save(_, saved) returned _ and identical(saved, keeper.heat)

    // Stating these keeps the proof from having to search for them.
    invariant last HeatClock.now returned time and time == now
    invariant keeper.heat.keeps_all_of(loaded)
    invariant loaded.horn is not none or keeper.heat.allows_grace(timing.grace)

    for card in reminders.due(keeper.heat, timing.remind_every, reminded, now) {
      feeds.remind(card)
    }

    reminded = now

    wait_for_feeds(keeper.heat, edit feeds, timing, clock, now)
    now = clock.now()

    // The next run would take an unsaved change of date for time spent stopped.
    if keeper.note_date(now, Clock.now()) { folder.save(keeper.heat) }
    if tasks.is_canceled() { return none }

    var has_changed = false
    spec before = keeper.heat
    feeds.answer(request => {
      invariant has_changed or identical(keeper.heat, before)
      invariant keeper.heat.keeps_all_of(loaded)  // as in the loop
      invariant loaded.horn is not none or keeper.heat.allows_grace(timing.grace)

      answer = keeper.apply(request, now, timing.grace)
      if answer is :recorded | :recorded_for(_) | :held { has_changed = true }
      answer
    })

    // This has to come before the next wait, which sends the replies.
    if has_changed { folder.save(keeper.heat) }
  }

  keeper.into_heat()
}
