// What has happened in a heat, and the rules for what may be added to it. Nothing here reads a
// clock or a feed, so callers pass the time in. A rule that would have to go through all of the
// waves or scores asks a cache instead, which the scorekeeper keeps.
import bytes { Bytes }
import ./caches/given_awards { GivenAwards }
import ./caches/owed_waves { OwedWaves }
import ./caches/unfinished_waves { UnfinishedWaves }

// Marks out of ten, to two decimal places.
pub type Points = Decimal(2)
pub type Score = Points where 0 <= it <= 10

// The limit bounds what a runaway feed can make the collector keep.
pub type WaveNumber = Int where 1 <= it <= 999

// A feed numbers its changes to each wave, so that a resent one can be told from a new one.
pub type ChangeNumber = Int where 1 <= it <= 10

// Each surfer's waves are numbered separately, so a judge can name one without the timekeeper.
pub data Wave { surfer: Text, number: WaveNumber }

// One judge's scorecard for one wave. It holds at most one score.
pub data Card { wave: Wave, judge: Text }

// Points that a judge gives a surfer, whichever wave they're for. That's all that a `next` line
// says.
pub data Award { surfer: Text, judge: Text, score: Score }

pub fn Award.card(self, number: WaveNumber) -> Card {
  Card { wave: Wave { surfer: @surfer, number }, judge: @judge }
}

pub fn Card.award(self, score: Score) -> Award {
  Award { surfer: @wave.surfer, judge: @judge, score }
}

// What the timekeeper may do to a wave after reporting it.
pub type WaveChange = withdraw | restore

// A smaller change may only be the delay between reading one clock and the other.
const smallest_date_change = 100ms

// Which heat this is, who is in it, and how it's scored.
pub data Lineup {
  heat_name: Text? = none,
  surfers: Set<Text>,
  judges: Set<Text>,
  drop_high_low: Bool = false,
}

pub data Horn {
  sounded: Moment,
  deadline: Moment,
  offset_when_sounded: Duration = 0s,  // what the heat's `date_offset` was then
}

pub Horn is Bytes { offset_when_sounded as "date_offset" }

pub type Heat {
  pub readonly lineup: Lineup,
  // The waves that count, and when each began or was last restored, in that order.
  pub readonly waves: Map<Wave, Moment> = Map(),
  // The timekeeper's changes to each wave that has ever been withdrawn, in order.
  pub readonly wave_changes: Map<Wave, List<WaveChange>> = Map(),
  // Each card's first score. The feeds race each other, so it may be here before its wave is, or
  // without it. `standing_score` gives the one that goes into the average.
  pub readonly scores: Map<Card, Score> = Map(),
  // The wave that each accepted `next` line went to, which a resent one is told.
  pub readonly next_scores: Map<Award, WaveNumber> = Map(),
  // The scores that have replaced a card's first, in order.
  pub readonly corrections: Map<Card, List<Score>> = Map(),
  pub readonly horn: Horn? = none,
  // The moments above are in the heat's own time, which doesn't jump when the machine's date is
  // set. This is how far the date was ahead of that time, when it was last noted.
  pub readonly date_offset: Duration = 0s,
}
  // Whatever has been accepted is kept, and only a new change takes a wave out.
  claim every method { identical(@lineup, old @lineup) }
  claim every method {
    every wave, began in old @waves {
      @waves.get(wave) == began or @changes_to(wave) == (old self).changes_to(wave) + [:withdraw]
    }
  }
  claim every method {
    every wave: Wave { @changes_to(wave).starts_with((old self).changes_to(wave)) }
  }
  claim every method {
    every card, score in old @scores { @scores.get(card) == score }
  }
  claim every method {
    every award, number in old @next_scores { @next_scores.get(award) == number }
  }
  claim every method {
    every card: Card {
      @corrections_of(card).starts_with((old self).corrections_of(card))
    }
  }
  // After the horn, no wave is added and the deadline doesn't move.
  claim every method {
    if old @horn is not none {
      @horn == old @horn and every wave, _ in @waves { (old @waves).has(wave) }
    }
  }

pub Heat is Bytes { is_saved = true }

pub type Answer =
  | recorded
  | recorded_for(WaveNumber)  // a `next` score, and the wave that took it
  | held                      // a score or a correction for a wave that doesn't count just now
  | repeated                  // known already, so nothing changed
  | refused(Refusal)

pub type Refusal =
  | unknown_surfer
  | unknown_judge
  | not_before_horn
  | past_deadline
  | results_due
  | withdrawn
  | not_withdrawn
  | not_counting
  | after_horn
  | already_scored(standing: Score)
  | not_scored
  | no_next_wave
  | maybe_resent(taken_by: WaveNumber)
  | wrong_number(next: ChangeNumber?)

pub fn Heat.new(lineup: Lineup) -> Heat { Heat { lineup } }

pub fn Heat.begin_wave(edit self, wave: Wave, now: Moment) -> Answer {
  // A surfer's wave counts if, and only if, it was begun before the horn and isn't withdrawn.
  claim @waves.has(wave)
    == ((old @waves).has(wave)
      or (@horn is none and @lineup.surfers.has(wave.surfer) and not (old self).is_withdrawn(wave)))
  claim every other: Wave {
    other == wave or @waves.has(other) == (old @waves).has(other)
  }

  claim (result is :refused(_)) == not @is_reported(wave)
  claim identical(self, Heat { ..old self, waves: @waves })
  claim result is :recorded or identical(self, old self)

  if @waves.has(wave) or @is_withdrawn(wave) { return :repeated }
  if not @lineup.surfers.has(wave.surfer) { return :refused(:unknown_surfer) }
  if @horn is not none { return :refused(:not_before_horn) }
  @waves[wave] = now
  :recorded
}

pub fn Heat.change_wave(
  edit self,
  wave: Wave,
  change: WaveChange,
  number: ChangeNumber,
  now: Moment,
  edit unfinished: UnfinishedWaves,
) -> Answer {
  proved require unfinished.agrees_with(self)
  claim unfinished.agrees_with(self)

  spec is_due = (old self).are_results_due(now)
  spec earlier = (old self).changes_to(wave)

  // With the next number, a wave that counts can be withdrawn until the results are due, and one
  // that's withdrawn can be restored until the horn.
  claim (result is :recorded)
    == (number == earlier.size + 1 and match change {
      :withdraw => (old @waves).has(wave) and not is_due
      :restore => (old self).is_withdrawn(wave) and @horn is none
    })

  claim (result is :repeated) == (earlier.get(number - 1) == change)
  claim result is not :held

  // That one wave is then out, or counts from this moment, and nothing else changes.
  claim if result is :recorded {
    @changes_to(wave) == earlier + [change]
      and if change is :withdraw { @is_withdrawn(wave) } else { @waves.get(wave) == now }
  }

  claim every other: Wave {
    other == wave
      or (@waves.get(other) == (old @waves).get(other)
        and @changes_to(other) == (old self).changes_to(other))
  }

  claim identical(self, Heat { ..old self, waves: @waves, wave_changes: @wave_changes })
  claim result is :recorded or identical(self, old self)

  if answer_unless_next(@changes_to(wave), change, number) is some(answer) { return answer }
  match change {
    :withdraw => {
      if not @waves.has(wave) { return :refused(:not_counting) }

      // This line may have been read together with the one that made the results due.
      if unfinished.are_results_due(self, now) { return :refused(:results_due) }
      @waves.retain((other, _) => other != wave)
    }
    :restore => {
      if not @is_withdrawn(wave) { return :refused(:not_withdrawn) }
      if @horn is not none { return :refused(:after_horn) }
      @waves[wave] = now
    }
  }

  @wave_changes.get_or_insert(wave, []).push(change)
  :recorded
}

pub fn Heat.changes_to(self, wave: Wave) -> [WaveChange] {
  if @wave_changes.get(wave) is some(changes) { changes } else { [] }
}

pub fn Heat.is_withdrawn(self, wave: Wave) -> Bool {
  not @waves.has(wave) and not @changes_to(wave).is_empty()
}

pub spec fn Heat.is_reported(self, wave: Wave) -> Bool { @waves.has(wave) or @is_withdrawn(wave) }

pub fn Heat.sound_horn(edit self, now: Moment, grace: Duration) -> Answer {
  claim if old @horn is none {
    @horn == Horn { sounded: now, deadline: now + grace, offset_when_sounded: @date_offset }
  }

  claim identical(self, Heat { ..old self, horn: @horn })
  claim result is :recorded or identical(self, old self)

  if @horn is not none { return :repeated }
  @horn = Horn { sounded: now, deadline: now + grace, offset_when_sounded: @date_offset }
  :recorded
}

pub fn Heat.add_score(edit self, card: Card, score: Score, now: Moment) -> Answer {
  // A judge's first score for a wave that counts is taken until the deadline, horn or no horn.
  claim if @waves.has(card.wave) and @lineup.judges.has(card.judge) {
    @scores.has(card) or (@horn is some(horn) and now >= horn.deadline)
  }

  // No score is taken from the deadline on, and a resent one changes nothing.
  claim if @horn is some(horn) and now >= horn.deadline { identical(self, old self) }
  claim if (old @scores).has(card) { identical(self, old self) }
  claim result is :refused(_) or (@scores.get(card) == score and @lineup.judges.has(card.judge))
  claim every other: Card {
    other == card or @scores.get(other) == (old @scores).get(other)
  }

  claim identical(self, Heat { ..old self, scores: @scores })
  claim result is :recorded | :held or identical(self, old self)

  if not @lineup.judges.has(card.judge) { return :refused(:unknown_judge) }
  if @scores.get(card) is some(first) {
    if first == score { return :repeated }
    return :refused(:already_scored(@corrections_of(card).last() else first))
  }

  if @refusal_to_score(card.wave, now) is some(refusal) { return :refused(refusal) }
  @scores[card] = score
  if @waves.has(card.wave) { :recorded } else { :held }
}

pub fn Heat.add_next_score(
  edit self,
  award: Award,
  now: Moment,
  edit owed: OwedWaves,
  given: GivenAwards,
) -> Answer {
  proved require owed.agrees_with(self), given.agrees_with(self)
  claim owed.agrees_with(self)

  // The wave that's named takes the score, no other does, and it's never held.
  claim result is :recorded_for(_) or (result is :refused(_) and identical(self, old self))
  claim if result is :recorded_for(number) {
    (old self).awaits(award.card(number))
      and @next_scores.get(award) == number
      and @scores.get(award.card(number)) == award.score
  }

  claim every card: Card {
    @scores.get(card) == (old @scores).get(card)
      or (result is :recorded_for(number) and card == award.card(number))
  }

  claim identical(self, Heat { ..old self, scores: @scores, next_scores: @next_scores })

  // This may be a resend, or the same points for another wave. Taking it could count one score
  // twice, and calling it a repeat could lose one.
  if (@next_scores.get(award) else given.lowest_wave(award)) is some(earlier) {
    return :refused(:maybe_resent(earlier))
  }

  if not @lineup.judges.has(award.judge) { return :refused(:unknown_judge) }
  if not @lineup.surfers.has(award.surfer) { return :refused(:unknown_surfer) }
  number = owed.lowest(self, award) else return :refused(:no_next_wave)
  if @add_score(award.card(number), award.score, now) is :refused(why) { return :refused(why) }
  @next_scores[award] = number
  :recorded_for(number)
}

pub fn Heat.correct_score(
  edit self,
  card: Card,
  score: Score,
  number: ChangeNumber,
  now: Moment,
  edit unfinished: UnfinishedWaves,
) -> Answer {
  proved require unfinished.agrees_with(self)
  claim unfinished.agrees_with(self)

  spec is_due = (old self).are_results_due(now)
  spec earlier = (old self).corrections_of(card)

  // It's taken exactly when it has the next number, the judge's score is in, a first score for the
  // wave would be taken, and the results aren't yet due.
  claim (result is :recorded | :held)
    == (number == earlier.size + 1
      and @scores.has(card)
      and (@waves.has(card.wave) or (@horn is none and @lineup.surfers.has(card.wave.surfer)))
      and not (@horn is some(horn) and now >= horn.deadline)
      and not is_due)
  claim (result is :repeated) == (earlier.get(number - 1) == score)

  // It then stands in place of that one score, and nothing else changes.
  claim if result is :recorded | :held {
    @corrections_of(card) == earlier + [score] and @standing_score(card) == score
  }

  claim every other: Card {
    other == card or @corrections_of(other) == (old self).corrections_of(other)
  }

  claim identical(self, Heat { ..old self, corrections: @corrections })
  claim result is :recorded | :held or identical(self, old self)

  if answer_unless_next(@corrections_of(card), score, number) is some(answer) { return answer }
  if @refusal_to_score(card.wave, now) is some(refusal) { return :refused(refusal) }
  if not @scores.has(card) { return :refused(:not_scored) }
  if unfinished.are_results_due(self, now) { return :refused(:results_due) }
  @corrections.get_or_insert(card, []).push(score)
  if @waves.has(card.wave) { :recorded } else { :held }
}

// Answers a change by its number alone, or returns none if it comes next after those accepted.
fn answer_unless_next<T: Equal + Copy>(accepted: [T], change: T, number: ChangeNumber) -> Answer? {
  if number == accepted.size + 1 { return none }
  if accepted.get(number - 1) == change { return :repeated }
  :refused(:wrong_number(ChangeNumber.of(accepted.size + 1)))
}

pub fn Heat.corrections_of(self, card: Card) -> [Score] {
  if @corrections.get(card) is some(scores) { scores } else { [] }
}

// Returns the judge's score as last corrected, or none if they haven't given one.
pub fn Heat.standing_score(self, card: Card) -> Score? {
  claim (result is none) == not @scores.has(card)
  claim if @corrections_of(card).is_empty() { result == @scores.get(card) }

  first = try @scores.get(card)
  @corrections_of(card).last() else first
}

// Returns why this wave can't be scored now, or none if it can.
fn Heat.refusal_to_score(self, wave: Wave, now: Moment) -> Refusal? {
  if not @waves.has(wave) {
    if not @lineup.surfers.has(wave.surfer) { return :unknown_surfer }
    if @horn is not none {
      return if @is_withdrawn(wave) { :withdrawn } else { :not_before_horn }
    }
  }

  if @is_past_deadline(now) { :past_deadline } else { none }
}

// Notes what the machine's date is at this time. Returns whether it has been set since the last
// note.
pub fn Heat.note_date(edit self, now: Moment, date: Moment) -> Bool {
  claim identical(self, Heat { ..old self, date_offset: @date_offset })
  claim result or identical(self, old self)

  offset = date - now
  if (offset - @date_offset).abs() < smallest_date_change { return false }
  @date_offset = offset
  true
}

// Returns the heat's own time for a run that starts on this date. Between runs only the date can
// say how much time has passed.
pub fn Heat.resume_time(self, date: Moment) -> Moment {
  // No run has more than one grace period to wait.
  claim if @horn is some(horn) { result >= horn.sounded }

  // From a date between the horn and the deadline, as the date stood at the horn, it has at least
  // until that deadline.
  claim if @horn is some(horn) {
    spec horn_date = horn.sounded.micros() + horn.offset_when_sounded.micros()
    spec deadline_date = horn.deadline.micros() + horn.offset_when_sounded.micros()
    if horn_date <= date.micros() <= deadline_date {
      horn.deadline.micros() - result.micros() >= deadline_date - date.micros()
    }
  }

  var time = date - @date_offset

  // The date may have gone wrong since the horn and been put right, which would look like time
  // spent stopped.
  if @horn?.time_in_grace_period(date) is some(time_by_horn) { time = min(time, time_by_horn) }

  // Even if the date has gone back, the heat doesn't return to before its horn or its last wave.
  last_event_time = @horn?.sounded else @waves.values().max()
  max(time, last_event_time else time)
}

// Returns the heat's own time on this date, going by how the date stood when the horn sounded.
// Returns none if that's outside the grace period.
fn Horn.time_in_grace_period(self, date: Moment) -> Moment? {
  time = date - @offset_when_sounded
  if @sounded <= time <= @deadline { time } else { none }
}

fn Heat.is_past_deadline(self, now: Moment) -> Bool { @horn is some(horn) and now >= horn.deadline }

// Returns the judges who haven't scored this wave, in the lineup's order.
pub fn Heat.missing_judges(self, wave: Wave) -> List<Text> {
  claim every judge: Text {
    result.has(judge) == (@lineup.judges.has(judge) and not @scores.has(Card { wave, judge }))
  }

  claim every judge: Text { result.count_of(judge) <= 1 }

  @lineup.judges.keys().filter(judge => not @scores.has(Card { wave, judge }))
}

pub fn Heat.are_results_due(self, now: Moment) -> Bool {
  claim result == (@horn is some(horn) and (now >= horn.deadline or @is_fully_scored()))

  if @horn is none { return false }
  @is_past_deadline(now) or @waves.all((wave, _) => @missing_judges(wave).is_empty())
}

pub spec fn Heat.is_fully_scored(self) -> Bool {
  every wave, _ in @waves {
    every judge in @lineup.judges { @scores.has(Card { wave, judge }) }
  }
}

pub spec fn Heat.awaits(self, card: Card) -> Bool {
  @waves.has(card.wave) and @lineup.judges.has(card.judge) and not @scores.has(card)
}

// Whether this card has ever had these points, as its first score or as a correction.
pub spec fn Heat.was_given(self, card: Card, score: Score) -> Bool {
  @scores.get(card) == score or @corrections_of(card).has(score)
}

// Whether the deadline, if there is one yet, is this long after the horn.
pub spec fn Heat.allows_grace(self, grace: Duration) -> Bool {
  if @horn is some(horn) { horn.deadline == horn.sounded + grace }
}

pub spec fn Heat.keeps_all_of(self, earlier: Heat) -> Bool {
  (earlier.horn is none or @horn == earlier.horn)
    and (every wave, _ in earlier.waves {
      @waves.has(wave) or @changes_to(wave).size > earlier.changes_to(wave).size
    })
    and (every wave: Wave { @changes_to(wave).starts_with(earlier.changes_to(wave)) })
    and (every card, score in earlier.scores { @scores.get(card) == score })
    and (every award, number in earlier.next_scores { @next_scores.get(award) == number })
    and every card: Card {
      @corrections_of(card).starts_with(earlier.corrections_of(card))
    }
}
