// What a line may and must do to a heat. Each rule has a function here, which `apply` claims.
import ./heat { Answer, Card, Heat, Award, WaveNumber }
import ./protocol { Request }

// A line that a feed sent, when it was read, and how it was answered.
pub spec data Line { request: Request, now: Moment, answer: Answer }

// Whether this line has been accepted.
spec fn holds(heat: Heat, request: Request) -> Bool {
  match request {
    :wave(wave) => heat.is_reported(wave)
    :change_wave(wave, change, number) => heat.changes_to(wave).get(number - 1) == change
    :horn => heat.horn is not none
    :score(card, score) => heat.scores.get(card) == score and heat.lineup.judges.has(card.judge)
    :score_next(award) => heat.next_scores.get(award) is some(number)
      and heat.scores.get(award.card(number)) == award.score
    :correct(card, score, number) => heat.corrections_of(card).get(number - 1) == score
  }
}

spec fn is_past_deadline(heat: Heat, now: Moment) -> Bool {
  heat.horn is some(horn) and now >= horn.deadline
}

// ---- Every line ----

pub spec fn an_accepted_line_is_in_the_heat(line: Line, after: Heat) -> Bool {
  line.answer is :refused(_) or holds(after, line.request)
}

pub spec fn a_line_that_is_not_taken_changes_nothing(
  line: Line,
  before: Heat,
  after: Heat,
) -> Bool {
  line.answer is :recorded | :recorded_for(_) | :held or identical(after, before)
}

pub spec fn nothing_changes_once_results_are_due(line: Line, before: Heat, after: Heat) -> Bool {
  if before.are_results_due(line.now) { identical(after, before) }
}

pub spec fn nothing_accepted_is_lost(before: Heat, after: Heat) -> Bool {
  after.keeps_all_of(before)
}

pub spec fn any_resend_but_next_is_a_repeat(line: Line, before: Heat) -> Bool {
  if line.request is not :score_next(_) and holds(before, line.request) { line.answer is :repeated }
}

// Whatever comes after an accepted line, `apply` will know a resend of it, and change nothing.
pub proof fn a_line_stays_accepted(earlier: Heat, later: Heat, request: Request) {
  require holds(earlier, request), later.keeps_all_of(earlier), later.lineup == earlier.lineup
  claim holds(later, request)
}

// ---- Waves and the horn ----

pub spec fn a_wave_is_taken_until_the_horn(line: Line, before: Heat, after: Heat) -> Bool {
  if line.request is :wave(wave) {
    after.waves.has(wave)
      == (before.waves.has(wave)
        or (after.horn is none
          and after.lineup.surfers.has(wave.surfer)
          and not before.is_withdrawn(wave)))
  }
}

// A withdrawal with the next number takes the wave out. A restoring only works before the horn.
pub spec fn a_wave_can_change_until_results_are_due(line: Line, before: Heat, after: Heat) -> Bool {
  if line.request is :change_wave(wave, change, number)
      and number == before.changes_to(wave).size + 1
      and not before.are_results_due(line.now) {
    after.waves.has(wave)
      == (change is :restore
        and (before.waves.has(wave) or (after.horn is none and before.is_withdrawn(wave))))
  }
}

pub spec fn only_a_withdrawal_takes_a_wave_out(line: Line, before: Heat, after: Heat) -> Bool {
  every wave, _ in before.waves {
    after.waves.has(wave) or (line.request is :change_wave(named, :withdraw, _) and named == wave)
  }
}

pub spec fn the_horn_is_always_taken(line: Line, after: Heat) -> Bool {
  if line.request is :horn { after.horn is not none }
}

// The first horn sets the deadline, and no line moves it.
pub spec fn the_deadline_is_one_grace_period_away(
  line: Line,
  before: Heat,
  after: Heat,
  grace: Duration,
) -> Bool {
  (if line.request is :horn and before.horn is none { after.horn?.deadline == line.now + grace })
    and if before.allows_grace(grace) { after.allows_grace(grace) }
}

// ---- Scores and corrections ----

pub spec fn a_first_score_is_taken_until_the_deadline(
  line: Line,
  before: Heat,
  after: Heat,
) -> Bool {
  if line.request is :score(card, score) and before.awaits(card) {
    after.scores.get(card) == if is_past_deadline(after, line.now) { none } else { score }
  }
}

pub spec fn a_correction_is_taken_until_results_are_due(
  line: Line,
  before: Heat,
  after: Heat,
) -> Bool {
  if line.request is :correct(card, score, number)
      and number == before.corrections_of(card).size + 1
      and not before.are_results_due(line.now)
      and after.waves.has(card.wave)
      and after.scores.has(card) {
    after.standing_score(card) == score
  }
}

pub spec fn a_score_only_changes_by_a_line_for_its_card(
  line: Line,
  before: Heat,
  after: Heat,
) -> Bool {
  every card: Card {
    after.standing_score(card) == before.standing_score(card)
      or (line.request is :score(own, _) | :correct(own, _, _) and own == card)
      or (line.request is :score_next(award)
        and line.answer is :recorded_for(n)
        and award.card(n) == card)
  }
}

// ---- `next` ----

// That wave counts, and the judge hadn't scored it. So a `next` score is never held.
pub spec fn next_is_refused_or_names_its_wave(line: Line, before: Heat, after: Heat) -> Bool {
  if line.request is :score_next(award) {
    if line.answer is :recorded_for(number) {
      card = award.card(number)
      card.wave.surfer == award.surfer
        and card.wave.number == number
        and card.judge == award.judge
        and after.waves.has(card.wave)
        and not before.scores.has(card)
        and after.scores.get(card) == award.score
    } else {
      line.answer is :refused(_)
    }
  }
}

// Unless it may be a resend, it's taken until the deadline if any wave awaits it.
pub spec fn next_goes_to_the_lowest_wave_owed(line: Line, before: Heat, after: Heat) -> Bool {
  every number: WaveNumber {
    if line.request is :score_next(award)
        and before.awaits(award.card(number))
        and after.lineup.surfers.has(award.surfer)
        and not before.next_scores.has(award)
        and not (any other: WaveNumber { before.was_given(award.card(other), award.score) })
        and not is_past_deadline(after, line.now) {
      line.answer is :recorded_for(taken) and taken <= number
    }
  }
}

pub spec fn next_is_remembered_only_if_taken(line: Line, before: Heat, after: Heat) -> Bool {
  every award, _ in after.next_scores {
    before.next_scores.has(award)
      or (line.request == :score_next(award) and line.answer is :recorded_for(_))
  }
}

pub spec fn next_is_refused_when_resent(line: Line, before: Heat, after: Heat) -> Bool {
  if line.request is :score_next(award) and holds(before, line.request) {
    line.answer is :refused(:maybe_resent(number))
      and after.scores.get(award.card(number)) == award.score
  }
}

// It's told the wave that took those points by `next`, or else the lowest that got them.
pub spec fn next_is_refused_for_points_already_given(
  line: Line,
  before: Heat,
  after: Heat,
) -> Bool {
  every number: WaveNumber {
    if line.request is :score_next(award) and before.was_given(award.card(number), award.score) {
      line.answer is :refused(:maybe_resent(named))
        and if after.next_scores.get(award) is some(taken_by) {
          named == taken_by
        } else {
          after.was_given(award.card(named), award.score) and named <= number
        }
    }
  }
}

// So no other line, whether new, resent or once refused, can make a judge's points count twice.
pub spec fn points_reach_a_second_wave_only_by_number(
  line: Line,
  before: Heat,
  after: Heat,
) -> Bool {
  every award: Award {
    every first: WaveNumber {
      every second: WaveNumber {
        card = award.card(second)
        if before.was_given(award.card(first), award.score)
            and not before.was_given(card, award.score)
            and after.was_given(card, award.score) {
          line.request is :score(named, _) | :correct(named, _, _) and named == card
        }
      }
    }
  }
}
