// Applies each line to the heat.
import ./heat { Answer, Heat }
import ./protocol { Request }
import ./rules
import ./watch { Watch }

pub fn apply(
  edit heat: Heat,
  edit watch: Watch,
  request: Request,
  now: Moment,
  grace: Duration,
) -> Answer {
  // `collect` proves that its watch is always sound.
  proved require watch.covers(heat)
  claim watch.covers(heat)

  spec line = rules.Line { request, now, answer: result }
  claim rules.an_accepted_line_is_in_the_heat(line, heat)
  claim rules.a_line_that_is_not_taken_changes_nothing(line, old heat, heat)
  claim rules.nothing_changes_once_results_are_due(line, old heat, heat)
  claim rules.nothing_accepted_is_lost(old heat, heat)
  claim rules.any_resend_but_next_is_a_repeat(line, old heat)

  claim rules.a_wave_is_taken_until_the_horn(line, old heat, heat)
  claim rules.a_wave_can_change_until_results_are_due(line, old heat, heat)
  claim rules.only_a_withdrawal_takes_a_wave_out(line, old heat, heat)
  claim rules.the_horn_is_always_taken(line, heat)
  claim rules.the_deadline_is_one_grace_period_away(line, old heat, heat, grace)

  claim rules.a_first_score_is_taken_until_the_deadline(line, old heat, heat)
  claim rules.a_correction_is_taken_until_results_are_due(line, old heat, heat)
  claim rules.a_score_only_changes_by_a_line_for_its_card(line, old heat, heat)

  claim rules.next_is_refused_or_names_its_wave(line, old heat, heat)
  claim rules.next_goes_to_the_lowest_wave_owed(line, old heat, heat)
  claim rules.next_is_remembered_only_if_taken(line, old heat, heat)
  claim rules.next_is_refused_when_resent(line, old heat, heat)
  claim rules.next_is_refused_for_points_already_given(line, old heat, heat)
  claim rules.points_reach_a_second_wave_only_by_number(line, old heat, heat)

  if request is :wave(_) | :change_wave(_, :restore, _) { watch.forget_searches() }
  answer = match request {
    :wave(wave) => heat.begin_wave(wave, now)
    :change_wave(wave, change, number) =>
      heat.change_wave(wave, change, number, now, watch.are_results_due(heat, now))
    :horn => heat.sound_horn(now, grace)
    :score(card, score) => heat.add_score(card, score, now)
    :score_next(award) =>
      heat.add_next_score(award, watch.next_wave(heat, award), watch.wave_given(award), now)
    :correct(card, score, number) =>
      heat.correct_score(card, score, number, now, watch.are_results_due(heat, now))
  }

  if request is :score(card, score) | :correct(card, score, _) and answer is :recorded | :held {
    watch.note_score(card, score)
  } else if request is :score_next(award) and answer is :recorded_for(number) {
    watch.note_score(award.card(number), award.score)
  }

  answer
}
