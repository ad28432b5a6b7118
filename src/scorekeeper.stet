// Applies each line to the heat, and keeps up the caches that make that cheap. Going through all of
// the waves for every line would let a flood of lines hold up the other feeds.
import ./caches/given_awards { GivenAwards }
import ./caches/owed_waves { OwedWaves }
import ./caches/unfinished_waves { UnfinishedWaves }
import ./heat { Answer, Award, Card, ChangeNumber, Heat, Score, Wave, WaveChange }
import ./protocol { Request }
import ./rules

// Only the heat is saved. Each run makes its caches afresh.
pub type Scorekeeper {
  pub readonly heat: Heat,
  unfinished: UnfinishedWaves,
  owed: OwedWaves,
  given: GivenAwards,
}
  // No cache is ever out of date.
  claim @unfinished.agrees_with(@heat)
  claim @owed.agrees_with(@heat)
  claim @given.agrees_with(@heat)

pub fn Scorekeeper.new(take heat: Heat) -> Scorekeeper {
  given = GivenAwards.new(heat)
  Scorekeeper { heat, unfinished: UnfinishedWaves.new(), owed: OwedWaves.new(), given }
}

pub fn Scorekeeper.into_heat(take self) -> Heat { @heat }

pub fn Scorekeeper.apply(edit self, request: Request, now: Moment, grace: Duration) -> Answer {
  spec line = rules.Line { request, now, answer: result }
  claim rules.an_accepted_line_is_in_the_heat(line, @heat)
  claim rules.a_line_that_is_not_taken_changes_nothing(line, old @heat, @heat)
  claim rules.nothing_changes_once_results_are_due(line, old @heat, @heat)
  claim rules.nothing_accepted_is_lost(old @heat, @heat)
  claim rules.any_resend_but_next_is_a_repeat(line, old @heat)

  claim rules.a_wave_is_taken_until_the_horn(line, old @heat, @heat)
  claim rules.a_wave_can_change_until_results_are_due(line, old @heat, @heat)
  claim rules.only_a_withdrawal_takes_a_wave_out(line, old @heat, @heat)
  claim rules.the_horn_is_always_taken(line, @heat)
  claim rules.the_deadline_is_one_grace_period_away(line, old @heat, @heat, grace)

  claim rules.a_first_score_is_taken_until_the_deadline(line, old @heat, @heat)
  claim rules.a_correction_is_taken_until_results_are_due(line, old @heat, @heat)
  claim rules.a_score_only_changes_by_a_line_for_its_card(line, old @heat, @heat)

  claim rules.next_is_refused_or_names_its_wave(line, old @heat, @heat)
  claim rules.next_goes_to_the_lowest_wave_owed(line, old @heat, @heat)
  claim rules.next_is_remembered_only_if_taken(line, old @heat, @heat)
  claim rules.next_is_refused_when_resent(line, old @heat, @heat)
  claim rules.next_is_refused_for_points_already_given(line, old @heat, @heat)
  claim rules.points_reach_a_second_wave_only_by_number(line, old @heat, @heat)

  match request {
    :wave(wave) => @begin_wave(wave, now)
    :change_wave(wave, change, number) => @change_wave(wave, change, number, now)
    :horn => @heat.sound_horn(now, grace)
    :score(card, score) => @add_score(card, score, now)
    :score_next(award) => @add_next_score(award, now)
    :correct(card, score, number) => @correct_score(card, score, number, now)
  }
}

fn Scorekeeper.begin_wave(edit self, wave: Wave, now: Moment) -> Answer {
  @owed.forget_searches()
  @heat.begin_wave(wave, now)
}

fn Scorekeeper.change_wave(
  edit self,
  wave: Wave,
  change: WaveChange,
  number: ChangeNumber,
  now: Moment,
) -> Answer {
  if change is :restore { @owed.forget_searches() }
  @heat.change_wave(wave, change, number, now, edit @unfinished)
}

fn Scorekeeper.add_score(edit self, card: Card, score: Score, now: Moment) -> Answer {
  answer = @heat.add_score(card, score, now)
  if answer is :recorded | :held { @given.note(card, score) }
  answer
}

fn Scorekeeper.add_next_score(edit self, award: Award, now: Moment) -> Answer {
  answer = @heat.add_next_score(award, now, edit @owed, @given)
  if answer is :recorded_for(number) { @given.note(award.card(number), award.score) }
  answer
}

fn Scorekeeper.correct_score(
  edit self,
  card: Card,
  score: Score,
  number: ChangeNumber,
  now: Moment,
) -> Answer {
  answer = @heat.correct_score(card, score, number, now, edit @unfinished)
  if answer is :recorded | :held { @given.note(card, score) }
  answer
}

// Returns whether the machine's date has been set since the last note.
pub fn Scorekeeper.note_date(edit self, now: Moment, date: Moment) -> Bool {
  @heat.note_date(now, date)
}
