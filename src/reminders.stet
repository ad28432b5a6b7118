// When to remind a judge. A wave's reminders come at whole intervals after it began, for as long
// as a score is missing.
import ./heat { Card, Heat, Wave }

pub type Interval = Duration where it > 0s, "has to be more than 0s"

// Returns the first time after `checked` at which a wave's reminders go out.
fn next_turn(began: Moment, interval: Interval, checked: Moment) -> Moment {
  began + max(checked - began, 0s).round_down(interval) + interval
}

// Returns the scores to ask for, when reminders were last `checked` at that time. Several missed
// turns make one reminder.
pub fn due(heat: Heat, interval: Interval, checked: Moment, now: Moment) -> List<Card> {
  // Nobody is asked for a score that they've sent, or for a wave that doesn't count.
  claim every card in result { heat.waves.has(card.wave) and not heat.scores.has(card) }

  var cards = List<Card>()
  for wave, began in heat.waves {
    if next_turn(began, interval, checked) > now { continue }
    for judge in heat.missing_judges(wave) { cards.push(Card { wave, judge }) }
  }

  cards
}

// Returns when the next reminder is due, or none if no score is missing.
pub fn next_time(heat: Heat, interval: Interval, checked: Moment) -> Moment? {
  turns = heat.waves.filter_map((wave, began) => {
    if heat.missing_judges(wave).is_empty() { none } else { next_turn(began, interval, checked) }
  })

  turns.min()
}
