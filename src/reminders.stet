// When to remind a judge. A wave's reminders come at whole intervals after it began, for as long
// as a score is missing.
import ./heat { Card, Heat, Wave }

pub type Interval = Duration where it > 0s, "has to be more than 0s"

// How many whole intervals have passed since a wave began. Each of them ends in a turn.
pub spec fn turns_by(began: Moment, interval: Interval, time: Moment) -> Int {
  opaque
  max(time.micros() - began.micros(), 0) / interval.micros()
}

// Whether a score is missing, and its wave has had a turn after `checked` and no later than `now`.
pub spec fn is_owed(
  heat: Heat,
  card: Card,
  interval: Interval,
  checked: Moment,
  now: Moment,
) -> Bool {
  heat.waves.get(card.wave) is some(began)
    and heat.lineup.judges.has(card.judge)
    and not heat.scores.has(card)
    and turns_by(began, interval, now) > turns_by(began, interval, checked)
}

// Time stops at the last Moment, some 18,000 years from now.
pub spec fn is_before_the_end(time: Moment) -> Bool { time.micros() < 1 << 59 }

// Returns the first time after `checked` at which a wave's reminders go out.
fn next_turn(began: Moment, interval: Interval, checked: Moment) -> Moment {
  claim every time: Moment {
    if is_before_the_end(time) {
      (result <= time) == (turns_by(began, interval, time) > turns_by(began, interval, checked))
    }
  }

  began + max(checked - began, 0s).round_down(interval) + interval
}

// Returns the scores to ask for, when reminders were last `checked` at that time. Several missed
// turns make one reminder.
pub fn due(heat: Heat, interval: Interval, checked: Moment, now: Moment) -> List<Card> {
  // Nobody is asked for a score that they've sent, or for a wave that doesn't count.
  claim every card in result { heat.waves.has(card.wave) and not heat.scores.has(card) }

  // A judge is asked for a missing score exactly when its wave has had a turn, and only once.
  claim every card: Card {
    if is_before_the_end(now) {
      result.has(card) == is_owed(heat, card, interval, checked, now)
    }
  }

  claim every card in result { result.count_of(card) == 1 }

  // No slow judge goes unreminded for a whole interval.
  claim every wave, began in heat.waves {
    every judge in heat.lineup.judges {
      if is_before_the_end(now)
          and max(began, checked).micros() + interval.micros() <= now.micros() {
        heat.scores.has(Card { wave, judge }) or result.has(Card { wave, judge })
      }
    }
  }

  var cards = List<Card>()
  for wave, began in heat.waves {
    invariant every card: Card { cards.count_of(card) <= Int(not _rest.has(card.wave)) }
    invariant every card: Card {
      if is_before_the_end(now) {
        cards.has(card)
          == (not _rest.has(card.wave) and is_owed(heat, card, interval, checked, now))
      }
    }

    if next_turn(began, interval, checked) > now { continue }
    spec earlier = cards
    missing = heat.missing_judges(wave)
    for index, judge in missing {
      invariant every card: Card {
        cards.count_of(card)
          == earlier.count_of(card)
            + if card.wave == wave { missing[..index].count_of(card.judge) } else { 0 }
      }

      cards.push(Card { wave, judge })
    }
  }

  cards
}

// Returns when the next reminder is due, or none if no score is missing.
pub fn next_time(heat: Heat, interval: Interval, checked: Moment) -> Moment? {
  // Sleeping until then misses no reminder, and there's one to send on waking.
  claim every card: Card {
    every time: Moment {
      if is_before_the_end(time) and is_owed(heat, card, interval, checked, time) {
        result is some(next) and next <= time
      }
    }
  }

  claim if result is some(next) and is_before_the_end(next) {
    any card: Card { is_owed(heat, card, interval, checked, next) }
  }

  turns = heat.waves.filter_map((wave, began) => {
    if heat.missing_judges(wave).is_empty() { none } else { next_turn(began, interval, checked) }
  })

  // The earliest turn is some wave's, and that wave's first missing judge is owed a reminder then.
  prove every wave, began in heat.waves {
    spec turn = next_turn(began, interval, checked)
    if is_before_the_end(turn) and heat.missing_judges(wave).first() is some(judge) {
      is_owed(heat, Card { wave, judge }, interval, checked, turn)
    }
  }

  turns.min()
}
