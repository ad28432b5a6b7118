// The text of the results, which is the same wherever they go.
import ./heat { Card, Heat, Score, Wave }
import ./ranking { Standing }

// Returns the judges who haven't scored some wave that counts, in the lineup's order.
fn late_judges(heat: Heat) -> List<Text> {
  claim every judge: Text {
    result.has(judge)
      == (heat.lineup.judges.has(judge)
        and any wave, _ in heat.waves { not heat.scores.has(Card { wave, judge }) })
  }

  heat.lineup.judges.keys()
    .filter(judge => heat.waves.any((wave, _) => not heat.scores.has(Card { wave, judge })))
}

fn first_line(heat: Heat) -> Text {
  // The results are called complete if, and only if, no score is missing.
  claim (result == "results complete\n") == heat.is_fully_scored()
  claim heat.is_fully_scored() or result == "results missing {late_judges(heat).join(" ")}\n"

  late = late_judges(heat)
  prove late.is_empty() or late.has(late[0])  // The first late judge shows that a score is missing.
  if late.is_empty() { "results complete\n" } else { "results missing {late.join(" ")}\n" }
}

fn standing_line(standing: Standing) -> Text {
  tally = standing.tally
  best = tally.averages.first_items(2).map(average => average.text())
  line = "place {standing.place} {tally.surfer} {tally.total}"
  if best.is_empty() { line } else { "{line} from {best.join(" ")}" }
}

fn wave_line(heat: Heat, wave: Wave) -> Text {
  average = ranking.average(heat, wave)?.text() else "unscored"
  missing = heat.missing_judges(wave)
  line = "wave {wave.surfer} {wave.number} {average}"
  if missing.is_empty() { line } else { "{line} missing {missing.join(" ")}" }
}

// Only an unchecked saved heat can hold a name that isn't in the lineup. It goes last.
fn name_order(names: Set<Text>, name: Str) -> Int { names.position(name) else names.size }

fn wave_order(heat: Heat, wave: Wave) -> (Int, Int) {
  (name_order(heat.lineup.surfers, wave.surfer), wave.number)
}

// Returns the waves that have a score and don't count, by surfer and then by number.
fn uncounted_waves(heat: Heat) -> List<Wave> {
  claim every card, _ in heat.scores { heat.waves.has(card.wave) or result.has(card.wave) }
  claim every wave in result {
    not heat.waves.has(wave) and any card, _ in heat.scores { card.wave == wave }
  }

  held =
    heat.scores.filter_map((card, _) => if heat.waves.has(card.wave) { none } else { card.wave })

  Set.of(held).keys().sorted_by(wave => wave_order(heat, wave))
}

// Returns the judges who have scored this wave, in the lineup's order.
fn scorers(heat: Heat, wave: Wave) -> List<Text> {
  claim every judge: Text {
    result.has(judge) == (heat.lineup.judges.has(judge) and heat.scores.has(Card { wave, judge }))
  }

  heat.lineup.judges.keys().filter(judge => heat.scores.has(Card { wave, judge }))
}

fn uncounted_line(heat: Heat, wave: Wave) -> Text {
  "uncounted {wave.surfer} {wave.number} scored by {scorers(heat, wave).join(" ")}"
}

// Returns the waves that are still withdrawn, by surfer and then by number.
fn withdrawn_waves(heat: Heat) -> List<Wave> {
  claim every wave: Wave { result.has(wave) == heat.is_withdrawn(wave) }

  waves = heat.wave_changes.keys().filter(wave => heat.is_withdrawn(wave))
  waves.sorted_by(wave => wave_order(heat, wave))
}

fn withdrawn_line(wave: Wave) -> Text { "withdrawn {wave.surfer} {wave.number}" }

fn corrected_line(card: Card, from: Score, to: Score) -> Text {
  "corrected {card.wave.surfer} {card.wave.number} by {card.judge} from {from} to {to}"
}

// The score that stood when this many of a card's corrections had been made.
spec fn replaced_score(heat: Heat, card: Card, count: Int) -> Score? {
  if count == 0 or not heat.scores.has(card) {
    heat.scores.get(card)
  } else {
    heat.corrections_of(card).get(count - 1)
  }
}

// Returns a line for each correction of this card, in order.
fn corrected_lines(heat: Heat, card: Card) -> List<Text> {
  claim every at in 0..heat.corrections_of(card).size {
    if replaced_score(heat, card, at) is some(from) {
      result.get(at) == corrected_line(card, from, heat.corrections_of(card)[at])
    }
  }

  first = heat.scores.get(card) else return []
  scores = [first] + heat.corrections_of(card)
  List.filled_by(scores.size - 1, at => corrected_line(card, scores[at], scores[at + 1]))
}

// Returns a line for every correction, by wave and then by judge.
fn all_corrected_lines(heat: Heat) -> List<Text> {
  claim every card, _ in heat.corrections {
    every line in corrected_lines(heat, card) { result.has(line) }
  }

  heat.corrections.keys()
    .sorted_by(card => (wave_order(heat, card.wave), name_order(heat.lineup.judges, card.judge)))
    .flat_map(card => corrected_lines(heat, card))
}

// Returns the lines after the first. The last lets a reader of a feed tell that it has them all.
fn later_lines(heat: Heat) -> List<Text> {
  claim every wave in uncounted_waves(heat) { result.has(uncounted_line(heat, wave)) }
  claim every wave in withdrawn_waves(heat) { result.has(withdrawn_line(wave)) }
  claim every line in all_corrected_lines(heat) { result.has(line) }

  ranking.rank(heat).map(standing_line)
    + heat.waves.map((wave, _) => wave_line(heat, wave))
    + uncounted_waves(heat).map(wave => uncounted_line(heat, wave))
    + withdrawn_waves(heat).map(withdrawn_line)
    + all_corrected_lines(heat)
    + ["end\n"]
}

proof fn joining_keeps_a_line(first: [u8], lines: [[u8]], line: [u8]) {
  require lines.has(line)
  claim (first + lines.join("\n")).contains(line)

  // The line is either at the very end, or among the earlier ones.
  spec whole = first + lines.join("\n")
  if lines[lines.size - 1] == line {
    prove appears_at(whole, line, whole.size - line.size)
  } else {
    joining_keeps_a_line(first, lines[..lines.size - 1], line)
  }
}

pub fn text(heat: Heat) -> Text {
  claim result.starts_with(first_line(heat))

  // No score vanishes without a word.
  claim every card, _ in heat.scores {
    heat.waves.has(card.wave) or result.contains(uncounted_line(heat, card.wave))
  }

  // Nor does a withdrawn wave, or a score that was replaced.
  claim every wave: Wave {
    not heat.is_withdrawn(wave) or result.contains(withdrawn_line(wave))
  }

  claim every card, scores in heat.corrections {
    every at in 0..scores.size {
      if replaced_score(heat, card, at) is some(from) {
        result.contains(corrected_line(card, from, scores[at]))
      }
    }
  }

  first = first_line(heat)
  lines = later_lines(heat)
  text = first + lines.join("\n")
  prove every line in lines { text.contains(line) } by { joining_keeps_a_line(first, lines, line) }
  text
}
