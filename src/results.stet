// The text of the results, which is the same wherever they go.
import ./heat { Card, Heat, Wave }
import ./ranking { Standing }

// Returns the judges who haven't scored some wave that counts, in the lineup's order.
fn late_judges(heat: Heat) -> List<Text> {
  claim every judge: Text {
    result.has(judge)
      == (heat.lineup.judges.has(judge)
        and any wave, _ in heat.waves { not heat.scores.has(Card { wave, judge }) })
  }

  heat.lineup.judges.keys()
    .filter(judge => heat.waves.any((wave, _) => not heat.scores.has(Card { wave, judge })))
}

fn first_line(heat: Heat) -> Text {
  // The results are called complete if, and only if, no score is missing.
  claim (result == "results complete\n") == heat.is_fully_scored()
  claim heat.is_fully_scored() or result == "results missing {late_judges(heat).join(" ")}\n"

  late = late_judges(heat)
  prove late.is_empty() or late.has(late[0])  // The first late judge shows that a score is missing.
  if late.is_empty() { "results complete\n" } else { "results missing {late.join(" ")}\n" }
}

fn standing_line(standing: Standing) -> Text {
  tally = standing.tally
  best = tally.averages.first_items(2).map(average => average.text())
  line = "place {standing.place} {tally.surfer} {tally.total}"
  if best.is_empty() { line } else { "{line} from {best.join(" ")}" }
}

fn wave_line(heat: Heat, wave: Wave) -> Text {
  average = ranking.average(heat, wave)?.text() else "unscored"
  missing = heat.missing_judges(wave)
  line = "wave {wave.surfer} {wave.number} {average}"
  if missing.is_empty() { line } else { "{line} missing {missing.join(" ")}" }
}

// The last line lets a reader of a feed tell that it has all of the results.
pub fn text(heat: Heat) -> Text {
  claim result.starts_with(first_line(heat))

  var lines = List<Text>()
  for standing in ranking.rank(heat) { lines.push(standing_line(standing)) }
  for wave, _ in heat.waves { lines.push(wave_line(heat, wave)) }
  lines.push("end\n")
  first_line(heat) + lines.join("\n")
}
