// Values that several modules' tests share.
import ./heat { Card, Heat, Lineup, Wave, WaveNumber }

pub fn new_heat(judges: [Text] = ["ann", "bo", "cy"]) -> Heat {
  Heat.new(Lineup { surfers: Set.of<Text>(["kai", "lea", "mo"]), judges: Set.of(judges) })
}

// Returns the time this long after the start of the heat.
pub fn at(elapsed: Duration) -> Moment { Moment.epoch() + elapsed }

pub fn wave(surfer: Str, number: WaveNumber) -> Wave { Wave { surfer, number } }

pub fn card(judge: Str, surfer: Str, number: WaveNumber) -> Card {
  Card { wave: wave(surfer, number), judge }
}
