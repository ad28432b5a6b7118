// Values that several modules' tests share.
import codec
import ./heat { Card, Heat, Lineup, Wave, WaveNumber }

pub fn new_heat(judges: [Text] = ["ann", "bo", "cy"]) -> Heat {
  Heat.new(Lineup { surfers: Set.of<Text>(["kai", "lea", "mo"]), judges: Set.of(judges) })
}

// Returns the time this long after the start of the heat.
pub fn at(elapsed: Duration) -> Moment { Moment.epoch() + elapsed }

pub fn wave(surfer: Str, number: WaveNumber) -> Wave { Wave { surfer, number } }

pub fn card(judge: Str, surfer: Str, number: WaveNumber) -> Card {
  Card { wave: wave(surfer, number), judge }
}

// Earlier builds saved these, once ann had given kai's first wave 7. The second has a date offset.
const unchecked_heats: [Str] = [
  "841010b163f3dcbcfd6282766ba6c001436b61691e5ef2245a636406825a0b7e326143616e6e61436b6169"
    + "6282464f24be43616e6e82766ba6c001436b616919bc02e0",
  "851010b1633fa6f3dcbcfd6282766ba6c001436b61691e7b9b225a636406825a0b7e326143616e6e61436b6169"
    + "006282464f24be43616e6e82766ba6c001436b616919bc02e0",
]

pub fn unchecked_heat() -> List<u8> { codec.from_hex(each(unchecked_heats)) else panic("it's hex") }
