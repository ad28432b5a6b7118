// Values and helpers that several modules' tests share.
import codec
import ./heat { Answer, Card, Heat, Lineup, Wave, WaveNumber }
import ./protocol { Request }
import ./scorekeeper { Scorekeeper }

pub fn new_heat(judges: [Text] = ["ann", "bo", "cy"]) -> Heat {
  Heat.new(Lineup { surfers: Set.of<Text>(["kai", "lea", "mo"]), judges: Set.of(judges) })
}

// Returns the time this long after the start of the heat.
pub fn at(elapsed: Duration) -> Moment { Moment.epoch() + elapsed }

pub fn wave(surfer: Str, number: WaveNumber) -> Wave { Wave { surfer, number } }

pub fn card(judge: Str, surfer: Str, number: WaveNumber) -> Card {
  Card { wave: wave(surfer, number), judge }
}

// Answers one line, as a run that has just loaded this heat would.
pub fn apply(edit heat: Heat, request: Request, now: Moment) -> Answer {
  var keeper = Scorekeeper.new(heat)
  answer = keeper.apply(request, now, grace: 1m)
  heat = keeper.into_heat()
  answer
}

// Earlier builds saved these, once ann had given kai's first wave 7. The second has a date offset.
const unchecked_heats: [Str] = [
  "841010b163f3dcbcfd6282766ba6c001436b61691e5ef2245a636406825a0b7e326143616e6e61436b6169"
    + "6282464f24be43616e6e82766ba6c001436b616919bc02e0",
  "851010b1633fa6f3dcbcfd6282766ba6c001436b61691e7b9b225a636406825a0b7e326143616e6e61436b6169"
    + "006282464f24be43616e6e82766ba6c001436b616919bc02e0",
]

pub fn unchecked_heat() -> List<u8> { codec.from_hex(each(unchecked_heats)) else panic("it's hex") }

// The same heat with four judges, as the first build with a checksum saved it.
pub fn heat_before_corrections() -> List<u8> {
  hex = "68656174000000000000005210e3f94d851010b1633fa6f3dcbcfd6282766ba6c001436b61691e440305ba"
    + "636406835a0b7e328ed66443616e6e42626f42637942646961436b6169e0006282464f24be43616e6e8276"
    + "6ba6c001436b616919bc02e0"
  codec.from_hex(hex) else panic("it's hex")
}

// As the last build without `next` saved it: kai has three waves, of which the second is withdrawn,
// and ann has given the first 7 and corrected that to 8.
pub fn heat_before_next() -> List<u8> {
  hex = "686561740000000000000089b9a9853b8710108b43b1633fa6f3dc2addbcfd6482766ba6c001436b61691e"
    + "7634e83264640682766ba6c003436b61691e7634e8326464066282766ba6c002436b616961c0399c845a005a"
    + "0b7e328ed6006143616e6e61436b6169e0006282464f24be43616e6e82766ba6c001436b616919bc02628246"
    + "4f24be43616e6e82766ba6c001436b6169e9012003e0"
  codec.from_hex(hex) else panic("it's hex")
}

// As the last build that didn't keep the horn's date saved it: kai has one wave, which ann hasn't
// scored, and the horn has sounded, with a grace period of two minutes.
pub fn heat_before_horn_dates() -> List<u8> {
  hex = "686561740000000000000053cb6e64328810108b43b1637e873fa6f3dc2addbcfd6282766ba6c001436b61"
    + "691eb90d1e9168640660845a005a0b7e328ed6006143616e6e61436b6169e06000606082ed1b894b1eb90d"
    + "1e916864061eb91b4598686406"
  codec.from_hex(hex) else panic("it's hex")
}
