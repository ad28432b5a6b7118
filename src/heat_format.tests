import ./samples { card, unchecked_heat, wave }

test "a heat that an earlier build saved still opens, unless it's cut short" {
  saved = unchecked_heat()
  heat = decode(saved) else panic("it didn't open")
  expect heat.lineup.heat_name is none and heat.waves.keys() == [wave("kai", 1)]
  expect heat.scores.get(card("ann", "kai", 1)) == 7
  for size in 0..saved.size { expect decode(saved[..size]) is none }
}

test "no value of any one byte gets a damaged heat past its check" {
  saved = encode(decode(unchecked_heat()) else panic("it didn't open"))
  for at in 0..saved.size {
    var altered = copy saved
    for value in 0..256 {
      altered[at] = u8(value)
      expect (decode(altered) is none) == (value != saved[at])
    }
  }
}
