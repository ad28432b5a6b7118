import ./samples { card, heat_before_horn_dates, unchecked_heat, wave }

test "a heat that an earlier build saved still opens, unless it's cut short" {
  saved = unchecked_heat()
  heat = decode(saved) else panic("it didn't open")
  expect heat.lineup.heat_name is none and heat.waves.keys() == [wave("kai", 1)]
  expect heat.scores.get(card("ann", "kai", 1)) == 7
  for size in 0..saved.size { expect decode(saved[..size]) is none }
}

test "a horn that an earlier build saved keeps its deadline through a mended date" {
  var heat = decode(heat_before_horn_dates()) else panic("it didn't open")
  horn = heat.horn else panic("the horn has sounded")
  expect horn.deadline == horn.sounded + 2m
  expect heat.note_date(horn.sounded, horn.sounded - 1h)
  expect heat.resume_time(horn.sounded + 30s) == horn.sounded + 30s
}

test "no value of any one byte gets a damaged heat past its check" {
  saved = encode(decode(unchecked_heat()) else panic("it didn't open"))
  for at in 0..saved.size {
    var altered = copy saved
    for value in 0..256 {
      altered[at] = u8(value)
      expect (decode(altered) is none) == (value != saved[at])
    }
  }
}
