import ./samples { at, card, new_heat, wave }

test "each wave has its own turns, until it's fully scored" {
  var heat = new_heat(["ann", "bo"])
  expect next_time(heat, 10s, at(0s)) is none
  _ = heat.begin_wave(wave("kai", 1), at(1s))
  _ = heat.begin_wave(wave("lea", 1), at(5s))
  _ = heat.add_score(card("ann", "kai", 1), 5, at(5s))

  expect next_time(heat, 10s, at(5s)) == at(11s)
  expect due(heat, 10s, at(5s), at(11s - 1us)).is_empty()
  expect due(heat, 10s, at(5s), at(11s)) == [card("bo", "kai", 1)]
  expect next_time(heat, 10s, at(11s)) == at(15s)
  expect due(heat, 10s, at(11s), at(15s)) == [card("ann", "lea", 1), card("bo", "lea", 1)]

  _ = heat.add_score(card("bo", "kai", 1), 5, at(15s))
  expect next_time(heat, 10s, at(15s)) == at(25s)
}

test "several missed turns make one reminder" {
  var heat = new_heat(["ann"])
  _ = heat.begin_wave(wave("kai", 1), at(0s))
  expect due(heat, 10s, at(0s), at(1h)) == [card("ann", "kai", 1)]
}

test "waves that began together share their turns" {
  var heat = new_heat(["ann"])
  _ = heat.begin_wave(wave("kai", 1), at(1s))
  _ = heat.begin_wave(wave("lea", 1), at(1s))
  _ = heat.begin_wave(wave("mo", 1), at(2s))
  expect due(heat, 10s, at(2s), at(11s)) == [card("ann", "kai", 1), card("ann", "lea", 1)]
  expect due(heat, 10s, at(11s), at(12s)) == [card("ann", "mo", 1)]
}

test "the longest interval doesn't wrap around to a turn that's due" {
  var heat = new_heat(["ann"])
  _ = heat.begin_wave(wave("kai", 1), at(0s))
  longest = Duration.from_ms(Int.max_value())
  in_a_century = at(24h * 36_500)
  expect due(heat, longest, at(0s), in_a_century).is_empty()
  expect next_time(heat, longest, at(0s)) is some(next) and next > in_a_century
}
