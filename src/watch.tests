import ./samples { at, card, new_heat, wave }

type Number = Int where 1 <= it <= 3
type Event = wave(Number) | withdraw(Number) | restore(Number) | score(Number, is_ann: Bool) | horn

test "a watch gives the heat's own answer after every line" (events: List<Event>) {
  var heat = new_heat(["ann", "bo"])
  var watch = Watch.new(heat)
  for event in events {
    if event is :wave(_) | :restore(_) { watch.forget_searches() }
    is_due = heat.are_results_due(at(0s))
    _ = match event {
      :wave(number) => heat.begin_wave(wave("kai", number), at(0s))
      :withdraw(number) => heat.change_wave(wave("kai", number), :withdraw, 1, at(0s), is_due)
      :restore(number) => heat.change_wave(wave("kai", number), :restore, 2, at(0s), is_due)
      :score(number, is_ann) =>
        heat.add_score(card(if is_ann { "ann" } else { "bo" }, "kai", number), 5, at(0s))
      :horn => heat.sound_horn(at(0s), 1m)
    }

    for now in [at(0s), at(1m)] {
      expect watch.are_results_due(heat, now) == heat.are_results_due(now)
    }

    for judge in ["ann", "bo"] {
      owed = heat.waves.keys().filter(each => heat.missing_judges(each).has(judge))
      expect watch.next_wave(heat, Award { surfer: "kai", judge, score: 5 })
        == owed.map(each => each.number).min()
    }
  }
}
