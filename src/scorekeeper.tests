import ./heat { Points }
import ./samples { at, card, new_heat, wave }

type Number = Int where 1 <= it <= 3
type Judge = ann | bo

type Event =
  | wave(Number)
  | withdraw(Number)
  | restore(Number)
  | score(Judge, Number, hundredths: Number)
  | score_next(Judge, hundredths: Number)
  | correct(Judge, Number, hundredths: Number)
  | horn

fn award(judge: Judge, hundredths: Number) -> Award {
  Award { surfer: "kai", judge: judge.name, score: Points.units(hundredths) }
}

fn Event.request(self) -> Request {
  match self {
    :wave(number) => :wave(wave("kai", number))
    :withdraw(number) => :change_wave(wave("kai", number), :withdraw, 1)
    :restore(number) => :change_wave(wave("kai", number), :restore, 2)
    :score(judge, number, hundredths) =>
      :score(card(judge.name, "kai", number), Points.units(hundredths))
    :score_next(judge, hundredths) => :score_next(award(judge, hundredths))
    :correct(judge, number, hundredths) =>
      :correct(card(judge.name, "kai", number), Points.units(hundredths), 1)
    :horn => :horn
  }
}

test "each cache gives the heat's own answer after every line" (events: List<Event>) {
  var keeper = Scorekeeper.new(new_heat(["ann", "bo"]))
  for event in events {
    _ = keeper.apply(event.request(), at(0s), 1m)
    heat = copy keeper.heat

    for now in [at(0s), at(1m)] {
      expect keeper.unfinished.are_results_due(heat, now) == heat.are_results_due(now)
    }

    for judge in Judge.all {
      owed = heat.waves.keys().filter(each => heat.missing_judges(each).has(judge.name))
      expect keeper.owed.lowest(heat, award(judge, 1)) == owed.map(each => each.number).min()

      for hundredths in 1..=3 {
        points = award(judge, hundredths)
        given = heat.scores.filter_map((each, first) => {
          has_points = first == points.score or heat.corrections_of(each).has(points.score)
          if each.judge == judge.name and has_points { each.wave.number } else { none }
        })

        expect keeper.given.lowest_wave(points) == given.min()
      }
    }
  }
}
