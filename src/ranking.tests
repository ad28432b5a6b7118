import ./heat { Lineup, WaveNumber }
import ./samples { at, card, new_heat, wave }

test mean {
  [7.5]        => 7.5
  [7, 8, 8]    => 7.67
  [7, 7, 8]    => 7.33
  [0, 0.01]    => 0.01
  [10, 10, 10] => 10
}

test "a wave needs scores from at least half of the judges" {
  (panel_size, needed) = each((1, 1), (2, 1), (3, 2), (4, 2), (5, 3))
  judges = List.filled_by(panel_size, index => "judge{index}")
  var heat = new_heat(judges)
  _ = heat.begin_wave(wave("kai", 1), at(0s))
  for judge in judges[..needed] {
    expect average(heat, wave("kai", 1)) is none
    _ = heat.add_score(card(judge, "kai", 1), 6, at(0s))
  }

  expect average(heat, wave("kai", 1)) == 6
}

// Returns a wave's average under --drop-high-low, once the panel's first judges have scored it.
fn average_with_drops(panel_size: Int, scores: [Score]) -> Score? {
  judges = List.filled_by(panel_size, index => "judge{index}")
  var heat = Heat.new(Lineup { ..new_heat(judges).lineup, drop_high_low: true })
  for index, score in scores {
    _ = heat.add_score(card(judges[index], "kai", 1), score, at(0s))
  }

  average(heat, wave("kai", 1))
}

test average_with_drops {
  4, [4, 5, 9]          => 6
  4, [9, 6, 5, 6.25]    => 6.13
  4, [7, 7, 7, 7]       => 7
  6, [0, 10, 0, 10, 10] => 6.67
  8, [1, 2, 3, 10]      => 2.5
  9, [1, 2, 3, 10]      => none
}

// Ranks a heat that has one judge, and returns each surfer's place and total.
fn places(kai: [Score], lea: [Score], mo: [Score]) -> Text {
  var heat = new_heat(["ann"])
  for (surfer, scores) in [("kai", kai), ("lea", lea), ("mo", mo)] {
    for index, score in scores {
      number = WaveNumber(index + 1)
      _ = heat.begin_wave(wave(surfer, number), at(0s))
      _ = heat.add_score(card("ann", surfer, number), score, at(0s))
    }
  }

  rank(heat).map(each => "{each.place} {each.tally.surfer} {each.tally.total}").join(", ")
}

test places {
  [5, 5, 5, 5], [2, 9, 1, 4], [10]         => "1 lea 13.00, 2 mo 10.00, 3 kai 10.00"
  [6, 6], [6, 1, 6], [6, 6, 2]             => "1 mo 12.00, 2 lea 12.00, 3 kai 12.00"
  [6, 6], [7, 5], [8, 4]                   => "1 mo 12.00, 2 lea 12.00, 3 kai 12.00"
  [5, 5, 5], [5, 5, 5, 0], [5, 5, 5, 0.01] => "1 mo 10.00, 2 lea 10.00, 3 kai 10.00"
  [7, 2], [2, 7], [7, 2]                   => "1 kai 9.00, 1 lea 9.00, 1 mo 9.00"
  [], [0], []                              => "1 lea 0.00, 2 kai 0.00, 2 mo 0.00"
  [], [4, 3], [3, 4]                       => "1 lea 7.00, 1 mo 7.00, 3 kai 0.00"
  [], [], []                               => "1 kai 0.00, 1 lea 0.00, 1 mo 0.00"
}

test "scores for a wave that never began earn nothing" {
  var heat = new_heat(["ann"])
  expect heat.add_score(card("ann", "lea", 1), 10, at(0s)) == :held
  expect rank(heat).all(each => each.tally.total == 0)
}
