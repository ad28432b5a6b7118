import ./samples { apply, at, card, new_heat, wave }

test "a heat with no waves is complete, and everyone shares first place" {
  expect text(new_heat()) == """
    results complete
    place 1 kai 0.00
    place 1 lea 0.00
    place 1 mo 0.00
    end

    """
}

test "missing judges are named for the heat and for each wave" {
  var heat = new_heat()
  for each in [wave("kai", 1), wave("lea", 1), wave("kai", 2)] { _ = heat.begin_wave(each, at(0s)) }
  for judge in ["ann", "bo", "cy"] { _ = heat.add_score(card(judge, "kai", 1), 6, at(0s)) }
  _ = heat.add_score(card("ann", "lea", 1), 10, at(0s))
  _ = heat.add_score(card("ann", "kai", 2), 7, at(0s))
  _ = heat.add_score(card("cy", "kai", 2), 7.5, at(0s))
  expect text(heat) == """
    results missing bo cy
    place 1 kai 13.25 from 7.25 6.00
    place 2 lea 0.00
    place 2 mo 0.00
    wave kai 1 6.00
    wave lea 1 unscored missing bo cy
    wave kai 2 7.25 missing bo
    end

    """
}

test "corrections are listed by surfer, wave, judge and number, whether or not they count" {
  var heat = new_heat(["cy", "ann"])
  _ = heat.begin_wave(wave("kai", 10), at(0s))
  cards = [
    card("ann", "lea", 1),
    card("ann", "kai", 10),
    card("cy", "kai", 10),
    card("cy", "kai", 2),
  ]
  for each in cards {
    _ = heat.add_score(each, 1, at(0s))
    _ = apply(edit heat, :correct(each, 9, 1), at(0s))
  }

  _ = apply(edit heat, :correct(card("cy", "kai", 10), 9, 2), at(0s))
  expect text(heat).lines()[4..].join("\n") == """
    wave kai 10 9.00
    uncounted kai 2 scored by cy
    uncounted lea 1 scored by ann
    corrected kai 2 by cy from 1.00 to 9.00
    corrected kai 10 by cy from 1.00 to 9.00
    corrected kai 10 by cy from 9.00 to 9.00
    corrected kai 10 by ann from 1.00 to 9.00
    corrected lea 1 by ann from 1.00 to 9.00
    end
    """
}
