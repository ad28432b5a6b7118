import ./samples { at, card, new_heat, wave }

test "a heat with no waves is complete, and everyone shares first place" {
  expect text(new_heat()) == """
    results complete
    place 1 kai 0.00
    place 1 lea 0.00
    place 1 mo 0.00
    end

    """
}

test "missing judges are named for the heat and for each wave" {
  var heat = new_heat()
  for each in [wave("kai", 1), wave("lea", 1), wave("kai", 2)] { _ = heat.begin_wave(each, at(0s)) }
  for judge in ["ann", "bo", "cy"] { _ = heat.add_score(card(judge, "kai", 1), 6, at(0s)) }
  _ = heat.add_score(card("ann", "lea", 1), 10, at(0s))
  _ = heat.add_score(card("ann", "kai", 2), 7, at(0s))
  _ = heat.add_score(card("cy", "kai", 2), 7.5, at(0s))
  expect text(heat) == """
    results missing bo cy
    place 1 kai 13.25 from 7.25 6.00
    place 2 lea 0.00
    place 2 mo 0.00
    wave kai 1 6.00
    wave lea 1 unscored missing bo cy
    wave kai 2 7.25 missing bo
    end

    """
}
