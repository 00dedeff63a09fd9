import ./closure { plan_of, terms_of }

test "a camp's last rested night is before today, and may be one that's kept" {
  closures = [plan_of("1", "a", 10, 12), plan_of("2", "b", 1, 30), plan_of("3", "a", 20, 25)]
  expect last_rested(closures, "a", 10) is none and last_rested(closures, "c", 40) is none
  expect last_rested(closures, "a", 11) == 10 and last_rested(closures, "a", 20) == 12
  expect last_rested(closures, "a", 40) == 25

  republished = Closure { ..plan_of("1", "a", 30, 35), kept: [terms_of(8, 9), terms_of(1, 2)] }
  expect last_rested([republished], "a", 20) == 9
}

test "a camp's planned nights are those of its plans that fall in the season" {
  moved = Closure { ..plan_of("1", "a", 40, 45), published: terms_of(14, 16) }
  canceled = Closure { ..moved, id: "2", planned: none }
  plans = [plan_of("3", "a", 5, 11), plan_of("4", "a", 18, 30), plan_of("5", "b", 10, 20)]
  expect planned_nights(plans + [moved, canceled], "a", Span { first: 10, last: 20 }) == 5
}
