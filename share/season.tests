import ./closure { plan_of, terms_of }

test "a camp's last rested night is before today, and may be one that's kept" {
  closures = [plan_of("1", "a", 10, 12), plan_of("2", "b", 1, 30), plan_of("3", "a", 20, 25)]
  expect last_rested(closures, "a", 10) is none and last_rested(closures, "c", 40) is none
  expect last_rested(closures, "a", 11) == 10 and last_rested(closures, "a", 20) == 12
  expect last_rested(closures, "a", 40) == 25

  republished = Closure { ..plan_of("1", "a", 30, 35), kept: [terms_of(8, 9), terms_of(1, 2)] }
  expect last_rested([republished], "a", 20) == 9
}
