import ./closure { plan_of, terms_of }

test "kept nights are listed first, as a part that's marked as over" {
  moved = Closure { ..plan_of("1", "a", 30, 40), kept: [terms_of(1, 10)] }
  parts = parts_of(moved)
  expect parts.map(part => (part.status.label, part.terms()))
    == [("Over", terms_of(1, 10)), ("Not published", terms_of(30, 40))]
  expect parts[0].part_id != parts[1].part_id and parts.all(part => part.closure_id == "1")
  expect parts_of(Closure { ..moved, planned: none }) == parts[..1]
}

test "a part has the plan, and then what's published if that's different" {
  (july, august) = (terms_of(10, 12), terms_of(40, 42))
  (planned, published, standings) = each<(Terms?, Terms?, Str)>(
    (july, none, "not published"),
    (july, july, "published"),
    (july, august, "not published; published, but no longer planned"),
    (none, july, "published, but no longer planned"),
  )

  part = copy parts_of(Closure { id: "1", camp_id: "a", planned, published })[0]
  expect part.versions.map(it => it.standing.label).join("; ") == standings and part.terms() == july
}

test "a part lasts as long as either of its versions" {
  part = copy parts_of(Closure { ..plan_of("1", "a", 10, 12), published: terms_of(20, 22) })[0]
  expect not part.ends_before(22) and part.ends_before(23)
  expect part.touches(each(Span { first: 1, last: 10 }, Span { first: 22, last: 30 }))
  expect not part.touches(Span { first: 13, last: 19 })
}
