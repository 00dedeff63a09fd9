pub fn terms_of(first: Day, last: Day) -> Terms {
  Terms { first: days.date(first), last: days.date(last), reason: "Resting" }
}

pub fn plan_of(id: Str, camp_id: Str, first: Day, last: Day) -> Closure {
  Closure { id, camp_id, planned: terms_of(first, last), published: none }
}

test "a closure's status compares its plan with what's published" {
  plan = plan_of("1", "a", 10, 12)
  expect plan.status() is :planned and plan.as_published() is none
  expect Closure { ..plan, published: terms_of(10, 12) }.status() is :published
  expect Closure { ..plan, published: terms_of(10, 13) }.status() is :changed
  expect Closure { ..plan, planned: none, published: terms_of(10, 12) }.status() is :canceled
}

test "staff count both the old dates and the new, and visitors only the old" {
  moved = Closure { ..plan_of("1", "a", 10, 12), published: terms_of(20, 22) }
  expect moved.closes_on(each(10, 12, 20, 22)) and not moved.closes_on(each(9, 13, 19, 23))
  expect not moved.is_over(22) and moved.is_over(23)
  expect moved.as_published()?.spans() == [Span { first: 20, last: 22 }]
}

test "a closure is ready to publish until visitors have it, its change lapses or it's over" {
  moved = Closure { ..plan_of("1", "a", 2, 5), published: terms_of(6, 9) }
  expect [5, 6, 9, 10].map(day => moved.readiness(day))
    == [:ready, :lapsed, :lapsed, :lapsed_and_over]
  published = Closure { ..moved, planned: moved.published }
  expect published.readiness(9) is :up_to_date and published.readiness(10) is :over
}

test "a first night that has passed is kept only if those dates ran until last night" {
  moved = Closure { ..plan_of("1", "a", 30, 40), published: terms_of(10, 12) }
  longer = Span { first: 10, last: 20 }
  expect date_problem(each(12, 13), longer, moved) is none
  expect date_problem(14, longer, moved) is not none
}

test "the published nights before today are kept, but for those that the new dates cover" {
  published = terms_of(1, 20)
  expect nights_to_keep([], published, none, each(0, 1)).is_empty()
  expect nights_to_keep([], published, none, 2) == [terms_of(1, 1)]
  expect nights_to_keep([], published, terms_of(40, 50), each(21, 30)) == [published]
  expect nights_to_keep([], published, terms_of(1, 12), 11).is_empty()
  expect nights_to_keep([], published, terms_of(5, 8), 11) == [terms_of(1, 4), terms_of(9, 10)]
  expect nights_to_keep([terms_of(1, 10)], none, terms_of(5, 20), 13) == [terms_of(1, 4)]
}

test "kept nights are closed on both calendars" {
  moved = Closure { ..plan_of("1", "a", 30, 40), kept: [terms_of(1, 10)] }
  public = moved.as_published() else panic("visitors don't see it")
  expect moved.closes_on(each(1, 10, 30)) and not moved.closes_on(11)
  expect public.spans() == [Span { first: 1, last: 10 }]
  expect public.is_over(10) and not public.ends_before(10) and public.ends_before(11)
  expect date_problem(11, Span { first: 1, last: 20 }, moved) is not none
}
