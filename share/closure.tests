pub fn terms_of(first: Day, last: Day) -> Terms {
  Terms { first: days.date(first), last: days.date(last), reason: "Resting" }
}

pub fn plan_of(id: Str, camp_id: Str, first: Day, last: Day) -> Closure {
  Closure { id, camp_id, planned: terms_of(first, last), published: none }
}

test "a closure's status compares its plan with what's published" {
  plan = plan_of("1", "a", 10, 12)
  expect plan.status() is :planned and plan.as_published() is none
  expect Closure { ..plan, published: terms_of(10, 12) }.status() is :published
  expect Closure { ..plan, published: terms_of(10, 13) }.status() is :changed
  expect Closure { ..plan, planned: none, published: terms_of(10, 12) }.status() is :canceled
}

test "staff count both the old dates and the new, and visitors only the old" {
  moved = Closure { ..plan_of("1", "a", 10, 12), published: terms_of(20, 22) }
  expect moved.closes_on(each(10, 12, 20, 22)) and not moved.closes_on(each(9, 13, 19, 23))
  expect not moved.is_over(22) and moved.is_over(23)
  expect moved.as_published()?.spans() == [Span { first: 20, last: 22 }]
}

test "a first night that has passed is kept only if those dates ran until last night" {
  moved = Closure { ..plan_of("1", "a", 30, 40), published: terms_of(10, 12) }
  longer = Span { first: 10, last: 20 }
  expect date_problem(each(12, 13), longer, moved) is none
  expect date_problem(14, longer, moved) is not none
}
