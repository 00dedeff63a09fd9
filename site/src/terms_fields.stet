// The nights and the reason, as they're entered for one closure or for a season.
import editing { Draft }
import time
import ../../share/closure { Reason }
import ../../share/days { Span }
import ./layout { Field }

pub view NightFields(edit first: Draft<time.Date>, edit last: Draft<time.Date>) {
  <Field label="First night" type="date" value={edit @first} required/>
  <Field label="Last night" type="date" value={edit @last} required/>
}

// The nights in those fields, once both are filled in and in order.
pub fn entered_span(first: Draft<time.Date>, last: Draft<time.Date>) -> Span? {
  (from, to) = (try first.value(), try last.value())
  if to < from { return none }
  Span { first: from.day_number(), last: to.day_number() }
}

pub view ReasonField(edit reason: Draft<Reason>) {
  <Field label="Reason" placeholder="Letting the ground recover" value={edit @reason} required/>
}
