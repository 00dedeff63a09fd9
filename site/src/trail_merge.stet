// How a trail's open editor keeps up with what colleagues save meanwhile (rules 13 and 20).
//
// A form merges a newly saved value into its draft part by part, which would make a route that
// nobody entered. So the form follows a `base` instead, which takes a colleague's name and limit
// but never their route. The form points out those two by itself, and the editor asks about the
// rest.
import ../../share/park { Name }
import ../../share/route { DayLimit, Route, Unit }

pub type Merge {
  pub readonly form_key: Route,  // The form starts again when this changes.
  pub readonly base: Route,

  // The saved route and the saved limit that the officer last knew of, and so may replace unasked.
  known_route: Route,
  known_limit: Limit,
}

pub fn Merge.new(saved: Route) -> Merge {
  Merge { form_key: saved, base: saved, known_route: saved, known_limit: limit_of(saved) }
}

pub fn Merge.follow(edit self, saved: Route, form_unit: Unit?) {
  @base.name = saved.name
  if can_merge_limit(saved, form_unit) { @base.day_limit = saved.day_limit }
}

// What was in the form at a press of Save. If the officer had typed a name or a limit of their own,
// this also has the one that they'd typed over.
pub data Press { entered: Route, has_own_route: Bool, name_before: Name?, limit_before: DayLimit? }

pub fn Merge.press(self, entered: Route) -> Press {
  Press {
    entered,
    has_own_route: not entered.has_route_of(@base),
    name_before: if entered.name != @base.name { @base.name } else { none },
    limit_before: if entered.day_limit != @base.day_limit { @base.day_limit } else { none },
  }
}

// ## A colleague's route

pub fn Merge.hides_route(self, saved: Route) -> Bool { not saved.has_route_of(@known_route) }

pub fn Merge.keep_own_route(edit self, saved: Route) { @known_route = saved }

// Starts again from the saved trail, and returns what goes in the form. If the officer had typed a
// name or a limit, the base has the one before it, so that the form still asks about a colleague's.
pub fn Merge.take_saved_route(edit self, saved: Route, press: Press) -> Route {
  self = Merge(saved)
  var entries = copy saved
  if press.name_before is some(name) { (@base.name, entries.name) = (name, press.entered.name) }
  if press.limit_before is some(limit) and can_merge_limit(saved, press.entered.unit) {
    (@base.day_limit, entries.day_limit) = (limit, press.entered.day_limit)
  }

  entries
}

// ## A limit in another unit

data Limit { length: DayLimit, unit: Unit }

fn limit_of(route: Route) -> Limit { Limit { length: route.day_limit, unit: route.unit } }

// No number is ever converted, so a limit can't pass from one unit to the other.
pub fn can_merge_limit(saved: Route, form_unit: Unit?) -> Bool { form_unit == saved.unit }

// Whether saving would replace a limit that neither the form nor the editor has told the officer
// of.
pub fn Merge.hides_limit(self, saved: Route, entered: Route) -> Bool {
  not can_merge_limit(saved, entered.unit) and limit_of(saved) != @known_limit
}

// Call this when the officer is told of such a limit, if there is one.
pub fn Merge.note_limit_told(edit self, saved: Route, entered: Route) {
  if @hides_limit(saved, entered) { @known_limit = limit_of(saved) }
}
