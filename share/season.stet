// Planning a district's whole season at once.
import time
import ./closure { closed_camps, Closure, Reason, Terms }
import ./days { Day, Span }
import ./park { Park, Trail }

pub const max_camps = 8
pub const max_nights = 366

// How many nights one camp needs.
pub data Need { key camp_id: Text, nights: Int }

// What the ranger enters. The order of the `needs` is their priority.
pub data Wish { first: time.Date, last: time.Date, reason: Reason, needs: List<Need> }
  where first <= last, "The last night can't be before the first."

pub fn Wish.season(self) -> Span {
  Span { first: @first.day_number(), last: @last.day_number() }
}

// The nights that are proposed for one camp.
pub data Rest { key camp_id: Text, span: Span } where span.first <= span.last

pub fn Rest.terms(self, reason: Reason) -> Terms {
  Terms { first: days.date(@span.first), last: days.date(@span.last), reason }
}

// The last night before today on which one of these closures closed the camp.
pub fn last_rested(closures: [Closure], camp_id: Str, today: Day) -> Day? {
  own = closures.filter(closure => closure.camp_id == camp_id)
  begun = own.flat_map(closure => closure.spans()).filter(span => span.first < today)
  begun.map(span => min(span.last, today - 1)).max()
}

// How many of the season's nights are in the camp's plans, which never share a night (rule 9).
pub fn planned_nights(closures: [Closure], camp_id: Str, season: Span) -> Int {
  own = closures.filter(closure => closure.camp_id == camp_id)
  during = own.filter_map(closure => closure.planned?.span()).filter(span => span.overlaps(season))
  during.sum(span => min(span.last, season.last) - max(span.first, season.first) + 1)
}

// ## What can be asked for

// Why no dates can be proposed for this, if they can't. Its camps have to be in the park.
pub fn Wish.problem(self, park: Park) -> Text? {
  if dates_problem(park.today, @season()) is some(problem) { return problem }
  if camps_problem(@needs.map(need => need.camp_id)) is some(problem) { return problem }
  most = @season().nights()
  need = try @needs.first_where(it => not 1 <= it.nights <= most)
  "Give {park.camp(need.camp_id).name} at least 1 night, and no more than the season's {most}."
}

pub fn dates_problem(today: Day, season: Span) -> Text? {
  if closure.date_problem(today, season, none) is some(problem) { return problem }
  if season.nights() <= max_nights { return none }
  "A season has up to {max_nights} nights, and this one has {season.nights().with_commas()}."
}

fn camps_problem(camp_ids: [Text]) -> Text? {
  if not 1 <= camp_ids.size <= max_camps { return "Choose from 1 to {max_camps} camps." }
  for i, id in camp_ids {
    if camp_ids[..i].has(id) { return "A camp can have only one rest in a season." }
  }

  none
}

// ## What can be saved

// Why these rests can't all be saved, if they can't.
pub fn saving_problem(park: Park, closures: [Closure], rests: [Rest]) -> Text? {
  if camps_problem(rests.map(rest => rest.camp_id)) is some(problem) { return problem }
  season = Span {
    first: rests.map(rest => rest.span.first).min() else never,
    last: rests.map(rest => rest.span.last).max() else never,
  }

  if dates_problem(park.today, season) is some(problem) { return problem }
  for rest in rests {
    if closure.clash(closures, rest.camp_id, rest.span) is some(taken) {
      return "{park.camp(rest.camp_id).name} already has a closure planned for {taken.text()}."
    }
  }

  for day in season.first..season.last + 1 {
    if first_in_gap(park.trails, closures, rests, day) is some((camp_id, trail)) {
      name = park.camp(camp_id).name
      return "{name} would now be inside a gap on {trail.route.name} on {days.text(day)}."
    }
  }

  none
}

// A camp that would be resting inside a gap on this day, and the trail that the gap is in.
fn first_in_gap(trails: [Trail], closures: [Closure], rests: [Rest], day: Day) -> (Text, Trail)? {
  resting = rests.filter(rest => rest.span.has(day)).map(rest => rest.camp_id)
  closed = closed_camps(closures, day) + resting
  for trail in trails {
    inside = trail.route.gaps(closed).flat_map(gap => trail.route.camps_inside(gap))
    if resting.first_where(id => inside.has(id)) is some(camp_id) { return (camp_id, trail) }
  }

  none
}
