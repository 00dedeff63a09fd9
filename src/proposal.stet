// Works out the dates to propose for a season. This finds which of the chosen camps may rest
// together on each night, and timetable.stet does the search.
import ../share/closure { closed_camps, Closure }
import ../share/days { Day, Span }
import ../share/gaps { Gap, Stop }
import ../share/nearest
import ../share/park { Name, Park, Trail }
import ../share/route { Route }
import ../share/season { Need, Rest }
import ./timetable { Group, group_count, has, Puzzle }

pub type Explanation =
  | needed_by(trail: Name)  // This trail can't be walked without the camp.
  | longest(Span)           // The longest rest that it could have beside the proposed ones.
  | no_free_night

pub data LeftOut { key camp_id: Text, why: Explanation }

// Both lists are in the ranger's order.
pub data Proposal { rests: List<Rest>, left_out: List<LeftOut> }

pub fn propose(park: Park, closures: [Closure], season: Span, needs: [Need]) -> Proposal {
  puzzle = puzzle_of(park.trails, closures, season, needs)
  starts = puzzle.solve()
  var proposal = Proposal { rests: [], left_out: [] }
  for camp, need in needs {
    if starts[camp] is some(first) {
      span = Span { first, last: first + need.nights - 1 }
      proposal.rests.push(Rest { camp_id: need.camp_id, span })
    } else {
      why = explain(park, need.camp_id, puzzle.longest_rest(starts, camp))
      proposal.left_out.push(LeftOut { camp_id: need.camp_id, why })
    }
  }

  proposal
}

fn explain(park: Park, camp_id: Text, longest: Span?) -> Explanation {
  if nearest.needed_by(park, camp_id) is some(trail) { return :needed_by(trail.route.name) }
  if longest is some(span) { :longest(span) } else { :no_free_night }
}

fn puzzle_of(trails: [Trail], closures: [Closure], season: Span, needs: [Need]) -> Puzzle {
  camp_ids = needs.map(need => need.camp_id)
  allowed =
    List.filled_by(season.nights(), i => allowed_on(trails, closures, camp_ids, season.first + i))
  Puzzle { season, nights: needs.map(need => need.nights), allowed }
}

// For each group of these camps, whether it may rest on this day.
fn allowed_on(trails: [Trail], closures: [Closure], camp_ids: [Text], day: Day) -> List<Bool> {
  tonight = closures.filter(it => it.closes_on(day))
  is_taken =
    camp_ids.map(id => closure.clash(tonight, id, Span { first: day, last: day }) is not none)
  closed = closed_camps(tonight, day)
  by_trail = trails.map(trail => harmless_groups(trail.route, closed, camp_ids))
  List.filled_by(group_count, group => {
    not includes_any(u8(group), is_taken) and by_trail.all(is_harmless => is_harmless[group])
  })
}

fn includes_any(group: Group, is_marked: [Bool]) -> Bool {
  for camp, marked in is_marked {
    if marked and has(group, camp) { return true }
  }

  false
}

// For each group of these camps, whether closing it too leaves none of them inside a gap. Asking
// `Route.gaps` about every group would take minutes in a large park, so this only looks around the
// camps themselves.
fn harmless_groups(route: Route, closed: [Text], camp_ids: [Text]) -> List<Bool> {
  chosen = chosen_stops(route, camp_ids)
  places = positions_of(chosen)
  if places.is_empty() { return List.filled(group_count, true) }
  stops = route.stops(closed)
  List.filled_by(group_count, group => {
    places.all(stop => not is_stranded(stops, chosen, route.day_limit.units, u8(group), stop))
  })
}

// For each stop, which of the chosen camps it is, if any.
fn chosen_stops(route: Route, camp_ids: [Text]) -> List<Size?> {
  List.filled_by(route.legs.size + 2, stop => {
    if 1 <= stop <= route.legs.size { camp_ids.find(route.legs[stop - 1].camp_id) } else { none }
  })
}

fn positions_of(chosen: [Size?]) -> List<Size> {
  var positions = List<Size>()
  for stop, camp in chosen {
    if camp is not none { positions.push(stop) }
  }

  positions
}

// Whether this stop's camp is in the group, and would be inside a gap.
fn is_stranded(stops: [Stop], chosen: [Size?], limit: Int, group: Group, stop: Size) -> Bool {
  if not is_in(group, chosen[stop]) { return false }
  var from = stop, to = stop
  while not stops[from].is_open or is_in(group, chosen[from]) { from -= 1 }
  while not stops[to].is_open or is_in(group, chosen[to]) { to += 1 }
  Int(stops[to].position) - stops[from].position > limit
}

fn is_in(group: Group, camp: Size?) -> Bool { camp is some(position) and has(group, position) }
