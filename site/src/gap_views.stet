// How a gap is shown, on whichever screen.
import locale
import ../../share/closure { closed_camps, Closure }
import ../../share/conflicts { Conflict }
import ../../share/days
import ../../share/park { Park }
import ./closure_views { ClosureLines }
import ./route_diagram { RouteDiagram }

// As in "Crest and River".
pub fn trail_names(park: Park, found: [Conflict]) -> Text {
  trails = park.trails.filter(trail => found.any(conflict => conflict.trail_id == trail.id))
  locale.list(trails.map(trail => Text(trail.route.name)))
}

// As in "Aspen to Dune is 17.0 mi with no open camp. A day's walk is 12.0 mi."
fn gap_text(park: Park, conflict: Conflict) -> Text {
  route = park.trail(conflict.trail_id).route
  length = route.distance_text(route.length_of(conflict.gap))
  limit = route.distance_text(route.day_limit)
  "{park.stretch_name(route, conflict.gap)} is {length} with no open camp. A day's walk is {limit}."
}

// A gap, and the closures responsible for it. Any of those that isn't in `closures` is left out.
pub view GapDetails(park: Park, closures: [Closure], conflict: Conflict, has_links: Bool) {
  <p class="gap-text">{gap_text(park, conflict)}</p>
  <ul class="closure-lines" aria-label="Closures responsible">
    for id in conflict.closure_ids {
      closure = closures.first_where(it => it.id == id) else continue
      <ClosureLines park={park} closure={closure} during={conflict.span} has_links={has_links}/>
    }
  </ul>
}

// One of the conflicts that `conflicts.caused_by` found, drawn as the trail would be on its first
// day.
pub view CausedConflict(park: Park, others: [Closure], camp_id: Str, conflict: Conflict) {
  live route = park.trail(conflict.trail_id).route
  live closed = closed_camps(others, conflict.span.first) + [Text(camp_id)]

  <article class="card stack conflict">
    <header class="row">
      <h3>{@route.name}</h3>
      <a class="status danger end" href="/?date={days.date(conflict.span.first)}">
        "Unusable {conflict.span.text()}"
      </a>
    </header>
    <RouteDiagram park={park} route={@route} closed={@closed}/>
    <div class="gap-box">
      <GapDetails park={park} closures={others} conflict={conflict} has_links={true}/>
    </div>
  </article>
}
