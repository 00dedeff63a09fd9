// How closures and their conflicts are shown, on whichever screen.
import ../../share/closure { Closure, Status }
import ../../share/conflicts { Conflict }
import ../../share/days { Span }
import ../../share/park { Park }

table tone(status: Status) -> Literal {
  :planned              => "hue-1"
  :published            => "success"
  :changed or :canceled => "warning"
  :over                 => ""
}

pub view StatusBadge(status: Status) { <span class="badge {tone(status)}">{status.label}</span> }

// As in "Aspen to Dune is 17.0 mi with no open camp. A day's walk is 12.0 mi."
pub fn gap_text(park: Park, conflict: Conflict) -> Text {
  route = park.trail(conflict.trail_id).route
  length = route.distance_text(route.length_of(conflict.gap))
  limit = route.distance_text(route.day_limit)
  "{park.stretch_name(route, conflict.gap)} is {length} with no open camp. A day's walk is {limit}."
}

// A gap, and the closures responsible for it. Any of those that isn't in `closures` is left out.
pub view GapDetails(park: Park, closures: [Closure], conflict: Conflict, is_staff: Bool) {
  <p class="gap-text">{gap_text(park, conflict)}</p>
  <ul class="closure-lines" aria-label="Closures responsible">
    for id in conflict.closure_ids {
      closure = closures.first_where(it => it.id == id) else continue
      <ClosureLines park={park} closure={closure} during={conflict.span} is_staff={is_staff}/>
    }
  </ul>
}

// This has a line for each of the closure's parts that falls `during` these days.
pub view ClosureLines(park: Park, closure: Closure, during: Span, is_staff: Bool) {
  for part in closure.parts() if part.touches(during) key part.part_key() {
    <ClosureLine park={park} closure={part} during={during} is_staff={is_staff}/>
  }
}

// If a change is waiting to be published, this shows whichever versions fall `during` these days.
view ClosureLine(park: Park, closure: Closure, during: Span, is_staff: Bool) {
  live camp = park.camp(closure.camp_id)
  live versions = closure.versions()
    .filter(terms => terms.span().overlaps(during))
    .map(terms => "{terms.span().text()} · {terms.reason}")

  <li>
    <div>
      <strong>
        if is_staff { <a href="/closures/{closure.id}">{@camp.name}</a> } else { {@camp.name} }
      </strong>
      <small>"{park.district_name(@camp.district_id)} · {@versions.join("; ")}"</small>
    </div>
    if is_staff { <StatusBadge status={closure.status()}/> }
  </li>
}
