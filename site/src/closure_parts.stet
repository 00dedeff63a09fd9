// How closures and their conflicts are shown, on whichever screen.
import ../../share/closure { Closure, Status }
import ../../share/closure_part { ClosurePart, parts_of }
import ../../share/conflicts { Conflict }
import ../../share/days { Span }
import ../../share/park { Park }

table tone(status: Status) -> Literal {
  :planned              => "hue-1"
  :published            => "success"
  :changed or :canceled => "warning"
  :kept                 => ""
}

pub view StatusBadge(status: Status) { <span class="badge {tone(status)}">{status.label}</span> }

// As in "Aspen to Dune is 17.0 mi with no open camp. A day's walk is 12.0 mi."
pub fn gap_text(park: Park, conflict: Conflict) -> Text {
  route = park.trail(conflict.trail_id).route
  length = route.distance_text(route.length_of(conflict.gap))
  limit = route.distance_text(route.day_limit)
  "{park.stretch_name(route, conflict.gap)} is {length} with no open camp. A day's walk is {limit}."
}

// A gap, and the closures responsible for it. Any of those that isn't in `closures` is left out.
pub view GapDetails(park: Park, closures: [Closure], conflict: Conflict, is_staff: Bool) {
  <p class="gap-text">{gap_text(park, conflict)}</p>
  <ul class="closure-lines" aria-label="Closures responsible">
    for id in conflict.closure_ids {
      closure = closures.first_where(it => it.id == id) else continue
      <ClosureLines park={park} closure={closure} during={conflict.span} is_staff={is_staff}/>
    }
  </ul>
}

// This has a line for each of the closure's parts that falls `during` these days.
pub view ClosureLines(park: Park, closure: Closure, during: Span, is_staff: Bool) {
  for part in parts_of(closure) if part.touches(during) {
    <PartLine park={park} part={part} during={during} is_staff={is_staff}/>
  }
}

// If a change is waiting to be published, this shows whichever versions fall `during` these days.
view PartLine(park: Park, part: ClosurePart, during: Span, is_staff: Bool) {
  live camp = park.camp(part.camp_id)
  live versions = part.versions
    .filter(it => it.terms.span().overlaps(during))
    .map(it => "{it.terms.span().text()} · {it.terms.reason}")

  <li>
    <div>
      <strong>
        if is_staff { <a href="/closures/{part.closure_id}">{@camp.name}</a> } else { {@camp.name} }
      </strong>
      <small>"{park.district_name(@camp.district_id)} · {@versions.join("; ")}"</small>
    </div>
    if is_staff { <StatusBadge status={part.status}/> }
  </li>
}
