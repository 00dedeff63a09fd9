// Which trails can be walked on one date, and why the others can't.
import ../../share/closure { closed_camps, Closure }
import ../../share/conflicts { Conflict }
import ../../share/days { Day, Span }
import ../../share/park { Park, Trail }
import ./closure_views { ClosureLines }
import ./gap_views { GapDetails }
import ./route_diagram { RouteDiagram }

pub view DayReport(
  park: Park,
  closures: [Closure],
  conflicts: [Conflict],
  day: Day,
  is_staff: Bool,
) {
  live closed = closed_camps(closures, day)
  live current = conflicts.filter(conflict => conflict.span.has(day))

  for trail in park.trails.sorted_by(trail => trail.route.gaps(@closed).is_empty()) {
    <article class="card stack trail-report">
      <TrailVerdict trail={trail} closed={@closed}/>
      <RouteDiagram park={park} route={trail.route} closed={@closed}/>
      for conflict in @current if conflict.trail_id == trail.id key conflict.gap.from {
        <div class="gap-box">
          <GapDetails park={park} closures={closures} conflict={conflict} has_links={is_staff}/>
        </div>
      }
    </article>
  }
}

view TrailVerdict(trail: Trail, closed: [Text]) {
  <header class="row">
    <h3>{trail.route.name}</h3>
    if trail.route.gaps(closed).is_empty() {
      <span class="status success end">"Usable"</span>
    } else {
      <span class="status danger end">"Unusable"</span>
    }
  </header>
}

pub view ClosedCamps(park: Park, closures: [Closure], day: Day, is_staff: Bool) {
  live current = closures.filter(closure => closure.closes_on(day))

  if @current.is_empty() { <p class="muted">"Every camp is open."</p> }
  <ul class="closure-lines" aria-label="Closed camps">
    for closure in @current {
      <ClosureLines
        park={park}
        closure={closure}
        during={Span { first: day, last: day }}
        has_links={is_staff}
      />
    }
  </ul>
}
