// What a closure would do to the trails, and the nearest dates on which it would do no harm.
import icons { Icon }
import ../../share/closure { closed_camps, Closure }
import ../../share/conflicts { Conflict }
import ../../share/days { Span }
import ../../share/nearest
import ../../share/park { Park }
import ./gap_views { CausedConflict, trail_names }
import ./route_diagram { RouteDiagram }

// `caused` has the conflicts that closing the camp for `span` would share the blame for.
pub view Assessment(
  park: Park,
  others: [Closure],
  camp_id: Str,
  span: Span,
  caused: [Conflict],
  on.use: Span,
) {
  live clash = closure.clash(others, camp_id, span)
  live is_harmless = caused.is_empty() and @clash is none
  live broken_anyway =
    conflicts.in_park(park, others, park.today).filter(it => it.span.overlaps(span))

  if @clash is some(planned) {
    <p class="alert danger verdict">
      "That camp already has a closure planned for {planned.text()}."
    </p>
  } else if not caused.is_empty() {
    <p class="alert danger verdict">
      "These dates would make {trail_names(park, caused)} unusable."
    </p>
  } else if @broken_anyway.is_empty() {
    <p class="alert success verdict">"Every trail stays usable on these dates."</p>
  } else {
    <p class="alert warning verdict">
      "This closure leaves no gap, but others make {trail_names(park, @broken_anyway)} unusable on some of these dates."
    </p>
  }
  if not @is_harmless or not @broken_anyway.is_empty() {
    <NearestDates
      park={park}
      others={others}
      camp_id={camp_id}
      wanted={span}
      is_harmless={@is_harmless}
      on.use={on.use(value)}
    />
  }
  for i, conflict in caused key i {
    <CausedConflict park={park} others={others} camp_id={camp_id} conflict={conflict}/>
  }
  if caused.is_empty() {
    for trail in park.trails if trail.route.has_camp(camp_id) {
      <article class="card stack">
        <header><h3>"{trail.route.name} on {days.month_and_day(span.first)}"</h3></header>
        <RouteDiagram
          park={park}
          route={trail.route}
          closed={closed_camps(others, span.first) + [Text(camp_id)]}
        />
      </article>
    }
  }
}

view NearestDates(
  park: Park,
  others: [Closure],
  camp_id: Str,
  wanted: Span,
  is_harmless: Bool,
  on.use: Span,
) {
  live needed_by = nearest.needed_by(park, camp_id)
  live best = if @needed_by is none {
    nearest.offers(park, others, camp_id, wanted, :every_trail)
  } else {
    []
  }

  live next_best = if @needed_by is none and not is_harmless {
    nearest.offers(park, others, camp_id, wanted, :own_part).first()
  } else {
    none
  }

  <section class="card stack nearest">
    <h3><Icon name={icons.calendar_search}/>"Nearest dates that keep every trail usable"</h3>
    if @needed_by is some(trail) {
      <p>
        "There are none. {trail.route.name} can't be walked without this camp, even with all the others open."
      </p>
    } else if @best.is_empty() {
      <p>
        "There's no run of {wanted.nights().with_noun("night", "nights")} in the next five years. A shorter closure may fit."
      </p>
    }
    for span in @best key span.first {
      <Suggestion span={span} wanted={wanted} on.use={on.use(span)}/>
    }
    if @next_best is some(span)
        and @best.all(it => shift(span, wanted).abs() < shift(it, wanted).abs()) {
      <p class="muted">"On these dates this closure leaves no gap, though others do."</p>
      <Suggestion span={span} wanted={wanted} on.use={on.use(span)}/>
    }
  </section>
}

fn shift(span: Span, wanted: Span) -> Int { span.first - wanted.first }

view Suggestion(span: Span, wanted: Span, on.use) {
  live moved = shift(span, wanted)

  <div class="row suggestion">
    <strong>{span.text()}</strong>
    <span class="muted">
      "{@moved.abs().with_noun("day", "days")} {if @moved < 0 { "earlier" } else { "later" }}"
    </span>
    <button type="button" class="small end" aria-label="Use {span.text()}" on.click={on.use()}>
      "Use these dates"
    </button>
  </div>
}
