// A trail drawn as a line, with a mark for each camp and any gaps in red.
import icons { Icon }
import ../../share/park { Park }
import ../../share/route { Length, Route }

// `closed` has the ids of the camps that are closed.
pub view RouteDiagram(park: Park, route: Route, closed: [Text]) {
  live stops = route.stops(closed)
  live gaps = route.gaps(closed)

  <ol class="route" aria-label="Along {route.name}">
    for i, stop in @stops key i {
      is_end = i == 0 or i == @stops.size - 1
      leg = if i == 0 { 0 } else { stop.position - @stops[i - 1].position }
      <li
        class.in-gap={@gaps.any(gap => gap.from < i <= gap.to)}
        class.closed={not stop.is_open}
        style.flex-grow="{leg}"
      >
        if i > 0 {
          <span class="leg">{route.distance_text(Length.units(leg))}</span>
        }
        <span class="stop">
          <span class="mark" class.trailhead={is_end}>
            <Icon
              name={
                if is_end { icons.signpost } else if stop.is_open { icons.tent } else { icons.x }
              }
            />
          </span>
          <span class="name">
            {park.stop_name(route, i)}
            if not stop.is_open { <span class="sr-only">" (closed)"</span> }
          </span>
        </span>
      </li>
    }
  </ol>
}
