// A season as a timeline, with the proposed rests above the closures that they have to fit around.
import ../../share/closure { Closure }
import ../../share/days { Day, Span }
import ../../share/park { Camp, Park }
import ../../share/season { Rest }

// `chosen` has the ids of all the camps that were asked for, since the closures around one that's
// left out show why.
pub view SeasonChart(park: Park, closures: [Closure], season: Span, chosen: [Text], rests: [Rest]) {
  live marks = marks_in(season)
  live during = closures.filter(closure => closure.touches(season))
  live closed =
    on_their_trails(park, chosen).filter(camp => @during.any(it => it.camp_id == camp.id))

  <div class="chart">
    <div class="line" aria-hidden="true">
      <div class="axis">
        for day in @marks {
          <span style.left="{percent(day - season.first, season)}%">{days.month_and_day(day)}</span>
        }
      </div>
    </div>
    for rest in rests {
      <Line class="rest" name={park.camp_name(rest.camp_id)} spans={[rest.span]} season={season}/>
    }
    <h3>"Other closures on these camps' trails"</h3>
    if @closed.is_empty() { <p class="muted">"There are none this season."</p> }
    for camp in @closed {
      spans = @during.filter(it => it.camp_id == camp.id).flat_map(it => it.spans())
      <Line
        class="existing"
        name={camp.name}
        spans={spans.filter(span => span.overlaps(season)).sorted_by(span => span.first)}
        season={season}
      />
    }
  </div>
}

// A bar may be a pixel wide, so the dates are written beside it.
view Line(name: Str, spans: [Span], season: Span, ...div) {
  <div class.line={true} ...>
    <p><strong>"{name}: "</strong><span>{spans.map(span => span.text()).join("; ")}</span></p>
    <div class="track" aria-hidden="true">
      for day in marks_in(season) {
        <span class="mark" style.left="{percent(day - season.first, season)}%"></span>
      }
      for i, span in spans key i {
        shown = Span { first: max(span.first, season.first), last: min(span.last, season.last) }
        <span
          class="bar"
          style.left="{percent(shown.first - season.first, season)}%"
          style.width="{percent(shown.nights(), season)}%"
        ></span>
      }
    </div>
  </div>
}

fn percent(nights: Int, season: Span) -> F64 { F64(nights) * 100.0 / F64(season.nights()) }

// A phone has room to label four days.
fn marks_in(season: Span) -> List<Day> {
  step = season.nights().ceil_div(4)
  List.filled_by(season.nights().ceil_div(step), i => season.first + i * step)
}

// These camps and all that share a trail with one, with the fewest stops away first.
fn on_their_trails(park: Park, chosen: [Text]) -> List<Camp> {
  var stops_away = Map.of(chosen, id => (id, 0))
  for trail in park.trails {
    for from, start in trail.route.legs {
      if not chosen.has(start.camp_id) { continue }
      for to, leg in trail.route.legs {
        distance = (to - from).abs()
        stops_away[leg.camp_id] = min(distance, stops_away.get(leg.camp_id) else distance)
      }
    }
  }

  park.camps.filter(camp => stops_away.has(camp.id)).sorted_by(camp => stops_away[camp.id])
}
