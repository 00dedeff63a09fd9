// The long trails.
import locale
import ../../share/park { Park, Trail }
import ../../src/account
import ../../src/places
import ./layout { Shell }
import ./route_diagram { RouteDiagram }

view TrailsScreen() at "/trails" in Shell {
  live park = await Server.places.park()
  live me = await Server.account.me()
  live is_officer = @me?.is_officer == true

  <title>"Trails"</title>
  <header>
    <h1>"Long trails"</h1>
    if @is_officer {
      <a class="button primary" href="/new-trail">"Add a trail"</a>
    }
  </header>
  if @park.trails.is_empty() {
    <p class="empty">"The permit office hasn't entered any trails yet."</p>
  }
  for trail in @park.trails {
    <TrailCard park={@park} trail={trail} may_edit={@is_officer}/>
  }
}

view TrailCard(park: Park, trail: Trail, may_edit: Bool) {
  live route = trail.route
  live needed =
    park.camps.filter(camp => not @route.gaps([camp.id]).is_empty()).map(camp => Text(camp.name))

  <article class="card stack">
    <header class="row">
      <hgroup>
        <h2>{@route.name}</h2>
        <p>
          "{@route.distance_text(@route.length())} · {@route.legs.size.with_noun("camp", "camps")} · up to {@route.distance_text(@route.day_limit)} a day"
        </p>
      </hgroup>
      if may_edit {
        <a class="button small end" href="/trails/{trail.id}/edit" aria-label="Edit {@route.name}">
          "Edit"
        </a>
      }
    </header>
    <RouteDiagram park={park} route={@route} closed={[]}/>
    if not @needed.is_empty() {
      <p class="muted needed">
        "Closing {locale.list(@needed, :disjunction)} would by itself make this trail unusable."
      </p>
    }
  </article>
}
