// The long trails.
import ../../share/park { Trail }
import ../../src/account
import ../../src/places
import ./layout { Shell }

view TrailsScreen() at "/trails" in Shell {
  live park = await Server.places.park()
  live me = await Server.account.me()
  live is_officer = @me?.is_officer == true

  <title>"Trails"</title>
  <header>
    <h1>"Long trails"</h1>
    if @is_officer {
      <a class="button primary" href="/new-trail">"Add a trail"</a>
    }
  </header>
  if @park.trails.is_empty() {
    <p class="empty">"The permit office hasn't entered any trails yet."</p>
  }
  for trail in @park.trails { <TrailCard trail={trail} may_edit={@is_officer}/> }
}

view TrailCard(trail: Trail, may_edit: Bool) {
  live route = trail.route

  <article class="card stack">
    <header class="row">
      <hgroup>
        <h2>{@route.name}</h2>
        <p>
          "{@route.distance_text(@route.length())} · {@route.legs.size.with_noun("camp", "camps")} · up to {@route.distance_text(@route.day_limit)} a day"
        </p>
      </hgroup>
      if may_edit {
        <a class="button small end" href="/trails/{trail.id}/edit" aria-label="Edit {@route.name}">
          "Edit"
        </a>
      }
    </header>
  </article>
}
