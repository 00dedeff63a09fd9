// Asks an officer which route to keep, when someone else has saved another (rule 13).
import widgets/dialog
import ../../share/park { Park }
import ../../share/route { Route }
import ./route_diagram { RouteDiagram }
import ./trail_merge { can_merge_limit, Press }

pub view RouteChoice(park: Park, saved: Route, press: Press, on.keep_own, on.use_saved, on.close) {
  live own = press.entered

  <dialog.AlertDialog class="wide-question" aria-label="Choose a route" on.close={on.close()}>
    <div class="stack">
      <h2>"Someone else has changed this route"</h2>
      <p>"Two officers' routes are never combined, so nothing of yours has been saved yet."</p>
      if not can_merge_limit(saved, @own.unit) {
        <p>
          "The units differ, so each route keeps its own limit. The saved limit is now {saved.limit_text()}, and yours is {@own.limit_text()}."
        </p>
      }
      <RouteOption title="The saved route" park={park} route={saved}>
        <button on.click={await on.use_saved()}>"Take the saved route"</button>
      </RouteOption>
      if press.has_own_route {
        <RouteOption title="Your route" park={park} route={@own}>
          <button on.click={on.keep_own()}>"Keep my route"</button>
        </RouteOption>
      }
      <p class="muted">"The route that you choose goes in the form, for you to check and save."</p>
    </div>
  </dialog.AlertDialog>
}

view RouteOption(title: Str, park: Park, route: Route, children: view()) {
  // A camp that's no longer on the trail may have been removed, or a new one not have arrived yet.
  if not park.has_camps_of(route) { return }

  <article class="card stack">
    <header class="row">
      <h3>"{title}, {route.distance_text(route.length())}"</h3>
      <div class="end">children()</div>
    </header>
    <RouteDiagram park={park} route={route} closed={[]}/>
  </article>
}
