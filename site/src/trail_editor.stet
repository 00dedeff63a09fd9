// Where an officer enters a trail: its ends, its camps in order, and the distances between.
import calls { Edit }
import editing { Draft }
import form_state
import router
import widgets/dialog
import ../../share/park { Park, Trail }
import ../../share/route { Distance, Leg, Route, Unit }
import ../../src/account
import ../../src/calendar
import ../../src/trails
import ./camp_forms { NewCampDialog }
import ./gap_question { GapQuestion }
import ./layout { Field, Shell }
import ./route_diagram { RouteDiagram }
import ./trail_form { TrailForm }
import ./trail_question

view NewTrail() at "/new-trail" in Shell {
  live board = await Server.calendar.board(none, false)
  live me = await Server.account.me()
  live park = @board.park

  // A park's trails mostly share a unit and a limit. Ids sort by age.
  live newest = @park.trails.max_by(trail => trail.id)?.route
  var draft = Draft<Route>.blank().preset((edit new) => {
    new.unit.set(@newest?.unit else :miles)
    if @newest is some(newest) { new.day_limit.set(newest.day_limit) }
  })

  fn save(entered: Route) {
    warned = await trail_question.warn(@board, none, entered) else return
    _ = await Server.trails.add(entered, warned)
    router.push("/trails")
  }

  <title>"Add a trail"</title>
  if @me?.is_officer != true {
    <h1>"Only a permit officer can add a trail."</h1>
    return
  }

  <h1>"Add a trail"</h1>
  <TrailForm
    park={@park}
    route={edit @draft}
    save_label="Add trail"
    edits={edit @draft}
    key={1}
    on.submit={await save(form)}
  />
}

// A press of Save: the trail as the form had heard of it, and what the officer had made of that.
data Press { heard: Route, entered: Route }

view EditTrail(id: Text) at "/trails/{id}/edit" in Shell {
  live board = await Server.calendar.board(none, false)
  live saved = await Server.trails.route(id)
  live park = @board.park
  live decision = calls.deciding_on(Trail { id, route: @saved })

  // A form merges someone else's change into its draft part by part, which would make a route that
  // nobody entered (rule 13). So it hears of a new name or limit, but never of a new route.
  var opened = @saved  // The form starts again when this changes.
  var heard = @saved
  var draft = Draft.of(@heard)

  var replacing = @saved      // The saved route that the officer knows they're replacing.
  var told = @saved           // They know of this limit, even if it isn't in their form's unit.
  var stopped: Press? = none  // This is there while they're asked which route to keep.

  // The form points out whatever it hears before it lets the next press through (rule 20). It can't
  // hear of a limit in another unit, so `may_replace_limit` asks about that.
  task hear_of_name_and_limit {
    run while @stopped is none
    restart on @saved, @draft.unit.value()

    @heard.name = @saved.name
    if @draft.unit.value() == @saved.unit { @heard.day_limit = @saved.day_limit }
  }

  fn save(edited: Edit<Route>) {
    entered = form_state.typed(edited)
    press = Press { heard: @heard, entered }
    if stop_if_rerouted(press) { return }
    change = Edit.of(@saved, entered)  // The trail may change while a question is open.
    if not await may_replace_limit(entered) { return }
    warned = await trail_question.warn(@board, @saved, entered) else return
    _ = await Server.trails.change(id, change, warned) catch refusal {
      if stop_if_rerouted(press) { return }
      if refusal.code != "changed_elsewhere" or knows_limit(entered) { fail refusal }
      @told = @saved
      fail calls.invalid(
        "Nothing was saved. The limit is now {@saved.limit_text()}. Save again to replace it with {entered.limit_text()}."
      )
    }

    router.push("/trails")
  }

  fn stop_if_rerouted(press: Press) -> Bool {
    if @saved.is_along(@replacing) { return false }
    @stopped = press
    if press.entered.unit != @saved.unit { @told = @saved }  // The question then gives both limits.
    true
  }

  fn knows_limit(entered: Route) -> Bool {
    entered.unit == @saved.unit or @saved.has_limit_of(@told)
  }

  fn may_replace_limit(entered: Route) -> Bool {
    knows_limit(entered)
      or await dialog.confirm(
        "The limit is now {@saved.limit_text()}",
        detail: "Someone else has changed the longest day's walk. Saving would replace it with {entered.limit_text()}.",
        accept: "Save anyway",
        decline: "Go back",
      )
  }

  fn keep_own_route() { (@replacing, @stopped) = (@saved, none) }

  // This starts the form again from the saved trail. A name or a limit that the officer has typed
  // starts as it was at the press instead, so that the form still asks about a later change.
  fn take_saved_route(press: Press) {
    var start = copy @saved, own = copy @saved
    if press.entered.name != press.heard.name {
      (start.name, own.name) = (press.heard.name, press.entered.name)
    }

    if press.entered.day_limit != press.heard.day_limit and press.entered.unit == @saved.unit {
      (start.day_limit, own.day_limit) = (press.heard.day_limit, press.entered.day_limit)
    }

    (@opened, @replacing, @told, @heard) = (@saved, @saved, @saved, start)
    await next_draw()
    @draft.set(own)
    @stopped = none
  }

  <title>"Edit {@saved.name}"</title>
  <header>
    <h1>"Edit {@saved.name}"</h1>
    <button
      class="ghost danger"
      on.click={
        detail = "Its camps and their closures will stay."
        if await dialog.confirm(
          "Remove {@saved.name}?",
          detail: detail,
          accept: "Remove",
          is_destructive: true,
        ) {
          await Server.trails.remove(@decision.seen)
          router.push("/trails")
        }
      }
    >
      "Remove trail"
    </button>
  </header>

  // The key stops Back or a reload from putting what was typed for one route into another.
  <TrailForm
    park={@park}
    route={edit @draft}
    save_label="Save"
    edits={edit @draft}
    key={(id, @opened)}
    on.submit={await save(form)}
  />
  if @stopped is some(press) {
    <RouteChoice
      park={@park}
      saved={@saved}
      press={press}
      on.keep_own={keep_own_route()}
      on.use_saved={await take_saved_route(press)}
      on.close={@stopped = none}
    />
  }
}

view RouteChoice(park: Park, saved: Route, press: Press, on.keep_own, on.use_saved, on.close) {
  live own = press.entered

  <dialog.AlertDialog class="wide-question" aria-label="Choose a route" on.close={on.close()}>
    <div class="stack">
      <h2>"Someone else has changed this route"</h2>
      <p>"Two officers' routes are never combined, so nothing of yours has been saved yet."</p>
      if @own.unit != saved.unit {
        <p>
          "The units differ, so each route keeps its own limit. The saved limit is now {saved.limit_text()}, and yours is {@own.limit_text()}."
        </p>
      }
      <RouteOption title="The saved route" park={park} route={saved}>
        <button on.click={await on.use_saved()}>"Take the saved route"</button>
      </RouteOption>
      if not @own.is_along(press.heard) {
        <RouteOption title="Your route" park={park} route={@own}>
          <button on.click={on.keep_own()}>"Keep my route"</button>
        </RouteOption>
      }
      <p class="muted">"The route that you choose goes in the form, for you to check and save."</p>
    </div>
  </dialog.AlertDialog>
}

view RouteOption(title: Str, park: Park, route: Route, children: view()) {
  // A camp that's no longer on the trail may have been removed, or a new one not have arrived yet.
  if not park.has_camps_of(route) { return }

  <article class="card stack">
    <header class="row">
      <h3>"{title}, {route.distance_text(route.length())}"</h3>
      <div class="end">children()</div>
    </header>
    <RouteDiagram park={park} route={route} closed={[]}/>
  </article>
}
