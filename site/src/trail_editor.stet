// The screens where an officer adds a trail, and changes or removes one.
import calls { Edit }
import editing { Draft }
import form_state
import router
import widgets/dialog
import ../../share/park { Trail }
import ../../share/route { Route }
import ../../src/account
import ../../src/calendar
import ../../src/trails
import ./layout { Shell }
import ./route_choice { RouteChoice }
import ./trail_form { TrailForm }
import ./trail_merge { Merge, Press }
import ./trail_question

view NewTrail() at "/new-trail" in Shell {
  live board = await Server.calendar.board(none, false)
  live me = await Server.account.me()
  live park = @board.park

  // A park's trails mostly share a unit and a limit. Ids sort by age.
  live newest = @park.trails.max_by(trail => trail.id)?.route
  var draft = Draft<Route>.blank().preset((edit new) => {
    new.unit.set(@newest?.unit else :miles)
    if @newest is some(newest) { new.day_limit.set(newest.day_limit) }
  })

  fn save(entered: Route) {
    warned = await trail_question.warn(@board, none, entered) else return
    _ = await Server.trails.add(entered, warned)
    router.push("/trails")
  }

  <title>"Add a trail"</title>
  if @me?.is_officer != true {
    <h1>"Only a permit officer can add a trail."</h1>
    return
  }

  <h1>"Add a trail"</h1>
  <TrailForm
    park={@park}
    route={edit @draft}
    save_label="Add trail"
    edits={edit @draft}
    key={1}
    on.submit={await save(form)}
  />
}

view EditTrail(id: Text) at "/trails/{id}/edit" in Shell {
  live board = await Server.calendar.board(none, false)
  live saved = await Server.trails.route(id)
  live park = @board.park
  var merge = Merge(@saved)
  var draft = Draft.of(@merge.base)
  var stopped: Press? = none  // This is there while the officer is asked which route to keep.

  task follow_colleagues {
    run while @stopped is none
    restart on @saved, @draft.unit.value()

    @merge.follow(@saved, @draft.unit.value())
  }

  fn save(edited: Edit<Route>) {
    entered = form_state.typed(edited)
    press = @merge.press(entered)
    if @merge.hides_route(@saved) { return ask_which_route(press) }
    change = Edit.of(@saved, entered)  // The trail may change while a question is open.
    if @merge.hides_limit(@saved, entered) and not await may_replace_limit(@saved, entered) {
      return
    }

    warned = await trail_question.warn(@board, @saved, entered) else return
    _ = await Server.trails.change(id, change, warned) catch refusal {
      if @merge.hides_route(@saved) { return ask_which_route(press) }
      if refusal.code != "changed_elsewhere" or not @merge.hides_limit(@saved, entered) {
        fail refusal
      }

      @merge.note_limit_told(@saved, entered)
      fail calls.invalid(
        "Nothing was saved. The limit is now {@saved.limit_text()}. Save again to replace it with {entered.limit_text()}."
      )
    }

    router.push("/trails")
  }

  fn ask_which_route(press: Press) {
    @stopped = press

    // If the units differ, the question gives both limits.
    @merge.note_limit_told(@saved, press.entered)
  }

  fn keep_own_route() {
    @merge.keep_own_route(@saved)
    @stopped = none
  }

  fn take_saved_route(press: Press) {
    entries = @merge.take_saved_route(@saved, press)

    // If its key has changed, the form resets its draft at the next draw. That would wipe these.
    await next_draw()
    @draft.set(entries)
    @stopped = none
  }

  <title>"Edit {@saved.name}"</title>
  <header>
    <h1>"Edit {@saved.name}"</h1>
    <RemoveButton trail={Trail { id, route: @saved }}/>
  </header>

  // The key stops Back or a reload from putting what was typed for one route into another.
  <TrailForm
    park={@park}
    route={edit @draft}
    save_label="Save"
    edits={edit @draft}
    key={(id, @merge.form_key)}
    on.submit={await save(form)}
  />
  if @stopped is some(press) {
    <RouteChoice
      park={@park}
      saved={@saved}
      press={press}
      on.keep_own={keep_own_route()}
      on.use_saved={await take_saved_route(press)}
      on.close={@stopped = none}
    />
  }
}

fn may_replace_limit(saved: Route, entered: Route) -> Bool {
  await dialog.confirm(
    "The limit is now {saved.limit_text()}",
    detail: "Someone else has changed the longest day's walk. Saving would replace it with {entered.limit_text()}.",
    accept: "Save anyway",
    decline: "Go back",
  )
}

view RemoveButton(trail: Trail) {
  live decision = calls.deciding_on(trail)

  fn remove() {
    if await dialog.confirm(
      "Remove {trail.route.name}?",
      detail: "Its camps and their closures will stay.",
      accept: "Remove",
      is_destructive: true,
    ) {
      await Server.trails.remove(@decision.seen)
      router.push("/trails")
    }
  }

  <button class="ghost danger" on.click={await remove()}>"Remove trail"</button>
}
