// Where an officer enters a trail: its ends, its camps in order, and the distances between.
import calls
import editing { Draft }
import icons { Icon }
import router
import widgets/dialog
import ../../share/park { Park, Trail }
import ../../share/route { Distance, Leg, Route, Unit }
import ../../src/account
import ../../src/places
import ../../src/trails
import ./layout { Field, Shell }

view NewTrail() at "/new-trail" in Shell {
  live park = await Server.places.park()
  live me = await Server.account.me()

  // A park's trails mostly share a unit and a limit. Ids sort by age.
  live newest = @park.trails.max_by(trail => trail.id)?.route
  var draft = Draft<Route>.blank().preset((edit new) => {
    new.unit.set(@newest?.unit else :miles)
    if @newest is some(newest) { new.day_limit.set(newest.day_limit) }
  })

  <title>"Add a trail"</title>
  if @me?.is_officer != true {
    <h1>"Only a permit officer can add a trail."</h1>
    return
  }

  <h1>"Add a trail"</h1>
  <form
    class="trail-form"
    edits={edit @draft}
    key={1}
    on.submit={
      _ = await Server.trails.add(form)
      router.push("/trails")
    }
  >
    <RouteFields park={@park} route={edit @draft}/>
    <footer>
      <button class="primary">"Add trail"</button>
      <button type="button" on.click={router.push("/trails")}>"Cancel"</button>
    </footer>
  </form>
}

view EditTrail(id: Text) at "/trails/{id}/edit" in Shell {
  live park = await Server.places.park()
  live saved = await Server.trails.route(id)
  live decision = calls.deciding_on(Trail { id, route: @saved })
  var draft = Draft.of(@saved)

  <title>"Edit {@saved.name}"</title>
  <header>
    <h1>"Edit {@saved.name}"</h1>
    <button
      class="ghost danger"
      on.click={
        detail = "Its camps and their closures will stay."
        if await dialog.confirm(
          "Remove {@saved.name}?",
          detail: detail,
          accept: "Remove",
          is_destructive: true,
        ) {
          await Server.trails.remove(@decision.seen)
          router.push("/trails")
        }
      }
    >
      "Remove trail"
    </button>
  </header>
  <form
    class="trail-form"
    edits={edit @draft}
    key={id}
    on.submit={
      await Server.trails.change(id, form)
      router.push("/trails")
    }
  >
    <RouteFields park={@park} route={edit @draft}/>
    <footer>
      <button class="primary">"Save"</button>
      <button type="button" on.click={router.push("/trails")}>"Cancel"</button>
    </footer>
  </form>
}

// A distance belongs to a pair of neighboring stops, so adding a camp or taking one out also
// changes the walk to the stop after it. `position` counts the camps from 0, and then the finish.

fn distance_to(route: Draft<Route>, position: Size) -> Distance? {
  if position < route.legs.size {
    route.legs[position].distance.value()
  } else {
    route.last_leg.value()
  }
}

// With none, it's left blank for the officer to enter.
fn set_distance_to(edit route: Draft<Route>, position: Size, distance: Distance?) {
  edit field = if position < route.legs.size {
    route.legs[position].distance
  } else {
    route.last_leg
  }

  if distance is some(known) { field.set(known) } else { editing.enter(edit field, "") }
}

fn add_camp(edit route: Draft<Route>, position: Size, id: Int) {
  set_distance_to(edit route, position, none)
  var leg = Draft<Leg>.blank()
  leg.id.set(id)
  route.legs.insert(position, leg)
}

fn take_out_camp(edit route: Draft<Route>, position: Size) {
  joined = match (distance_to(route, position), distance_to(route, position + 1)) {
    (some(before), some(after)) => Distance.of(before + after)
    else => none
  }

  _ = route.legs.remove(position)
  set_distance_to(edit route, position, joined)
}

view RouteFields(park: Park, edit route: Draft<Route>) {
  live symbol = (@route.unit.value() else Unit.miles).symbol

  fn insert_leg(position: Size) { add_camp(edit @route, position, Random.below(1 << 50)) }

  <Field label="Trail name" value={edit @route.name} required/>
  <div class="pair">
    <Field label="Longest day's walk" inputmode="decimal" value={edit @route.day_limit} required/>
    <label>
      "Distances are in"
      <select value={edit @route.unit}>
        for unit in Unit.all { <option value={unit.name}>{unit.name}</option> }
      </select>
    </label>
  </div>
  <p class="muted">
    "List the camps in order, with the distance between each two. New camps are added under Park."
  </p>
  <ol class="itinerary" tabindex="-1">
    <li>
      <div class="stop end-stop"><Field label="Starts at" value={edit @route.start} required/></div>
    </li>
    for i, leg in @route.legs {
      <li>
        <LegRow
          symbol={@symbol}
          to="camp {i + 1}"
          value={edit @route.legs[i].distance}
          on.insert={insert_leg(i)}
        />
        <div class="stop row">
          <div>
            <select aria-label="Camp {i + 1}" value={edit @route.legs[i].camp_id} required>
              <CampOptions park={park}/>
            </select>
          </div>
          <button
            type="button"
            class="ghost icon"
            aria-label="Take out camp {i + 1}"
            on.click={take_out_camp(edit @route, i)}
          >
            <Icon name={icons.x}/>
          </button>
        </div>
      </li>
    }
    <li>
      <LegRow
        symbol={@symbol}
        to="the end"
        value={edit @route.last_leg}
        on.insert={insert_leg(@route.legs.size)}
      />
      <div class="stop end-stop"><Field label="Ends at" value={edit @route.finish} required/></div>
    </li>
  </ol>
}

view LegRow(symbol: Str, to: Str, on.insert, ...input) {
  <div class="leg row">
    <div>
      <span class="input">
        <input aria-label="Distance to {to}" inputmode="decimal" required .../><span>{symbol}</span>
      </span>
    </div>
    <button
      type="button"
      class="ghost small"
      aria-label="Add a camp before {to}"
      on.click={on.insert()}
    >
      <Icon name={icons.plus}/>"Add a camp here"
    </button>
  </div>
}

view CampOptions(park: Park) {
  <option value="">"Choose a camp"</option>
  for district in park.districts {
    <optgroup label={district.name}>
      for camp in park.camps_in(district.id) { <option value={camp.id}>{camp.name}</option> }
    </optgroup>
  }
}
