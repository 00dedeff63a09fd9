// The form in which an officer enters a trail: its ends, its camps in order, and the distances
// between.
import editing { Draft }
import form_state
import icons { Icon }
import router
import widgets/dialog
import ../../share/park { Park }
import ../../share/route { Route, Unit }
import ./camp_forms { NewCampDialog }
import ./gap_question { GapQuestion }
import ./layout { Field }
import ./trail_legs { add_camp, take_out_camp }

// The screen passes `edits` and `on.submit`, since a draft has to be declared where `edits` is.
pub view TrailForm(park: Park, edit route: Draft<Route>, save_label: Str, ...form) {
  var new_camp_at: Size? = none

  <form id="trail" class="trail-form" ...>
    <RouteFields park={park} route={edit @route} on.new_camp={@new_camp_at = value}/>
    <footer>
      <button class="primary">{save_label}</button>
      <button type="button" on.click={router.push("/trails")}>"Cancel"</button>
    </footer>
  </form>
  <NewCamp park={park} route={edit @route} position={edit @new_camp_at}/>
  <GapQuestion/>
  <LeaveQuestion/>
}

view RouteFields(park: Park, edit route: Draft<Route>, on.new_camp: Size) {
  live symbol = (@route.unit.value() else Unit.miles).symbol

  fn insert_leg(position: Size) { add_camp(edit @route, position, Random.below(1 << 50)) }

  <Field label="Trail name" value={edit @route.name} required/>
  <div class="pair">
    <Field label="Longest day's walk" inputmode="decimal" value={edit @route.day_limit} required/>
    <label>
      "Distances are in"
      <select value={edit @route.unit}>
        for unit in Unit.all { <option value={unit.name}>{unit.name}</option> }
      </select>
    </label>
  </div>
  <p class="muted">
    "List the camps in order, with the distance between each two. If one isn't listed, press “Add a camp here” and then “New camp”."
  </p>
  <ol class="itinerary" tabindex="-1">
    <li>
      <div class="stop end-stop"><Field label="Starts at" value={edit @route.start} required/></div>
    </li>
    for i, leg in @route.legs {
      <li>
        <LegRow
          symbol={@symbol}
          to="camp {i + 1}"
          value={edit @route.legs[i].distance}
          on.insert={insert_leg(i)}
        />
        <div class="stop row">
          <div>
            <select
              id="camp-{i}"
              aria-label="Camp {i + 1}"
              value={edit @route.legs[i].camp_id}
              required
            >
              <CampOptions park={park}/>
            </select>
          </div>
          if leg.camp_id.value() is none {
            <button type="button" aria-label="New camp for camp {i + 1}" on.click={on.new_camp(i)}>
              "New camp"
            </button>
          }
          <button
            type="button"
            class="ghost icon"
            aria-label="Take out camp {i + 1}"
            on.click={take_out_camp(edit @route, i)}
          >
            <Icon name={icons.x}/>
          </button>
        </div>
      </li>
    }
    <li>
      <LegRow
        symbol={@symbol}
        to="the end"
        value={edit @route.last_leg}
        on.insert={insert_leg(@route.legs.size)}
      />
      <div class="stop end-stop"><Field label="Ends at" value={edit @route.finish} required/></div>
    </li>
  </ol>
}

view LegRow(symbol: Str, to: Str, on.insert, ...input) {
  <div class="leg row">
    <div>
      <span class="input">
        <input aria-label="Distance to {to}" inputmode="decimal" required .../><span>{symbol}</span>
      </span>
    </div>
    <button
      type="button"
      class="ghost small"
      aria-label="Add a camp before {to}"
      on.click={on.insert()}
    >
      <Icon name={icons.plus}/>"Add a camp here"
    </button>
  </div>
}

view CampOptions(park: Park) {
  <option value="">"Choose a camp"</option>
  for district in park.districts {
    <optgroup label={district.name}>
      for camp in park.camps_in(district.id) { <option value={camp.id}>{camp.name}</option> }
    </optgroup>
  }
}

// Adds a camp to the park, for the row at `position`. It has a form of its own, so it's drawn
// outside the trail's.
view NewCamp(park: Park, edit route: Draft<Route>, edit position: Size?) {
  row = @position else return

  <NewCampDialog
    park={park}
    on.add={
      @route.legs[row].camp_id.set(value)
      @position = none
      Window.focus("camp-{row}")
    }
    on.close={@position = none}
  />
}

const leave_question = "Leave without saving this trail?"

// Rule 22. This doesn't stop the moves that code makes, after a save or on Cancel.
view LeaveQuestion() {
  live leaving = router.hold_before_leaving(form_state.is_dirty("trail"), leave_question)

  if not @leaving.is_held { return }
  <dialog.AlertDialog aria-label={leave_question} on.close={@leaving.cancel()}>
    <div class="stack">
      <h2>{leave_question}</h2>
      <p>"What you've entered will be lost."</p>
      <div class="row">
        <button class="end" autofocus on.click={@leaving.cancel()}>"Stay"</button>
        <button class="danger" on.click={@leaving.go_on()}>"Leave"</button>
      </div>
    </div>
  </dialog.AlertDialog>
}
