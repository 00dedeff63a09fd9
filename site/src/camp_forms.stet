// Adding, changing and removing a camp.
import calls
import editing { Draft }
import icons { Icon }
import widgets/dialog
import ../../share/park { Camp, District, Park }
import ../../src/places { CampDetails }
import ./layout { Field }

pub view NewCampForm(district: District) {
  <form
    class="row"
    key={district.id}
    on.submit={
      _ = await Server.places.add_camp(district.id, form)
      form.reset()
    }
  >
    <div>
      <input name="name" aria-label="New camp in {district.name}" placeholder="New camp" required/>
    </div>
    <button aria-label="Add camp to {district.name}">"Add"</button>
  </form>
}

// Adds a camp from the trail editor. `on.add` gets the new camp's id.
pub view NewCampDialog(park: Park, on.add: Text, on.close) {
  <dialog.Dialog aria-label="New camp" on.close={on.close()}>
    <form on.submit={on.add(await Server.places.add_camp(form))}>
      <h2>"New camp"</h2>
      <Field label="Name" name="name" required autofocus autocomplete="off"/>
      <label>
        "District"
        <select name="district_id" required>
          <option value="">"Choose a district"</option>
          for district in park.districts { <option value={district.id}>{district.name}</option> }
        </select>
      </label>
      <p class="muted">"It's added to the park now, whether or not you save the trail."</p>
      <footer>
        <button class="primary">"Add camp"</button>
        <button type="button" on.click={on.close()}>"Cancel"</button>
      </footer>
    </form>
  </dialog.Dialog>
}

pub view CampRow(park: Park, camp: Camp) {
  live decision = calls.deciding_on(camp)
  var is_editing = false

  <li>
    <div>{camp.name}</div>
    <button class="ghost icon small" aria-label="Edit {camp.name}" on.click={@is_editing = true}>
      <Icon name={icons.pencil}/>
    </button>
    <button
      class="ghost icon small"
      aria-label="Remove {camp.name}"
      on.click={
        if await dialog.confirm("Remove {camp.name}?", accept: "Remove", is_destructive: true) {
          await Server.places.remove_camp(@decision.seen)
        }
      }
    >
      <Icon name={icons.trash}/>
    </button>
    if @is_editing {
      <CampEditor park={park} camp={camp} on.close={@is_editing = false}/>
    }
  </li>
}

view CampEditor(park: Park, camp: Camp, on.close) {
  var draft = Draft.of(CampDetails { name: camp.name, district_id: camp.district_id })

  <dialog.Dialog aria-label="Edit a camp" on.close={on.close()}>
    <form
      edits={edit @draft}
      key={camp.id}
      on.submit={
        await Server.places.change_camp(camp.id, form)
        on.close()
      }
    >
      <h2>"Edit a camp"</h2>
      <Field label="Name" value={edit @draft.name} required autofocus/>
      <label>
        "District"
        <select value={edit @draft.district_id}>
          for district in park.districts { <option value={district.id}>{district.name}</option> }
        </select>
      </label>
      <p class="muted">"A camp's closures move with it to another district."</p>
      <footer>
        <button class="primary">"Save"</button>
        <button type="button" on.click={on.close()}>"Cancel"</button>
      </footer>
    </form>
  </dialog.Dialog>
}
