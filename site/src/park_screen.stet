// Where an officer enters the districts and their camps.
import calls
import editing { Draft }
import icons { Icon }
import widgets/dialog
import ../../share/park { District, Park }
import ../../src/park_settings
import ../../src/places
import ../../src/sample
import ./camp_forms { CampRow, NewCampForm }
import ./layout { Field, Shell }
import ./settings_form { SettingsForm }

view ParkScreen() at "/park" in Shell {
  live park = await Server.places.park()
  live settings = await Server.park_settings.details()

  <title>"Park"</title>
  <header>
    <hgroup>
      <h1>"Districts and camps"</h1><p>"Each camp is rested by its district's rangers."</p>
    </hgroup>
    <NewDistrictForm/>
  </header>
  if @park.districts.is_empty() {
    <div class="empty">
      <p>
        "Add the districts and their camps here. Then enter the trails, and invite the rangers."
      </p>
      <button on.click={await Server.sample.load()}>"Load a sample park"</button>
    </div>
  }
  <div class="cards">
    for district in @park.districts { <DistrictCard park={@park} district={district}/> }
  </div>
  <section>
    <h2>"Settings"</h2>
    <SettingsForm details={@settings} today={@park.today}/>
  </section>
}

view NewDistrictForm() {
  <form
    class="row"
    on.submit={
      _ = await Server.places.add_district(form)
      form.reset()
    }
  >
    <div><input name="name" aria-label="New district" placeholder="New district" required/></div>
    <button class="primary">"Add district"</button>
  </form>
}

view DistrictCard(park: Park, district: District) {
  live decision = calls.deciding_on(district)
  var is_editing = false

  <article class="card stack" aria-label={district.name}>
    <header class="row">
      <h2>{district.name}</h2>
      <button
        class="ghost icon small end"
        aria-label="Rename {district.name}"
        on.click={@is_editing = true}
      >
        <Icon name={icons.pencil}/>
      </button>
      <button
        class="ghost icon small"
        aria-label="Remove {district.name}"
        on.click={
          if await dialog.confirm(
            "Remove {district.name}?",
            accept: "Remove",
            is_destructive: true,
          ) {
            await Server.places.remove_district(@decision.seen)
          }
        }
      >
        <Icon name={icons.trash}/>
      </button>
    </header>
    <ul class="list" tabindex="-1">
      for camp in park.camps_in(district.id) { <CampRow park={park} camp={camp}/> }
    </ul>
    <NewCampForm district={district}/>
    if @is_editing {
      <DistrictEditor district={district} on.close={@is_editing = false}/>
    }
  </article>
}

view DistrictEditor(district: District, on.close) {
  var draft = Draft.of(district.name)

  <dialog.Dialog aria-label="Rename a district" on.close={on.close()}>
    <form
      edits={edit @draft}
      key={district.id}
      on.submit={
        await Server.places.rename_district(district.id, form)
        on.close()
      }
    >
      <h2>"Rename a district"</h2>
      <Field label="Name" value={edit @draft} required autofocus/>
      <footer>
        <button class="primary">"Save"</button>
        <button type="button" on.click={on.close()}>"Cancel"</button>
      </footer>
    </form>
  </dialog.Dialog>
}
