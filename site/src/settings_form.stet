// The park's name and time zone.
import editing { Draft }
import text_search
import widgets/combobox
import widgets/toasts
import ../../share/days { Day }
import ../../src/park_settings { Details }
import ./layout { Field }

pub view SettingsForm(details: Details, today: Day) {
  var draft = Draft.of(details)
  var search = ""
  live zones = Server.park_settings.time_zones()
  live matches = @zones.map(
    names => names.map(zone_option).filter(zone => text_search.contains(zone.label, @search))
  )

  <form
    class="short-form"
    edits={edit @draft}
    key={1}
    on.submit={
      await Server.park_settings.change(form)
      toasts.show("Saved.", kind: :success)
    }
  >
    <Field label="Park name" value={edit @draft.name} required/>
    <div>
      <label>
        "Time zone"
        <combobox.SelectField
          value={edit @draft.time_zone}
          options={@matches}
          saved={details.time_zone.map(zone_option)}
          placeholder="UTC"
          on.search={@search = value}
        />
      </label>
    </div>
    <p class="muted">"Today in the park is {days.text(today)}."</p>
    <footer><button>"Save settings"</button></footer>
  </form>
}

fn zone_option(name: Text) -> combobox.Option {
  combobox.Option { value: name, label: name.replace("_", " ") }
}
