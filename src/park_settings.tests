import test_tabs
import server/scenarios { anonymous, wait }
import ../share/days { day_of }
import ./account { signed_in }
import ./main { play }
import ./places

with scenarios

test "today is the date in the park's own time zone" with test_tabs {
  set_time_limit(120s)
  play(() => {
    tab = signed_in("admin").open_tab("/park")
    expect tab.is_visible("Today in the park is Mar 1, 2027.")

    // It's 09:00 in UTC, and an hour before midnight in Hawaii.
    tab.type("Park name", "Haleakalā")
    tab.type("Time zone", "Pacific/Honolulu")
    tab.click("Save settings")
    expect tab.is_visible("Today in the park is Feb 28, 2027.")
    wait(1h)
    park = anonymous().send(Server.places.park())
    expect park.name == "Haleakalā" and park.today == day_of("2027-03-01")
  })
}

test "a time zone has to exist" {
  play(() => {
    officer = signed_in("admin")
    saved = officer.send(Server.park_settings.details())
    change = Edit.of(saved, Details { ..saved, time_zone: "Mars/Olympus" })
    expect officer.send(Server.park_settings.change(change)) fails e
      and e.message == "There's no such time zone."
  })
}
