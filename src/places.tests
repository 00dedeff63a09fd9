import test_tabs { css }
import server/scenarios { anonymous }
import ./account { signed_in }
import ./main { play }
import ./people { invited }

with scenarios

test "an officer adds, renames and removes districts" with test_tabs {
  play(() => {
    tab = signed_in("admin").open_tab("/park")
    for name in ["South", "North", " south"] {
      tab.type("New district", name)
      tab.click("Add district")
    }

    expect tab.is_visible("The name South is already in use.")
    expect tab.texts(css("article h2")) == ["North", "South"]

    tab.click("Rename North")
    tab.type("Name", "West")
    tab.click("Save")
    expect tab.texts(css("article h2")) == ["South", "West"]

    tab.click("Remove South")
    tab.click("Remove")
    expect tab.texts(css("article h2")) == ["West"]
  })
}

test "anyone can read the park, but only an officer can change it" with test_tabs {
  play(() => {
    _ = signed_in("admin").send(Server.places.add_district("North"))
    expect anonymous().send(Server.places.park()).districts.size == 1
    adding = Server.places.add_district("South")
    expect anonymous().send(adding) fails e and e.kind is :signed_out

    ann = invited("ann")
    expect ann.send(adding) fails e and e.message == "You don't have permission to do that."
    expect ann.open_tab("/park").is_visible("You don't have permission to do that.")
  })
}

test "an officer adds a camp, moves it to another district, and removes it" with test_tabs {
  play(() => {
    officer = signed_in("admin")
    for name in ["North", "South"] { _ = officer.send(Server.places.add_district(name)) }
    tab = officer.open_tab("/park")
    (north, south) = (css("[aria-label=North] li"), css("[aria-label=South] li"))
    for name in ["Pine Flat", "Elk Lake", "ELK LAKE"] {
      tab.type("New camp in North", name)
      tab.click("Add camp to North")
    }

    expect tab.is_visible("The name Elk Lake is already in use.")
    expect tab.texts(north) == ["Elk Lake", "Pine Flat"]

    tab.click("Edit Elk Lake")
    tab.type("District", "South")
    tab.click("Save")
    expect tab.texts(north) == ["Pine Flat"] and tab.texts(south) == ["Elk Lake"]

    tab.click("Remove South")
    tab.click("Remove")
    expect tab.has_text(css("body"), "That district still has camps.")
    tab.click("Remove Elk Lake")
    tab.click("Remove")
    expect tab.count(south) == 0
  })
}

test "a camp can't be added to a district that has just been removed" {
  play(() => {
    officer = signed_in("admin")
    id = officer.send(Server.places.add_district("North"))
    officer.send(Server.places.remove_district(Seen.of(District { id, name: "North" })))
    expect officer.send(Server.places.add_camp(id, "Elk Lake")) fails e
      and e.message == "That district has been removed."
  })
}
