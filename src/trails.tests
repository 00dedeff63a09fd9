import test_tabs { css }
import server/scenarios
import ../share/route { route_of }
import ./account { joined }
import ./fixtures {
  nights, open_editor, park_with_camps, park_with_trails, staffed_park, trail_cards,
}
import ./main { play }

with scenarios

test "an officer enters a trail, and is stopped by a leg that nobody could walk" with test_tabs {
  play(() => {
    park = park_with_camps()
    tab = park.officer.open_tab("/new-trail")
    for (label, text) in [
      ("Trail name", "Crest"),
      ("Longest day's walk", "12"),
      ("Starts at", "West"),
      ("Ends at", "East"),
    ] {
      tab.type(label, text)
    }

    tab.click("Add a camp before the end")
    tab.type("Camp 1", "Cedar")
    tab.type("Distance to the end", "4.5")
    tab.click("Add a camp before camp 1")
    tab.type("Camp 1", "Aspen")
    tab.type("Distance to camp 1", "5")
    tab.type("Distance to camp 2", "12.1")
    tab.click("Add trail")
    expect tab.is_visible(
      "Aspen to Cedar is 12.1 mi, which is more than a day's walk even with every camp open."
    )

    tab.type("Distance to camp 2", "12")
    tab.click("Add trail")
    expect trail_cards(tab) == ["Crest", "21.5 mi · 2 camps · up to 12.0 mi a day"]

    tab.click("Add a trail")
    expect tab.value("Longest day's walk") == "12.0"
  })
}

test "an officer takes a camp off a trail, and then removes the trail" with test_tabs {
  play(() => {
    park = park_with_trails()
    tab = open_editor(park.officer, "Edit River")
    tab.click("Take out camp 2")
    tab.type("Distance to the end", "10")
    tab.type("Distances are in", "kilometers")
    tab.click("Save")
    expect trail_cards(tab)[2..] == ["River", "14.0 km · 1 camp · up to 10.0 km a day"]

    tab.visit("/trails/{park.id("River")}/edit")
    tab.click("Remove trail")
    tab.click("Remove")
    expect tab.texts(css("article h2")) == ["Crest"]
  })
}

test "a trail that loses a camp is as long as it was, so visitors are told of the gap"
    with test_tabs {
  play(() => {
    (park, ann, _) = staffed_park()
    park.publish(park.plan(ann, "Birch", nights("07-01", "07-10")))
    tab = open_editor(park.officer)
    tab.click("Take out camp 1")
    tab.click("Save")
    tab.click("Save anyway")
    expect scenarios.anonymous().open_tab("/?date=2027-07-05").texts(css(".gap-text"))
      == ["West to Cedar is 16.0 mi with no open camp. A day's walk is 12.0 mi."]
  })
}

test "a trail needs its own name and camps that exist, which then can't be removed" {
  play(() => {
    park = park_with_trails()
    expect park.officer.send(Server.trails.add(route_of(12, [], 3))) fails e
      and e.message == "The name Crest is already in use."
    expect park.officer.send(Server.trails.add(route_of(12, [(3, "gone")], 3))) fails e
      and e.message == "That camp has been removed."

    expect park.remove_camp(park.id("Elm")) fails e
      and e.message == "That camp is on River. Take it off the trail first."
  })
}

test "neither a ranger nor an edit from an old screen can change a trail" {
  play(() => {
    park = park_with_trails()
    seen = park.crest()
    longer = Server.trails.change(park.id("Crest"), Edit.of(seen, Route { ..seen, day_limit: 20 }))
    expect joined("ann").send(longer) fails e and e.kind is :forbidden

    _ = park.officer.send(longer)
    shorter = Server.trails.change(park.id("Crest"), Edit.of(seen, Route { ..seen, day_limit: 9 }))
    expect park.officer.send(shorter) fails e and e.code == "changed_elsewhere"
  })
}

test "anyone sees each trail's stops and distances, and the camps that it can't do without"
    with test_tabs {
  play(() => {
    _ = park_with_trails()
    tab = scenarios.anonymous().open_tab("/trails")
    river = "[aria-label='Along River']"
    expect tab.texts(css("{river} .name")) == ["Bridge", "Cedar", "Elm", "Falls"]
    expect tab.texts(css("{river} .leg")) == ["4.0 mi", "5.0 mi", "6.0 mi"]
    expect tab.texts(css(".needed")) == ["Closing Elm would by itself make this trail unusable."]
    expect not tab.is_visible("Edit River") and not tab.is_visible("Add a trail")
  })
}
