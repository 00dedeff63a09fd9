// Entering, changing and removing a trail in the editor. The other trail_editor_*.tests files have
// its warnings, leaving it, and what happens when a colleague saves meanwhile.
import random
import test_tabs { BrowserTab, css }
import server/scenarios
import ./fixtures {
  nights, open_editor, park_with_camps, park_with_trails, staffed_park, trail_cards,
}
import ./main { play }
import ./places
import ./trail_editor_leaving { was_asked }

with scenarios, test_tabs

test "an officer enters a trail, and is stopped by a leg that nobody could walk" {
  play(() => {
    park = park_with_camps()
    tab = park.officer.open_tab("/new-trail")
    for (label, text) in [
      ("Trail name", "Crest"),
      ("Longest day's walk", "12"),
      ("Starts at", "West"),
      ("Ends at", "East"),
    ] {
      tab.type(label, text)
    }

    tab.click("Add a camp before the end")
    tab.type("Camp 1", "Cedar")
    tab.type("Distance to the end", "4.5")
    tab.click("Add a camp before camp 1")
    tab.type("Camp 1", "Aspen")
    tab.type("Distance to camp 1", "5")
    tab.type("Distance to camp 2", "12.1")
    tab.click("Add trail")
    expect tab.is_visible(
      "Aspen to Cedar is 12.1 mi, which is more than a day's walk even with every camp open."
    )

    tab.type("Distance to camp 2", "12")
    tab.click("Add trail")
    expect trail_cards(tab) == ["Crest", "21.5 mi · 2 camps · up to 12.0 mi a day"]

    tab.click("Add a trail")
    expect tab.value("Longest day's walk") == "12.0"
  })
}

fn add_row(tab: BrowserTab, number: Int, miles: Int) {
  tab.click("Add a camp before the end")
  tab.type("Distance to camp {number}", "{miles}")
}

test "an officer adds a missing camp from the editor, and carries on with the trail" {
  play(() => {
    park = park_with_trails()
    tab = park.officer.open_tab("/new-trail")
    tab.type("Trail name", "Ridge")
    tab.type("Longest day's walk", "10")
    tab.type("Starts at", "Gate")
    for i, camp in ["Aspen", "Elm", "Dune"] {
      add_row(tab, i + 1, i + 2)
      tab.type("Camp {i + 1}", camp)
    }

    add_row(tab, 4, 5)
    expect tab.has_text(css("form"), "press “Add a camp here” and then “New camp”.")
    tab.click("New camp for camp 4")
    tab.type("District", "South")
    tab.type("Name", "elm")
    tab.click("Add camp")
    expect tab.has_text(css("dialog"), "The name Elm is already in use.")
    tab.type("Name", "Fir")
    tab.click("Add camp")
    expect tab.is_focused("Camp 4")

    tab.type("Distance to the end", "1")
    tab.type("Ends at", "Lake")
    tab.click("Add trail")
    expect tab.address() == "/trails" and not was_asked(tab)
    expect trail_cards(tab)[2..4] == ["Ridge", "15.0 mi · 4 camps · up to 10.0 mi a day"]
    expect tab.texts(css("[aria-label='Along Ridge'] .name"))
      == ["Gate", "Aspen", "Elm", "Dune", "Fir", "Lake"]
    expect park.officer.send(Server.places.park())
        .camps_in(park.id("South"))
        .map(it => Text(it.name))
      == ["Cedar", "Dune", "Elm", "Fir"]
  })
}

test "an officer takes a camp off a trail, and then removes the trail" {
  play(() => {
    park = park_with_trails()
    tab = open_editor(park.officer, "Edit River")
    tab.click("Take out camp 2")
    tab.type("Distance to the end", "10")
    tab.type("Distances are in", "kilometers")
    tab.click("Save")
    expect trail_cards(tab)[2..] == ["River", "14.0 km · 1 camp · up to 10.0 km a day"]

    tab.visit("/trails/{park.id("River")}/edit")
    tab.click("Remove trail")
    tab.click("Remove")
    expect tab.texts(css("article h2")) == ["Crest"]
  })
}

// ## Distances
// The proofs take a trail's distances as they're saved, so a wrong one makes every verdict on that
// trail wrong.

// Where each camp really is, in miles along Crest. Elm isn't listed on it at first.
table Site | label: Str | mile: Int {
  aspen    | "Aspen"    | 5
  birch    | "Birch"    | 11
  elm      | "Elm"      | 13
  cedar    | "Cedar"    | 16
  dune     | "Dune"     | 22
}

const trail_length = 27

// The real distance to each listed camp from the stop before, and then to the end.
fn distances_between(listed: [Site]) -> List<Int> {
  miles: List<Int> = [0] + listed.map(site => site.mile) + [trail_length]
  List.filled_by(miles.size - 1, i => miles[i + 1] - miles[i])
}

// The officer trusts any distance that's already there.
fn fill_in_blanks(tab: BrowserTab, listed: [Site]) {
  for i, miles in distances_between(listed) {
    field = if i < listed.size { "Distance to camp {i + 1}" } else { "Distance to the end" }
    if tab.value(field).is_empty() { tab.type(field, "{miles}") }
  }
}

fn add_or_take_out(tab: BrowserTab, edit listed: List<Site>, site: Site) {
  position = listed.count(other => other.mile < site.mile)
  camp = "camp {position + 1}"
  if listed.has(site) {
    tab.click("Take out {camp}")
    _ = listed.remove(position)
  } else {
    tab.click("Add a camp before {if position < listed.size { camp } else { "the end" }}")
    tab.type("Camp {position + 1}", site.label)
    listed.insert(position, site)
  }
}

test "however camps are added and taken out, each distance that's saved is the real one" {
  set_time_limit(120s)
  var rng = random.new(each(0..16))
  edits = List.filled_by(1 + rng.below(8), _ => (Site.all[rng.below(5)], rng.below(2) == 0))
  play(() => {
    park = park_with_trails()
    tab = open_editor(park.officer)
    tab.type("Longest day's walk", "{trail_length}")
    var listed: List<Site> = [:aspen, :birch, :cedar, :dune]
    for (site, fills_in_now) in edits {
      add_or_take_out(tab, edit listed, site)
      if fills_in_now { fill_in_blanks(tab, listed) }
    }

    fill_in_blanks(tab, listed)
    tab.click("Save")
    saved = park.crest()
    expect saved.legs.map(leg => Text(leg.camp_id)) == listed.map(site => park.id(site.label))
    expect saved.legs.map(leg => leg.distance.units) + [saved.last_leg.units]
      == distances_between(listed).map(miles => miles * 10)
  })
}

test "two distances that are too long to be one are left for the officer to enter" {
  play(() => {
    park = park_with_trails()
    tab = open_editor(park.officer, "Edit River")
    for field in ["Distance to camp 2", "Distance to the end"] { tab.type(field, "150") }
    tab.click("Take out camp 2")
    expect tab.count(css(".itinerary select")) == 1 and tab.value("Distance to the end") == ""
  })
}

test "a trail that loses a camp is as long as it was, so visitors are told of the gap" {
  play(() => {
    (park, ann, _) = staffed_park()
    park.publish(park.plan(ann, "Birch", nights("07-01", "07-10")))
    tab = open_editor(park.officer)
    tab.click("Take out camp 1")
    tab.click("Save")
    tab.click("Save anyway")
    expect scenarios.anonymous().open_tab("/?date=2027-07-05").texts(css(".gap-text"))
      == ["West to Cedar is 16.0 mi with no open camp. A day's walk is 12.0 mi."]
  })
}
