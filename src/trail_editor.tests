// The trail editor against the ground. The proofs take a trail's distances as they're saved, so a
// wrong one makes every verdict on that trail wrong.
import random
import test_tabs { BrowserTab, css }
import server/scenarios
import ./fixtures { open_editor, park_with_trails }
import ./main { play }

// Where each camp really is, in miles along Crest. Elm isn't listed on it at first.
table Site | label: Str | mile: Int {
  aspen    | "Aspen"    | 5
  birch    | "Birch"    | 11
  elm      | "Elm"      | 13
  cedar    | "Cedar"    | 16
  dune     | "Dune"     | 22
}

const trail_length = 27

// The real distance to each listed camp from the stop before, and then to the end.
fn distances_between(listed: [Site]) -> List<Int> {
  miles: List<Int> = [0] + listed.map(site => site.mile) + [trail_length]
  List.filled_by(miles.size - 1, i => miles[i + 1] - miles[i])
}

// The officer trusts any distance that's already there.
fn fill_in_blanks(tab: BrowserTab, listed: [Site]) {
  for i, miles in distances_between(listed) {
    field = if i < listed.size { "Distance to camp {i + 1}" } else { "Distance to the end" }
    if tab.value(field).is_empty() { tab.type(field, "{miles}") }
  }
}

fn add_or_take_out(tab: BrowserTab, edit listed: List<Site>, site: Site) {
  position = listed.count(other => other.mile < site.mile)
  camp = "camp {position + 1}"
  if listed.has(site) {
    tab.click("Take out {camp}")
    _ = listed.remove(position)
  } else {
    tab.click("Add a camp before {if position < listed.size { camp } else { "the end" }}")
    tab.type("Camp {position + 1}", site.label)
    listed.insert(position, site)
  }
}

test "however camps are added and taken out, each distance that's saved is the real one"
    with scenarios, test_tabs {
  set_time_limit(120s)
  var rng = random.new(each(0..16))
  edits = List.filled_by(1 + rng.below(8), _ => (Site.all[rng.below(5)], rng.below(2) == 0))
  play(() => {
    park = park_with_trails()
    tab = open_editor(park.officer)
    tab.type("Longest day's walk", "{trail_length}")
    var listed: List<Site> = [:aspen, :birch, :cedar, :dune]
    for (site, fills_in_now) in edits {
      add_or_take_out(tab, edit listed, site)
      if fills_in_now { fill_in_blanks(tab, listed) }
    }

    fill_in_blanks(tab, listed)
    tab.click("Save")
    saved = park.crest()
    expect saved.legs.map(leg => Text(leg.camp_id)) == listed.map(site => park.id(site.label))
    expect saved.legs.map(leg => leg.distance.units) + [saved.last_leg.units]
      == distances_between(listed).map(miles => miles * 10)
  })
}

test "two distances that are too long to be one are left for the officer to enter"
    with scenarios, test_tabs {
  play(() => {
    park = park_with_trails()
    tab = open_editor(park.officer, "Edit River")
    for field in ["Distance to camp 2", "Distance to the end"] { tab.type(field, "150") }
    tab.click("Take out camp 2")
    expect tab.count(css(".itinerary select")) == 1 and tab.value("Distance to the end") == ""
  })
}
