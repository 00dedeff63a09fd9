// Rule 20: a trail's name and limit, when a colleague saves while an officer is editing.
import random
import test_tabs { BrowserTab, css }
import server/scenarios { anonymous }
import ../share/route { Length, Route }
import ./fixtures { nights, open_editor, park_with_trails, staffed_park, TestPark }
import ./main { play }

with scenarios, test_tabs

fn park_with_birch_closed() -> TestPark {
  (park, ann, _) = staffed_park()
  park.publish(park.plan(ann, "Birch", nights("07-01", "07-10")))
  park
}

test "a name and a limit that are saved while the warning is open outlast either choice of route" {
  play(() => {
    park = park_with_birch_closed()
    tab = open_editor(park.officer)
    tab.type("Distance to camp 2", "7.5")
    tab.click("Save")
    park.colleague_saves(it => Route { ..it, name: "Divide", day_limit: 10, last_leg: 5.5 })
    tab.click("Save anyway")
    if each(true, false) {
      tab.click("Take the saved route")
      fields = ["Trail name", "Longest day's walk", "Distance to camp 2", "Distance to the end"]
      expect fields.map(field => tab.value(field)) == ["Divide", "10.0", "6.0", "5.5"]
      tab.click("Save")
      expect park.crest_text()
        == "Divide, 10 mi: West -5- Aspen -6- Birch -5- Cedar -6- Dune -5.5- East"
      expect anonymous().open_tab("/?date=2027-07-05").texts(css(".gap-text"))
        == ["Aspen to Cedar is 11.0 mi with no open camp. A day's walk is 10.0 mi."]
    } else {
      for button in ["Keep my route", "Save", "Save"] { tab.click(button) }
      expect park.crest_text()
        == "Divide, 10 mi: West -5- Aspen -7.5- Birch -5- Cedar -6- Dune -5- East"
    }

    expect tab.address() == "/trails"
  })
}

test "a limit that's saved while an officer is asked which route to keep isn't undone" {
  play(() => {
    park = park_with_trails()
    tab = open_editor(park.officer)
    tab.type("Trail name", "Skyline")
    tab.type("Distance to camp 2", "7")
    park.colleague_saves(it => Route { ..it, last_leg: 5.5 })
    tab.click("Save")
    park.colleague_saves(it => Route { ..it, day_limit: 10 })
    tab.click("Take the saved route")
    tab.click("Save")
    expect park.crest_text()
      == "Skyline, 10 mi: West -5- Aspen -6- Birch -5- Cedar -6- Dune -5.5- East"
  })
}

test "a limit that's saved in miles doesn't get into a form that's in kilometers" {
  play(() => {
    park = park_with_trails()
    tab = open_editor(park.officer)
    tab.type("Distances are in", "kilometers")
    tab.type("Distance to camp 1", "8")
    park.colleague_saves(it => Route { ..it, day_limit: 14 })
    expect tab.value("Longest day's walk") == "12.0"
    expect tab.value("Distances are in") == "kilometers"

    theirs = "Crest, 14 mi: West -5- Aspen -6- Birch -5- Cedar -6- Dune -5- East"
    for (answer, saved) in [
      ("Go back", copy theirs),
      ("Save anyway", "Crest, 12 km: West -8- Aspen -6- Birch -5- Cedar -6- Dune -5- East"),
    ] {
      tab.click("Save")
      expect tab.is_visible("The limit is now 14 miles")
      expect tab.has_text(css("dialog"), "Saving would replace it with 12 kilometers.")
      expect park.crest_text() == theirs
      tab.click(answer)
      expect park.crest_text() == saved
    }
  })
}

test "the first press says what the limit is now, even if that's saved while it's on its way" {
  play(() => {
    park = park_with_trails()
    tab = open_editor(park.officer)
    tab.type("Distances are in", "kilometers")
    tab.type("Distance to camp 1", "8")
    tab.set_network(:late_request(1s))
    tab.click("Save")
    park.colleague_saves(it => Route { ..it, day_limit: 14 })
    expect tab.texts(css(".form-error")) == [
      "Nothing was saved. The limit is now 14 miles. Save again to replace it with 12 kilometers.",
    ]
    expect park.crest_text() == "Crest, 14 mi: West -5- Aspen -6- Birch -5- Cedar -6- Dune -5- East"
    tab.click("Save")
    expect park.crest_text() == "Crest, 12 km: West -8- Aspen -6- Birch -5- Cedar -6- Dune -5- East"
  })
}

test "a limit in miles does get into a form that stays in miles, or goes back to them" {
  play(() => {
    park = park_with_trails()
    tab = open_editor(park.officer)
    tab.type("Distances are in", each("miles", "kilometers"))
    tab.type("Distance to camp 1", "8")
    park.colleague_saves(it => Route { ..it, day_limit: 14 })
    tab.type("Distances are in", "miles")
    for _ in 0..2 { tab.click("Save") }
    expect park.crest_text() == "Crest, 14 mi: West -8- Aspen -6- Birch -5- Cedar -6- Dune -5- East"
  })
}

// ## Whatever a colleague saves, and whenever

type Part = name | limit | distance | unit

// No value comes twice, so a message that has one is about that change.
fn changed(route: Route, part: Part, turn: Int) -> Route {
  match part {
    :name => Route { ..route, name: "Divide {turn}." }
    :limit => Route { ..route, day_limit: Length.units(121 + turn) }
    :distance => Route { ..route, last_leg: Length.units(41 + turn) }
    :unit => Route { ..route, unit: :kilometers, day_limit: Length.units(191 + turn) }
  }
}

// Answers whatever is being asked by going on, or else presses Save. Returns what was being said.
fn go_on(tab: BrowserTab, choice: Str) -> Text {
  said = tab.texts(css("dialog, .field-error, .form-error")).join(" ")
  keep_mine = ["form > :first-child", ".pair"].map(it => css("{it} button", text: "Keep mine"))
  buttons: List<Text> = ["Save anyway", choice, "Take the saved route"] + keep_mine
  tab.click(buttons.first_where(button => tab.is_visible(button)) else "Save")
  said
}

// The officer presses on until their trail is saved, and the colleague may change these parts
// before each of the first few presses. Returns each trail that was saved before theirs, and all
// that they were told.
fn press_on(
  park: TestPark,
  tab: BrowserTab,
  parts: [Part],
  edit rng: random.Rng,
) -> (List<Route>, Text) {
  choice = if rng.below(3) == 0 { "Keep my route" } else { "Take the saved route" }
  var earlier: List<Route> = [park.crest()], told = ""
  for turn in 0..20 {
    if tab.address() == "/trails" { break }
    var theirs = park.crest()
    for part in parts {
      if turn < 4 and rng.below(3) == 0 { theirs = changed(theirs, part, turn) }
    }

    if theirs != park.crest() {
      park.colleague_saves(_ => theirs)
      earlier.push(theirs)
    }

    told += go_on(tab, choice)
  }

  expect tab.address() == "/trails"
  (earlier, told)
}

fn check_was_told(earlier: [Route], saved: Route, told: Str) {
  (opened, theirs) = (earlier[0], earlier[earlier.size - 1])
  if theirs.name != opened.name and theirs.name != saved.name { expect told.contains(theirs.name) }
  if theirs.day_limit != opened.day_limit and theirs.day_limit != saved.day_limit {
    expect told.contains("{theirs.day_limit}")
  }
}

test "an officer replaces a colleague's name or limit only with their own, and after being told" {
  set_time_limit(5m)
  var rng = random.new(each(0..48))
  (types_name, types_limit) = (rng.below(2) == 0, rng.below(2) == 0)
  play(() => {
    park = park_with_birch_closed()
    tab = open_editor(park.officer)
    tab.type("Distance to camp 2", "7.5")  // This gets a warning.
    if types_name { tab.type("Trail name", "Skyline") }
    if types_limit { tab.type("Longest day's walk", "11.5") }

    (earlier, told) = press_on(park, tab, [:name, :limit, :distance], edit rng)
    (theirs, saved) = (earlier[earlier.size - 1], park.crest())
    expect saved.name == if types_name { "Skyline" } else { theirs.name }
    expect saved.day_limit == if types_limit { 11.5 } else { theirs.day_limit }
    check_was_told(earlier, saved, told)
  })
}

test "whoever changes the unit, the limit that's saved is one that somebody entered in that unit" {
  set_time_limit(5m)
  var rng = random.new(each(0..48))
  (converts, types_limit) = (rng.below(3) > 0, rng.below(2) == 0)
  parts = if converts and rng.below(2) == 0 { [Part.name, :limit][..] } else { Part.all[..] }
  play(() => {
    park = park_with_birch_closed()
    tab = open_editor(park.officer)
    tab.type("Distance to camp 2", "7.5")
    if converts { tab.type("Distances are in", "kilometers") }
    if types_limit { tab.type("Longest day's walk", "11.5") }
    own = "{tab.value("Longest day's walk")} {tab.value("Distances are in")}"

    (earlier, told) = press_on(park, tab, parts, edit rng)
    (theirs, saved) = (earlier[earlier.size - 1], park.crest())
    entered: List<Text> = earlier.map(it => "{it.day_limit} {it.unit.name}") + [own]
    expect entered.has("{saved.day_limit} {saved.unit.name}")
    if saved.unit == theirs.unit and not types_limit { expect saved.day_limit == theirs.day_limit }
    check_was_told(earlier, saved, told)
  })
}
