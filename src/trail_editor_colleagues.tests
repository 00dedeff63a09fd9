// The trail editor, when a colleague saves the trail while an officer is editing it.
import random
import test_tabs { BrowserTab, css }
import server/scenarios { anonymous, TestClient, wait }
import ../share/route { Length, Route }
import ./fixtures { nights, open_editor, park_with_trails, staffed_park, TestPark, trail_cards }
import ./main { play }
import ./people { invited }

with scenarios, test_tabs

fn second_officer() -> TestClient { invited("olive", :officer) }

// ## The route (rule 13)

const stopped = "Someone else has changed this route"

test "of two officers who take out neighboring camps, the second chooses one whole route" {
  play(() => {
    park = park_with_trails()
    (first, second) = (open_editor(park.officer), open_editor(second_officer()))
    has_begun = each(true, false)
    first.click("Take out camp 2")
    if has_begun { second.click("Take out camp 3") }
    first.click("Save")
    wait(5s)
    if not has_begun { second.click("Take out camp 3") }
    second.click("Save")

    without_birch = "Crest, 12 mi: West -5- Aspen -11- Cedar -6- Dune -5- East"
    expect second.is_visible(stopped) and park.crest_text() == without_birch
    expect second.texts(css("dialog :is(h3, .name)")) == [
      "The saved route, 27.0 mi", "West", "Aspen", "Cedar", "Dune", "East",
      "Your route, 27.0 mi", "West", "Aspen", "Birch", "Dune", "East",
    ]

    (choice, route) = each(
      ("Keep my route", "Crest, 12 mi: West -5- Aspen -6- Birch -11- Dune -5- East"),
      ("Take the saved route", without_birch),
    )
    second.click(choice)
    second.click("Save")
    expect second.address() == "/trails" and park.crest_text() == route
  })
}

test "a camp that one officer adds doesn't get into the route that another keeps" {
  play(() => {
    park = park_with_trails()
    (first, second) = (open_editor(park.officer), open_editor(second_officer()))
    first.click("Add a camp before camp 2")
    first.type("Camp 2", "Elm")
    first.type("Distance to camp 2", "2")
    first.type("Distance to camp 3", "4")
    second.click("Take out camp 2")
    first.click("Save")
    wait(5s)
    second.click("Save")
    second.click("Keep my route")
    second.click("Save")
    expect park.crest_text() == "Crest, 12 mi: West -5- Aspen -11- Cedar -6- Dune -5- East"
  })
}

test "an officer who has kept their route is stopped again if the saved one changes again" {
  play(() => {
    park = park_with_trails()
    (first, second) = (open_editor(park.officer), open_editor(second_officer()))
    second.click("Take out camp 3")
    for miles in ["4", "3"] {
      first.type("Distance to the end", miles)
      first.click("Save")
      first.click("Edit Crest")
      wait(5s)
      second.click("Save")
      expect park.crest_text()
        == "Crest, 12 mi: West -5- Aspen -6- Birch -5- Cedar -6- Dune -{miles}- East"
      second.click("Keep my route")
    }

    second.click("Save")
    expect park.crest_text() == "Crest, 12 mi: West -5- Aspen -6- Birch -11- Dune -5- East"
  })
}

test "a colleague's new name and limit are kept beside a new route" {
  play(() => {
    park = park_with_trails()
    (first, second) = (open_editor(park.officer), open_editor(second_officer()))
    second.click("Take out camp 3")
    first.type("Trail name", "Divide")
    first.type("Longest day's walk", "13")
    first.click("Save")
    wait(5s)
    second.click("Save")
    expect second.address() != "/trails" and not second.is_visible(stopped)
    second.click("Save")
    expect trail_cards(second)[..2] == ["Divide", "27.0 mi · 3 camps · up to 13.0 mi a day"]
  })
}

test "an officer who takes the saved route keeps the name and the limit that they typed" {
  play(() => {
    park = park_with_trails()
    (first, second) = (open_editor(park.officer), open_editor(second_officer()))
    second.type("Trail name", "Divide")
    second.type("Longest day's walk", "13")
    first.click("Take out camp 3")
    first.click("Save")
    wait(5s)
    second.click("Save")
    expect second.texts(css("dialog button")) == ["Take the saved route"]
    second.click("Take the saved route")
    expect second.texts(css("#notices > *")).is_empty()
    second.click("Save")
    expect trail_cards(second)[..2] == ["Divide", "27.0 mi · 3 camps · up to 13.0 mi a day"]
  })
}

test "a limit in kilometers isn't saved with a route in miles, or the other way round" {
  play(() => {
    park = park_with_trails()
    (first, second) = (open_editor(park.officer), open_editor(second_officer()))
    (first_converts, keeps_own) = (each(true, false), each(true, false))
    (converter, other) = if first_converts { (first, second) } else { (second, first) }
    converter.type("Distances are in", "kilometers")
    converter.type("Longest day's walk", "19.3")
    other.click("Take out camp 3")
    first.click("Save")
    wait(5s)
    second.click("Save")
    limits = if first_converts {
      "The saved limit is now 19.3 kilometers, and yours is 12 miles."
    } else {
      "The saved limit is now 12 miles, and yours is 19.3 kilometers."
    }

    expect second.has_text(css("dialog"), limits)
    second.click(if keeps_own { "Keep my route" } else { "Take the saved route" })
    second.click("Save")
    expect trail_cards(second)[1]
      == if first_converts == keeps_own {
        "27.0 mi · 3 camps · up to 12.0 mi a day"
      } else {
        "27.0 km · 4 camps · up to 19.3 km a day"
      }
  })
}

// ## Any two changes

// Each number picks one of the form's camps or distances.
type Change = take_out(Size) | add(Size) | swap(Size) | measure(Size) | new_start | new_unit

fn distance_field(tab: BrowserTab, position: Int) -> Text {
  if position < camp_count(tab) { "Distance to camp {position + 1}" } else { "Distance to the end" }
}

fn camp_count(tab: BrowserTab) -> Int { tab.count(css(".itinerary select")) }

// Each officer measures different `miles`.
fn make(tab: BrowserTab, change: Change, miles: Str) {
  camps = camp_count(tab)
  match change {
    :take_out(pick) => {
      tab.click("Take out camp {pick % camps + 1}")
      tab.type(distance_field(tab, pick % camps), miles)
    }
    :add(pick) => {
      tab.click("Add a camp before camp {pick % camps + 1}")
      tab.type("Camp {pick % camps + 1}", "Elm")
      for side in 0..2 { tab.type(distance_field(tab, pick % camps + side), miles) }
    }
    :swap(pick) => tab.type("Camp {pick % camps + 1}", "Elm")
    :measure(pick) => tab.type(distance_field(tab, pick), miles)
    :new_start => {
      tab.type("Starts at", "Gate {miles}")
      tab.type(distance_field(tab, 0), miles)
    }
    :new_unit => tab.type("Distances are in", "kilometers")
  }
}

fn route_in_form(tab: BrowserTab) -> List<Text> {
  camps = List.filled_by(camp_count(tab), i => "Camp {i + 1}")
  distances = List.filled_by(camps.size + 1, i => distance_field(tab, i))
  (camps + distances + ["Distances are in", "Starts at", "Ends at"]).map(field => tab.value(field))
}

// The second officer's page hears of the first's save, or hasn't yet, or is loaded again after it.
type News = in_time | too_late | by_reloading

test "whatever two officers change, what's saved is the whole route that one of them entered" {
  set_time_limit(5m)
  var rng = random.new(each(0..20))
  changes = List.filled_by(2 + rng.below(3), _ => {
    pick = rng.below(5)
    kinds = [Change.take_out(pick), :add(pick), :swap(pick), :measure(pick), :new_start, :new_unit]
    copy kinds[rng.below(kinds.size)]
  })

  (news, keeps_own) = (each(News.in_time, :too_late, :by_reloading), rng.below(3) > 0)
  play(() => {
    park = park_with_trails()
    (first, second) = (open_editor(park.officer), open_editor(second_officer()))
    for i, change in changes {
      if i % 2 == 0 { make(first, change, "2.0") } else { make(second, change, "3.0") }
    }

    (theirs, own) = (route_in_form(first), route_in_form(second))
    if news is :too_late {
      second.set_network(:late_request(1s))
      second.click("Save")
    }

    first.click("Save")
    second.set_network(:ok)
    wait(5s)
    if news is :by_reloading { second.reload() }
    if news is not :too_late { second.click("Save") }
    for button in [if keeps_own { "Keep my route" } else { "Take the saved route" }, "Save"] {
      if second.is_visible(button) { second.click(button) }
    }

    expect second.address() == "/trails"
    first.click("Edit Crest")
    expect route_in_form(first)
      == if keeps_own and news is not :by_reloading { own } else { theirs }
  })
}

// ## The name and the limit (rule 20)

fn park_with_birch_closed() -> TestPark {
  (park, ann, _) = staffed_park()
  park.publish(park.plan(ann, "Birch", nights("07-01", "07-10")))
  park
}

test "a name and a limit that are saved while the warning is open outlast either choice of route" {
  play(() => {
    park = park_with_birch_closed()
    tab = open_editor(park.officer)
    tab.type("Distance to camp 2", "7.5")
    tab.click("Save")
    park.colleague_saves(it => Route { ..it, name: "Divide", day_limit: 10, last_leg: 5.5 })
    tab.click("Save anyway")
    if each(true, false) {
      tab.click("Take the saved route")
      fields = ["Trail name", "Longest day's walk", "Distance to camp 2", "Distance to the end"]
      expect fields.map(field => tab.value(field)) == ["Divide", "10.0", "6.0", "5.5"]
      tab.click("Save")
      expect park.crest_text()
        == "Divide, 10 mi: West -5- Aspen -6- Birch -5- Cedar -6- Dune -5.5- East"
      expect anonymous().open_tab("/?date=2027-07-05").texts(css(".gap-text"))
        == ["Aspen to Cedar is 11.0 mi with no open camp. A day's walk is 10.0 mi."]
    } else {
      for button in ["Keep my route", "Save", "Save"] { tab.click(button) }
      expect park.crest_text()
        == "Divide, 10 mi: West -5- Aspen -7.5- Birch -5- Cedar -6- Dune -5- East"
    }

    expect tab.address() == "/trails"
  })
}

test "a limit that's saved while an officer is asked which route to keep isn't undone" {
  play(() => {
    park = park_with_trails()
    tab = open_editor(park.officer)
    tab.type("Trail name", "Skyline")
    tab.type("Distance to camp 2", "7")
    park.colleague_saves(it => Route { ..it, last_leg: 5.5 })
    tab.click("Save")
    park.colleague_saves(it => Route { ..it, day_limit: 10 })
    tab.click("Take the saved route")
    tab.click("Save")
    expect park.crest_text()
      == "Skyline, 10 mi: West -5- Aspen -6- Birch -5- Cedar -6- Dune -5.5- East"
  })
}

test "an officer can take a colleague's name, and then keep their own route" {
  play(() => {
    park = park_with_trails()
    tab = open_editor(park.officer)
    tab.type("Trail name", "Skyline")
    tab.type("Distance to camp 2", "7")
    park.colleague_saves(it => Route { ..it, name: "Divide", last_leg: 5.5 })
    theirs = park.crest()
    tab.click("Save")
    expect tab.has_text(css("form"), "This changed to “Divide” while you were editing.")
    for button in ["Use theirs", "Save"] { tab.click(button) }
    expect tab.is_visible(stopped) and park.crest() == theirs
    for button in ["Keep my route", "Save"] { tab.click(button) }
    expect park.crest_text()
      == "Divide, 12 mi: West -5- Aspen -7- Birch -5- Cedar -6- Dune -5- East"
  })
}

test "an officer who changes the unit of a colleague's limit is asked before that's saved" {
  play(() => {
    park = park_with_trails()
    tab = open_editor(park.officer)
    park.colleague_saves(it => Route { ..it, day_limit: 14 })
    theirs = park.crest()
    tab.type("Distances are in", "kilometers")
    expect tab.value("Longest day's walk") == "14.0"
    tab.click("Save")
    expect tab.is_visible("The limit is now 14 miles") and park.crest() == theirs
    expect tab.has_text(css("dialog"), "Saving would replace it with 14 kilometers.")
    tab.click("Save anyway")
    expect park.crest_text() == "Crest, 14 km: West -5- Aspen -6- Birch -5- Cedar -6- Dune -5- East"
  })
}

test "a limit that's saved in miles doesn't get into a form that's in kilometers" {
  play(() => {
    park = park_with_trails()
    tab = open_editor(park.officer)
    tab.type("Distances are in", "kilometers")
    tab.type("Distance to camp 1", "8")
    park.colleague_saves(it => Route { ..it, day_limit: 14 })
    expect tab.value("Longest day's walk") == "12.0"
    expect tab.value("Distances are in") == "kilometers"

    theirs = "Crest, 14 mi: West -5- Aspen -6- Birch -5- Cedar -6- Dune -5- East"
    for (answer, saved) in [
      ("Go back", copy theirs),
      ("Save anyway", "Crest, 12 km: West -8- Aspen -6- Birch -5- Cedar -6- Dune -5- East"),
    ] {
      tab.click("Save")
      expect tab.is_visible("The limit is now 14 miles")
      expect tab.has_text(css("dialog"), "Saving would replace it with 12 kilometers.")
      expect park.crest_text() == theirs
      tab.click(answer)
      expect park.crest_text() == saved
    }
  })
}

test "the first press says what the limit is now, even if that's saved while it's on its way" {
  play(() => {
    park = park_with_trails()
    tab = open_editor(park.officer)
    tab.type("Distances are in", "kilometers")
    tab.type("Distance to camp 1", "8")
    tab.set_network(:late_request(1s))
    tab.click("Save")
    park.colleague_saves(it => Route { ..it, day_limit: 14 })
    expect tab.texts(css(".form-error")) == [
      "Nothing was saved. The limit is now 14 miles. Save again to replace it with 12 kilometers.",
    ]
    expect park.crest_text() == "Crest, 14 mi: West -5- Aspen -6- Birch -5- Cedar -6- Dune -5- East"
    tab.click("Save")
    expect park.crest_text() == "Crest, 12 km: West -8- Aspen -6- Birch -5- Cedar -6- Dune -5- East"
  })
}

test "a limit in miles does get into a form that stays in miles, or goes back to them" {
  play(() => {
    park = park_with_trails()
    tab = open_editor(park.officer)
    tab.type("Distances are in", each("miles", "kilometers"))
    tab.type("Distance to camp 1", "8")
    park.colleague_saves(it => Route { ..it, day_limit: 14 })
    tab.type("Distances are in", "miles")
    for _ in 0..2 { tab.click("Save") }
    expect park.crest_text() == "Crest, 14 mi: West -8- Aspen -6- Birch -5- Cedar -6- Dune -5- East"
  })
}

// ## Whatever a colleague saves, and whenever

type Part = name | limit | distance | unit

// No value comes twice, so a message that has one is about that change.
fn changed(route: Route, part: Part, turn: Int) -> Route {
  match part {
    :name => Route { ..route, name: "Divide {turn}." }
    :limit => Route { ..route, day_limit: Length.units(121 + turn) }
    :distance => Route { ..route, last_leg: Length.units(41 + turn) }
    :unit => Route { ..route, unit: :kilometers, day_limit: Length.units(191 + turn) }
  }
}

// Answers whatever is being asked by going on, or else presses Save. Returns what was being said.
fn go_on(tab: BrowserTab, choice: Str) -> Text {
  said = tab.texts(css("dialog, .field-error, .form-error")).join(" ")
  keep_mine = ["form > :first-child", ".pair"].map(it => css("{it} button", text: "Keep mine"))
  buttons: List<Text> = ["Save anyway", choice, "Take the saved route"] + keep_mine
  tab.click(buttons.first_where(button => tab.is_visible(button)) else "Save")
  said
}

// The officer presses on until their trail is saved, and the colleague may change these parts
// before each of the first few presses. Returns each trail that was saved before theirs, and all
// that they were told.
fn press_on(
  park: TestPark,
  tab: BrowserTab,
  parts: [Part],
  edit rng: random.Rng,
) -> (List<Route>, Text) {
  choice = if rng.below(3) == 0 { "Keep my route" } else { "Take the saved route" }
  var earlier: List<Route> = [park.crest()], told = ""
  for turn in 0..20 {
    if tab.address() == "/trails" { break }
    var theirs = park.crest()
    for part in parts {
      if turn < 4 and rng.below(3) == 0 { theirs = changed(theirs, part, turn) }
    }

    if theirs != park.crest() {
      park.colleague_saves(_ => theirs)
      earlier.push(theirs)
    }

    told += go_on(tab, choice)
  }

  expect tab.address() == "/trails"
  (earlier, told)
}

fn check_was_told(earlier: [Route], saved: Route, told: Str) {
  (opened, theirs) = (earlier[0], earlier[earlier.size - 1])
  if theirs.name != opened.name and theirs.name != saved.name { expect told.contains(theirs.name) }
  if theirs.day_limit != opened.day_limit and theirs.day_limit != saved.day_limit {
    expect told.contains("{theirs.day_limit}")
  }
}

test "an officer replaces a colleague's name or limit only with their own, and after being told" {
  set_time_limit(5m)
  var rng = random.new(each(0..48))
  (types_name, types_limit) = (rng.below(2) == 0, rng.below(2) == 0)
  play(() => {
    park = park_with_birch_closed()
    tab = open_editor(park.officer)
    tab.type("Distance to camp 2", "7.5")  // This gets a warning.
    if types_name { tab.type("Trail name", "Skyline") }
    if types_limit { tab.type("Longest day's walk", "11.5") }

    (earlier, told) = press_on(park, tab, [:name, :limit, :distance], edit rng)
    (theirs, saved) = (earlier[earlier.size - 1], park.crest())
    expect saved.name == if types_name { "Skyline" } else { theirs.name }
    expect saved.day_limit == if types_limit { 11.5 } else { theirs.day_limit }
    check_was_told(earlier, saved, told)
  })
}

test "whoever changes the unit, the limit that's saved is one that somebody entered in that unit" {
  set_time_limit(5m)
  var rng = random.new(each(0..48))
  (converts, types_limit) = (rng.below(3) > 0, rng.below(2) == 0)
  parts = if converts and rng.below(2) == 0 { [Part.name, :limit][..] } else { Part.all[..] }
  play(() => {
    park = park_with_birch_closed()
    tab = open_editor(park.officer)
    tab.type("Distance to camp 2", "7.5")
    if converts { tab.type("Distances are in", "kilometers") }
    if types_limit { tab.type("Longest day's walk", "11.5") }
    own = "{tab.value("Longest day's walk")} {tab.value("Distances are in")}"

    (earlier, told) = press_on(park, tab, parts, edit rng)
    (theirs, saved) = (earlier[earlier.size - 1], park.crest())
    entered: List<Text> = earlier.map(it => "{it.day_limit} {it.unit.name}") + [own]
    expect entered.has("{saved.day_limit} {saved.unit.name}")
    if saved.unit == theirs.unit and not types_limit { expect saved.day_limit == theirs.day_limit }
    check_was_told(earlier, saved, told)
  })
}
