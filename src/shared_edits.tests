// Rule 13: two officers who edit one trail at the same time.
import random
import test_tabs { BrowserTab, css }
import server/scenarios { TestClient, wait }
import ./fixtures { open_editor, park_with_trails, TestPark, trail_cards }
import ./main { play }
import ./people { invited }

with scenarios, test_tabs

fn second_officer() -> TestClient { invited("olive", :officer).0 }

const stopped = "Someone else has changed this route"

test "of two officers who take out neighboring camps, the second chooses one whole route" {
  play(() => {
    park = park_with_trails()
    (first, second) = (open_editor(park.officer), open_editor(second_officer()))
    has_begun = each(true, false)
    first.click("Take out camp 2")
    if has_begun { second.click("Take out camp 3") }
    first.click("Save")
    wait(5s)
    if not has_begun { second.click("Take out camp 3") }
    second.click("Save")

    without_birch = "Crest, 12 mi: West -5- Aspen -11- Cedar -6- Dune -5- East"
    expect second.is_visible(stopped) and park.crest_text() == without_birch
    expect second.texts(css("dialog :is(h3, .name)")) == [
      "The saved route, 27.0 mi", "West", "Aspen", "Cedar", "Dune", "East",
      "Your route, 27.0 mi", "West", "Aspen", "Birch", "Dune", "East",
    ]

    (choice, route) = each(
      ("Keep my route", "Crest, 12 mi: West -5- Aspen -6- Birch -11- Dune -5- East"),
      ("Take the saved route", without_birch),
    )
    second.click(choice)
    second.click("Save")
    expect second.address() == "/trails" and park.crest_text() == route
  })
}

test "a camp that one officer adds doesn't get into the route that another keeps" {
  play(() => {
    park = park_with_trails()
    (first, second) = (open_editor(park.officer), open_editor(second_officer()))
    first.click("Add a camp before camp 2")
    first.type("Camp 2", "Elm")
    first.type("Distance to camp 2", "2")
    first.type("Distance to camp 3", "4")
    second.click("Take out camp 2")
    first.click("Save")
    wait(5s)
    second.click("Save")
    second.click("Keep my route")
    second.click("Save")
    expect park.crest_text() == "Crest, 12 mi: West -5- Aspen -11- Cedar -6- Dune -5- East"
  })
}

test "an officer who has kept their route is stopped again if the saved one changes again" {
  play(() => {
    park = park_with_trails()
    (first, second) = (open_editor(park.officer), open_editor(second_officer()))
    second.click("Take out camp 3")
    for miles in ["4", "3"] {
      first.type("Distance to the end", miles)
      first.click("Save")
      first.click("Edit Crest")
      wait(5s)
      second.click("Save")
      expect park.crest_text()
        == "Crest, 12 mi: West -5- Aspen -6- Birch -5- Cedar -6- Dune -{miles}- East"
      second.click("Keep my route")
    }

    second.click("Save")
    expect park.crest_text() == "Crest, 12 mi: West -5- Aspen -6- Birch -11- Dune -5- East"
  })
}

test "a colleague's new name and limit are kept beside a new route" {
  play(() => {
    park = park_with_trails()
    (first, second) = (open_editor(park.officer), open_editor(second_officer()))
    second.click("Take out camp 3")
    first.type("Trail name", "Divide")
    first.type("Longest day's walk", "13")
    first.click("Save")
    wait(5s)
    second.click("Save")
    expect second.address() != "/trails" and not second.is_visible(stopped)
    second.click("Save")
    expect trail_cards(second)[..2] == ["Divide", "27.0 mi · 3 camps · up to 13.0 mi a day"]
  })
}

test "an officer who takes the saved route keeps the name and the limit that they typed" {
  play(() => {
    park = park_with_trails()
    (first, second) = (open_editor(park.officer), open_editor(second_officer()))
    second.type("Trail name", "Divide")
    second.type("Longest day's walk", "13")
    first.click("Take out camp 3")
    first.click("Save")
    wait(5s)
    second.click("Save")
    expect second.texts(css("dialog button")) == ["Take the saved route"]
    second.click("Take the saved route")
    expect second.texts(css("#notices > *")).is_empty()
    second.click("Save")
    expect trail_cards(second)[..2] == ["Divide", "27.0 mi · 3 camps · up to 13.0 mi a day"]
  })
}

test "a limit in kilometers isn't saved with a route in miles, or the other way round" {
  play(() => {
    park = park_with_trails()
    (first, second) = (open_editor(park.officer), open_editor(second_officer()))
    (first_converts, keeps_own) = (each(true, false), each(true, false))
    (converter, other) = if first_converts { (first, second) } else { (second, first) }
    converter.type("Distances are in", "kilometers")
    converter.type("Longest day's walk", "19.3")
    other.click("Take out camp 3")
    first.click("Save")
    wait(5s)
    second.click("Save")
    limits = if first_converts {
      "The saved limit is now 19.3 kilometers, and yours is 12 miles."
    } else {
      "The saved limit is now 12 miles, and yours is 19.3 kilometers."
    }

    expect second.has_text(css("dialog"), limits)
    second.click(if keeps_own { "Keep my route" } else { "Take the saved route" })
    second.click("Save")
    expect trail_cards(second)[1]
      == if first_converts == keeps_own {
        "27.0 mi · 3 camps · up to 12.0 mi a day"
      } else {
        "27.0 km · 4 camps · up to 19.3 km a day"
      }
  })
}

// ## Any two changes

// Each number picks one of the form's camps or distances.
type Change = take_out(Size) | add(Size) | swap(Size) | measure(Size) | new_start | new_unit

fn distance_field(tab: BrowserTab, position: Int) -> Text {
  if position < camp_count(tab) { "Distance to camp {position + 1}" } else { "Distance to the end" }
}

fn camp_count(tab: BrowserTab) -> Int { tab.count(css(".itinerary select")) }

// Each officer measures different `miles`.
fn make(tab: BrowserTab, change: Change, miles: Str) {
  camps = camp_count(tab)
  match change {
    :take_out(pick) => {
      tab.click("Take out camp {pick % camps + 1}")
      tab.type(distance_field(tab, pick % camps), miles)
    }
    :add(pick) => {
      tab.click("Add a camp before camp {pick % camps + 1}")
      tab.type("Camp {pick % camps + 1}", "Elm")
      for side in 0..2 { tab.type(distance_field(tab, pick % camps + side), miles) }
    }
    :swap(pick) => tab.type("Camp {pick % camps + 1}", "Elm")
    :measure(pick) => tab.type(distance_field(tab, pick), miles)
    :new_start => {
      tab.type("Starts at", "Gate {miles}")
      tab.type(distance_field(tab, 0), miles)
    }
    :new_unit => tab.type("Distances are in", "kilometers")
  }
}

fn route_in_form(tab: BrowserTab) -> List<Text> {
  camps = List.filled_by(camp_count(tab), i => "Camp {i + 1}")
  distances = List.filled_by(camps.size + 1, i => distance_field(tab, i))
  (camps + distances + ["Distances are in", "Starts at", "Ends at"]).map(field => tab.value(field))
}

// The second officer's page hears of the first's save, or hasn't yet, or is loaded again after it.
type News = in_time | too_late | by_reloading

test "whatever two officers change, what's saved is the whole route that one of them entered" {
  set_time_limit(5m)
  var rng = random.new(each(0..20))
  changes = List.filled_by(2 + rng.below(3), _ => {
    pick = rng.below(5)
    kinds = [Change.take_out(pick), :add(pick), :swap(pick), :measure(pick), :new_start, :new_unit]
    copy kinds[rng.below(kinds.size)]
  })

  (news, keeps_own) = (each(News.in_time, :too_late, :by_reloading), rng.below(3) > 0)
  play(() => {
    park = park_with_trails()
    (first, second) = (open_editor(park.officer), open_editor(second_officer()))
    for i, change in changes {
      if i % 2 == 0 { make(first, change, "2.0") } else { make(second, change, "3.0") }
    }

    (theirs, own) = (route_in_form(first), route_in_form(second))
    if news is :too_late {
      second.set_network(:late_request(1s))
      second.click("Save")
    }

    first.click("Save")
    second.set_network(:ok)
    wait(5s)
    if news is :by_reloading { second.reload() }
    if news is not :too_late { second.click("Save") }
    for button in [if keeps_own { "Keep my route" } else { "Take the saved route" }, "Save"] {
      if second.is_visible(button) { second.click(button) }
    }

    expect second.address() == "/trails"
    first.click("Edit Crest")
    expect route_in_form(first)
      == if keeps_own and news is not :by_reloading { own } else { theirs }
  })
}
