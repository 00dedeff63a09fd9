// Rule 14: the editor warns an officer before they make a trail unusable.
import calls { Edit }
import test_tabs { BrowserTab, css }
import server/scenarios { TestClient, wait }
import ../share/route { Route }
import ./fixtures { nights, open_editor, staffed_park, TestPark }
import ./main { play }
import ./places
import ./trails

with scenarios, test_tabs

const public = "Visitors will see it as unusable on these dates"
const staff_only = "Visitors won't see these gaps unless the plans are published"

// Each heading, and then each gap's dates and the camps responsible.
fn warning(tab: BrowserTab) -> List<Text> { tab.texts(css("dialog :is(h3, strong)")) }

fn save_limit(tab: BrowserTab, limit: Str) {
  tab.type("Longest day's walk", limit)
  tab.click("Save")
}

// Birch is published, and Dune is only planned. This also gives Ann, and the id of Dune's closure.
fn summer_park() -> (TestPark, TestClient, Text) {
  (park, ann, bo) = staffed_park()
  park.publish(park.plan(ann, "Birch", nights("07-01", "07-10", "Meadow")))
  dune = park.plan(bo, "Dune", nights("08-01", "08-05", "Bears"))
  (park, ann, dune)
}

test "a shorter day warns of the dates that it would close, and the officer can go back" {
  play(() => {
    (park, _, _) = summer_park()
    tab = open_editor(park.officer)
    save_limit(tab, "11")
    expect tab.address() == "/trails"

    tab.click("Edit Crest")
    save_limit(tab, "10")
    expect warning(tab) == [public, "Jul 1–10, 2027", "Birch", staff_only, "Aug 1–5, 2027", "Dune"]
    expect tab.texts(css("dialog :is(.gap-text, small)")) == [
      "Aspen to Cedar is 11.0 mi with no open camp. A day's walk is 10.0 mi.",
      "North · Jul 1–10, 2027 · Meadow",
      "Cedar to East is 11.0 mi with no open camp. A day's walk is 10.0 mi.",
      "South · Aug 1–5, 2027 · Bears",
    ]

    if each(true, false) { tab.click("Go back") } else { tab.press("escape") }
    expect warning(tab).is_empty() and tab.value("Longest day's walk") == "10"
    expect park.crest().day_limit == 11
  })
}

test "a plan that's made while the warning is open needs a new warning, and renaming needs none" {
  play(() => {
    (park, ann, _) = summer_park()
    tab = open_editor(park.officer)
    save_limit(tab, "10")
    _ = park.plan(ann, "Aspen", nights("09-01", "09-03"))
    wait(each(0s, 5s))
    tab.click("Save anyway")
    expect tab.has_text(css(".form-error"), "would now make Crest unusable on Sep 1–3, 2027")
    expect park.crest().day_limit == 12

    tab.click("Save")
    expect warning(tab)[3..] == [staff_only, "Aug 1–5, 2027", "Dune", "Sep 1–3, 2027", "Aspen"]
    expect tab.texts(css(".gap-text"))[2].starts_with("West to Birch is 11.0 mi")
    tab.click("Save anyway")
    expect park.crest().day_limit == 10

    tab.click("Edit Crest")
    tab.type("Trail name", "Divide")
    tab.click("Save")
    expect park.crest().name == "Divide"
  })
}

test "dates that are published while the warning is open need a new warning" {
  play(() => {
    (park, _, dune) = summer_park()
    tab = open_editor(park.officer)
    save_limit(tab, "10")
    park.publish(dune)
    wait(5s)
    tab.click("Save anyway")
    expect park.crest().day_limit == 12
    tab.click("Save")
    expect warning(tab) == [public, "Jul 1–10, 2027", "Birch", "Aug 1–5, 2027", "Dune"]
  })
}

test "dates that are new only to visitors are warned of, and so are a new trail's" {
  play(() => {
    (park, ann, _) = staffed_park()
    park.publish(park.plan(ann, "Aspen", nights("07-01", "07-10")))
    _ = park.plan(ann, "Birch", nights("07-01", "07-10"))
    crest_tab = open_editor(park.officer)
    save_limit(crest_tab, "10")
    expect warning(crest_tab) == [public, "Jul 1–10, 2027", "Aspen"]

    tab = park.officer.open_tab("/new-trail")
    tab.click("Add a camp before the end")
    for (label, text) in [
      ("Trail name", "Spur"),
      ("Longest day's walk", "10"),
      ("Starts at", "Gate"),
      ("Camp 1", "Aspen"),
      ("Distance to camp 1", "6"),
      ("Distance to the end", "6"),
      ("Ends at", "Lake"),
    ] {
      tab.type(label, text)
    }

    for (answer, count) in [("Go back", 2), ("Save anyway", 3)] {
      tab.click("Add trail")
      expect warning(tab) == [public, "Jul 1–10, 2027", "Aspen"]
      expect tab.has_text(css(".gap-text"), "Gate to Lake is 12.0 mi")
      tab.click(answer)
      expect park.officer.send(Server.places.park()).trails.size == count
    }
  })
}

test "an officer who leaves the screen while they're being warned saves nothing" {
  play(() => {
    (park, _, _) = summer_park()
    tab = open_editor(park.officer)
    save_limit(tab, "10")
    tab.back()
    tab.click("Leave")
    tab.click("Edit River")
    expect warning(tab).is_empty() and park.crest().day_limit == 12
  })
}

test "saving anyway doesn't undo a change that a colleague made while the warning was open" {
  play(() => {
    (park, _, _) = summer_park()
    tab = open_editor(park.officer)
    save_limit(tab, "10")
    before = park.crest()
    theirs = each(Route { ..before, last_leg: 4 }, Route { ..before, name: "Divide" })
    _ = park.officer.send(Server.trails.change(park.id("Crest"), Edit.of(before, theirs)))
    wait(5s)
    tab.click("Save anyway")
    expect park.crest() == theirs
    expect tab.is_visible("Someone else has changed this route") == (theirs.name == "Crest")
  })
}
