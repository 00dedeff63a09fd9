// Planning a season through the page.
import calls { Edit, Seen }
import test_tabs { BrowserTab, css }
import server/scenarios { anonymous, becomes_true, TestClient, wait }
import ./account { signed_in }
import ./fixtures { calendar_of, nights, seen_by, staffed_park }
import ./main { play }
import ./places { CampDetails }

with scenarios, test_tabs

// This signs in afresh, since months may have passed.
fn listed(ranger: Str) -> List<Text> {
  tab = signed_in(ranger).open_tab("/")
  tab.click("Plan a season")
  cells = tab.texts(css("tbody :is(th, td):not(:last-child)"))
  tab.close()
  cells
}

test "the camps are listed by their last published night, however long ago that was" {
  set_time_limit(120s)
  play(() => {
    (park, _, bo) = staffed_park()
    dune = park.plan(bo, "Dune", nights("03-01", "03-20"))
    park.publish(dune)
    park.publish(park.plan(bo, "Cedar", nights("04-01", "04-10")))
    _ = park.plan(bo, "Elm", nights("03-01", "03-05"))
    wait(24h * 10)
    park.take_down(dune)

    wait(24h * 25)
    expect listed("bo") == ["Elm", "Never", "Dune", "Mar 10, 2027", "Cedar", "Apr 4, 2027"]
    wait(24h * 272)
    expect listed("bo") == ["Elm", "Never", "Dune", "Mar 10, 2027", "Cedar", "Apr 10, 2027"]
    expect listed("ann") == ["Aspen", "Never", "Birch", "Never"]
  })
}

test "a visitor, and an officer with no district, can't plan a season" {
  play(() => {
    (park, _, _) = staffed_park()
    expect anonymous().open_tab("/season").is_visible("Password")
    expect not park.officer.open_tab("/").is_visible("Plan a season")
    expect park.officer.open_tab("/season")
      .is_visible("Only someone who is posted to a district can plan a season.")
  })
}

// Enters a season of July, and these camps with their nights.
fn fill_in(ranger: TestClient, needs: [(Str, Int)]) -> BrowserTab {
  tab = ranger.open_tab("/season")
  tab.type("First night", "2027-07-01")
  tab.type("Last night", "2027-07-31")
  tab.type("Reason", "Meadow")
  for (camp, count) in needs {
    tab.click(camp)
    tab.type("Nights for {camp}", "{count}")
  }

  tab
}

fn proposed(tab: BrowserTab) -> List<Text> { tab.texts(css(".rest")) }
fn verdicts(tab: BrowserTab) -> List<Text> { tab.texts(css(".verdict")) }

test "the camps' priority follows the list until the ranger changes it" {
  play(() => {
    (_, ann, _) = staffed_park()
    tab = fill_in(ann, [("Birch", 10), ("Aspen", 12)])
    expect tab.texts(css(".need .camp")) == ["Aspen", "Birch"]
    tab.click("Find dates")
    expect proposed(tab) == ["Aspen: Jul 1–12, 2027", "Birch: Jul 13–22, 2027"]

    tab.click("Move Birch")
    tab.press("up")
    tab.press("enter")
    expect tab.texts(css(".need .camp")) == ["Birch", "Aspen"] and proposed(tab).is_empty()
    tab.click("Find dates")
    expect proposed(tab) == ["Birch: Jul 1–10, 2027", "Aspen: Jul 11–22, 2027"]
    expect calendar_of(ann).is_empty()
  })
}

test "each camp shows its planned nights, and one that's left out says why" {
  play(() => {
    (park, ann, bo) = staffed_park()
    _ = park.plan(bo, "Elm", nights("07-01", "07-31"))
    _ = park.plan(ann, "Aspen", nights("07-05", "07-06"))
    north = fill_in(ann, [("Aspen", 10), ("Birch", 16)])
    expect north.texts(css("tbody td:last-child")) == ["2 nights", "0 nights"]
    north.click("Take out Birch")
    expect not north.is_checked("Birch")
    north.click("Find dates")
    expect proposed(north) == ["Aspen: Jul 7–16, 2027"]

    south = fill_in(bo, [("Cedar", 5), ("Elm", 5)])
    south.click("Find dates")
    expect south.is_visible("There's nothing to save.") and south.count(css("section button")) == 0
    expect proposed(south).is_empty()
      and verdicts(south) == [
        "Cedar is left out. No night is free for it.",
        "Elm is left out. River can't be walked without it.",
      ]
  })
}

test "a season's first and last nights both count, and none does if they're the wrong way round" {
  play(() => {
    (_, ann, _) = staffed_park()
    (tab, planned) = (fill_in(ann, []), css("tbody td:last-child"))
    tab.type("Last night", "2027-07-01")
    expect tab.is_visible("The season has 1 night.")
      and tab.texts(planned) == ["0 nights", "0 nights"]
    tab.type("Last night", "2027-06-30")
    expect not tab.has_text(css("form"), "The season has") and tab.texts(planned) == ["", ""]
  })
}

test "mistaken entries are explained, and kept" {
  play(() => {
    (_, ann, _) = staffed_park()
    tab = fill_in(ann, [("Aspen", 10)])
    for (field, entry, message) in [
      ("First night", "2027-02-28", "The first night has already passed. Today is Mar 1, 2027."),
      ("Last night", "2027-06-30", "The last night can't be before the first."),
      ("Last night", "2028-07-01", "A season has up to 366 nights, and this one has 367."),
      ("Nights for Aspen", "0", "Give Aspen at least 1 night, and no more than the season's 31."),
      ("Nights for Aspen", "32", "Give Aspen at least 1 night, and no more than the season's 31."),
      ("Reason", " ", "Give a reason, in up to 200 characters."),
    ] {
      usual = tab.value(field)
      tab.type(field, entry)
      tab.click("Find dates")
      expect tab.is_visible(message) and proposed(tab).is_empty() and tab.value(field) == entry
      tab.type(field, usual)
    }

    tab.click("Take out Aspen")
    tab.click("Find dates")
    expect tab.is_visible("Choose from 1 to 8 camps.") and calendar_of(ann).is_empty()
  })
}

test "the rests are drawn across the season, beside the closures on their trails" {
  play(() => {
    (park, ann, bo) = staffed_park()
    _ = park.plan(bo, "Dune", nights("06-20", "07-05"))
    _ = park.plan(bo, "Dune", nights("08-01", "08-05"))
    _ = park.plan(bo, "Elm", nights("07-01", "07-05"))
    cedar = park.plan(bo, "Cedar", nights("07-16", "07-17"))
    park.publish(cedar)
    fixtures.move(bo, cedar, nights("07-20", "07-25"))
    tab = fill_in(ann, [("Aspen", 5), ("Birch", 10)])
    tab.type("Last night", "2027-07-20")
    tab.click("Find dates")
    expect tab.texts(css(".axis span")) == ["Jul 1", "Jul 6", "Jul 11", "Jul 16"]
    expect proposed(tab) == ["Aspen: Jul 1–5, 2027", "Birch: Jul 6–15, 2027"]
    expect tab.texts(css(".existing"))
      == ["Cedar: Jul 16–17, 2027; Jul 20–25, 2027", "Dune: Jun 20 – Jul 5, 2027"]
    for (bar, style) in [
      (".rest + .rest .bar", "left: 25%; width: 50%;"),
      ("h3 + .existing .bar:last-child", "left: 95%; width: 5%;"),
      (".existing + .existing .bar", "left: 0%; width: 25%;"),
    ] {
      expect tab.attribute(css(bar), "style") == style
    }
  })
}

test "a year's season fits a phone, and its proposal comes into view" {
  play(() => {
    (park, ann, bo) = staffed_park()
    long_name = "W".repeat(60)
    _ = park.officer.send(Server.places.add_camp(park.id("North"), long_name))
    _ = park.plan(bo, "Cedar", nights("12-31", "12-31"))
    tab = fill_in(ann, [("Aspen", 1), ("Birch", 366), (long_name, 366)])
    tab.resize(360, 740)
    tab.type("Last night", "2028-06-30")
    tab.click("Find dates")
    expect proposed(tab).size == 2 and tab.is_focused(css("section h2"))
    expect not tab.overflows_horizontally(css("html"))
  })
}

// Whether all of it is in the window, between the bar at the top and the one at the bottom.
fn is_in_clear_view(tab: BrowserTab, target: Str) -> Bool {
  (top_bar, bottom_bar) = (tab.bounding_box(css(".shell > header")), tab.bounding_box(css("nav")))
  box = tab.bounding_box(target)
  box.y >= max(0.0, top_bar.y + top_bar.height) and box.y + box.height <= bottom_bar.y
}

test "on a phone, a proposal's heading and its Save button open clear of the bars" {
  set_time_limit(120s)
  play(() => {
    (_, ann, _) = staffed_park()
    tab = fill_in(ann, [("Aspen", 12), ("Birch", 10)])
    (width, height) = each((390, 700), (320, 480), (390, 1000))
    tab.resize(width, height)
    tab.scroll_by("Find dates", 0.0, 5000.0)

    // The second press finds a proposal there already.
    for _ in 0..2 {
      tab.click("Find dates")
      expect is_in_clear_view(tab, css("h2", text: "Proposed for Jul 1–31, 2027"))
      expect is_in_clear_view(tab, "Save 2 plans")
    }
  })
}

// ## Saving

fn aspen_then_birch(ann: TestClient) -> BrowserTab {
  tab = fill_in(ann, [("Aspen", 10), ("Birch", 10)])
  tab.click("Find dates")
  expect proposed(tab) == ["Aspen: Jul 1–10, 2027", "Birch: Jul 11–20, 2027"]
  tab
}

test "just the camps that were included are saved" {
  play(() => {
    (_, ann, bo) = staffed_park()
    south = fill_in(bo, [("Elm", 5), ("Cedar", 10), ("Dune", 10)])
    south.click("Find dates")
    south.click("Save 2 plans")
    expect south.address() == "/?date=2027-07-01"
      and south.is_visible("Saved 2 plans, for the permit office to publish.")
    expect south.texts(css("aside .closure-lines small")) == ["South · Jul 1–10, 2027 · Meadow"]
    expect calendar_of(bo) == ["Cedar Jul 1–10, 2027 · Meadow", "Dune Jul 11–20, 2027 · Meadow"]

    north = fill_in(ann, [("Aspen", 20), ("Birch", 12)])
    north.click("Find dates")
    expect verdicts(north) == [
      "Birch is left out. The longest rest that it could have beside these dates is 11 nights, Jul 21–31, 2027.",
    ]
    north.click("Save 1 plan")
    expect calendar_of(ann).filter(it => not it.starts_with("Cedar") and not it.starts_with("Dune"))
      == ["Aspen Jul 1–20, 2027 · Meadow"]
  })
}

test "dates that another district has spoiled aren't saved, and the ranger gets new ones" {
  play(() => {
    (park, ann, bo) = staffed_park()
    tab = aspen_then_birch(ann)
    _ = park.plan(bo, "Cedar", nights("07-20", "07-25"))
    wait(15s)
    expect proposed(tab) == ["Aspen: Jul 1–10, 2027", "Birch: Jul 11–20, 2027"]
    tab.click("Save 2 plans")
    expect verdicts(tab)
      == ["Nothing was saved. Birch would now be inside a gap on Crest on Jul 20, 2027."]
    expect tab.screen().split_text("Nothing was saved.").list().size == 2  // It's said once.
    expect calendar_of(ann) == ["Cedar Jul 20–25, 2027"]

    tab.click("Get new dates")
    expect proposed(tab) == ["Aspen: Jul 11–20, 2027", "Birch: Jul 1–10, 2027"]
    tab.click("Save 2 plans")
    expect calendar_of(ann) == [
      "Birch Jul 1–10, 2027 · Meadow",
      "Aspen Jul 11–20, 2027 · Meadow",
      "Cedar Jul 20–25, 2027",
    ]
  })
}

test "a proposal is gone once any entry is changed, even if it's changed back" {
  play(() => {
    (_, ann, _) = staffed_park()
    tab = aspen_then_birch(ann)
    (field, entry) = each(
      ("First night", "2027-07-02"),
      ("Last night", "2027-07-30"),
      ("Reason", "Creek"),
      ("Nights for Birch", "9"),
    )

    usual = tab.value(field)
    tab.type(field, entry)
    expect proposed(tab).is_empty() and not tab.is_visible("Save 2 plans")
    tab.type(field, usual)
    expect not tab.is_visible("Save 2 plans")
    tab.click("Find dates")
    tab.click("Birch")
    expect proposed(tab).is_empty() and not tab.is_visible("Save 2 plans")
  })
}

test "a season is saved once, whatever the network does" {
  play(() => {
    (_, ann, _) = staffed_park()
    tab = aspen_then_birch(ann)
    tab.set_network(each(:lost_request(1), :lost_reply(1), :repeat(5s), :lost_reply(100)))
    tab.click("Save 2 plans")
    wait(45s)
    tab.set_network(:ok)
    if tab.is_visible("Save 2 plans") { tab.click("Save 2 plans") }
    expect calendar_of(ann) == ["Aspen Jul 1–10, 2027 · Meadow", "Birch Jul 11–20, 2027 · Meadow"]
    expect tab.address() == "/?date=2027-07-01"
  })
}

test "if a chosen camp leaves the district or the park, the ranger is told and can plan the others" {
  play(() => {
    (park, ann, _) = staffed_park()
    id = park.officer.send(Server.places.add_camp(park.id("North"), "Fir"))
    tab = fill_in(ann, [("Aspen", 10), ("Fir", 10)])
    tab.click("Find dates")
    (name, refusal) = if each(true, false) {
      was = CampDetails { name: "Fir", district_id: park.id("North") }
      moved = Edit.of(was, CampDetails { ..was, district_id: park.id("South") })
      _ = park.officer.send(Server.places.change_camp(id, moved))
      ("Fir", "Only the rangers of a camp's own district can plan its closures.")
    } else {
      park.remove_camp(id)
      ("A camp that's been removed", "That camp has been removed.")
    }

    expect becomes_true(15s, () => tab.is_visible("No longer in your district"))
    tab.click("Save 2 plans")
    expect verdicts(tab) == [refusal] and calendar_of(ann).is_empty()
    tab.click("Take out {name}")
    tab.click("Find dates")
    tab.click("Save 1 plan")
    expect calendar_of(ann) == ["Aspen Jul 1–10, 2027 · Meadow"]
  })
}

test "a ranger who goes on typing while a save is on its way is still told how it ended" {
  play(() => {
    (park, ann, bo) = staffed_park()
    tab = aspen_then_birch(ann)
    is_spoiled = each(false, true)
    if is_spoiled { _ = park.plan(bo, "Cedar", nights("07-20", "07-25")) }
    tab.set_network(:late_request(2s))
    tab.click("Save 2 plans")
    tab.type("Nights for Aspen", "3")
    news = if is_spoiled { "Nothing was saved." } else { "Saved 2 plans" }
    expect becomes_true(5s, () => tab.has_text(css("body"), news))
    expect calendar_of(ann).has("Aspen Jul 1–10, 2027 · Meadow") == not is_spoiled
  })
}
