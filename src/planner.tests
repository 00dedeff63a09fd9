// Planning a closure through the page.
import test_tabs { BrowserTab, css }
import server/scenarios { becomes_true, TestClient, wait }
import ./fixtures { calendar_of, nights, seen_by, staffed_park }
import ./main { play }

with scenarios, test_tabs

fn fill_in(ranger: TestClient, camp: Str, first: Str, last: Str) -> BrowserTab {
  tab = ranger.open_tab("/?date=2027-{first}")
  tab.click("Plan a closure")
  tab.type("Camp", camp)
  tab.type("Last night", "2027-{last}")
  tab.type("Reason", "Meadow")
  tab
}

fn verdict(tab: BrowserTab) -> Text { tab.texts(css(".verdict")).join("|") }
fn suggestions(tab: BrowserTab) -> List<Text> { tab.texts(css(".suggestion > :not(button)")) }

test "a ranger is shown the gap that their dates would leave, and takes the nearest that leave none" {
  play(() => {
    (park, ann, bo) = staffed_park()
    _ = park.plan(bo, "Cedar", nights("07-08", "07-20"))
    tab = fill_in(ann, "Birch", "07-01", "07-10")
    expect tab.texts(css("option")) == ["Choose a camp", "Aspen", "Birch"]
    expect tab.is_visible("Closed for 10 nights.")
    expect verdict(tab) == "These dates would make Crest unusable."
    expect tab.is_visible("Unusable Jul 8–10, 2027")
      and tab.texts(css(".gap-box strong")) == ["Cedar"]
    expect tab.texts(css(".in-gap.closed .name")) == ["Birch (closed)", "Cedar (closed)"]
    expect suggestions(tab)
      == ["Jun 28 – Jul 7, 2027", "3 days earlier", "Jul 21–30, 2027", "20 days later"]

    tab.click("Use Jun 28 – Jul 7, 2027")
    expect verdict(tab) == "Every trail stays usable on these dates."
      and suggestions(tab).is_empty()
    tab.click("Save plan")
    expect calendar_of(ann) == ["Birch Jun 28 – Jul 7, 2027 · Meadow", "Cedar Jul 8–20, 2027"]
  })
}

test "a camp that a trail can't do without can still be closed, after a warning" {
  play(() => {
    (_, _, bo) = staffed_park()
    tab = fill_in(bo, "Elm", "07-01", "07-03")
    expect tab.has_text(css(".nearest"), "There are none. River can't be walked without this camp")
    tab.click("Save plan")
    tab.click("Go back")
    expect calendar_of(bo).is_empty()
    tab.click("Save plan")
    tab.click("Save anyway")
    expect calendar_of(bo) == ["Elm Jul 1–3, 2027 · Meadow"]
  })
}

test "if others already break a trail, nearer dates that add no gap are offered too" {
  play(() => {
    (park, ann, bo) = staffed_park()
    _ = park.plan(bo, "Elm", nights("03-01", "09-30"))
    _ = park.plan(bo, "Cedar", nights("07-01", "07-05"))
    tab = fill_in(ann, "Birch", "07-05", "07-06")
    expect suggestions(tab) == ["Oct 1–2, 2027", "88 days later", "Jul 6–7, 2027", "1 day later"]
    tab.click("Use Jul 6–7, 2027")
    expect verdict(tab)
      == "This closure leaves no gap, but others make River unusable on some of these dates."
    expect suggestions(tab) == ["Oct 1–2, 2027", "87 days later"]
  })
}

test "a ranger moves a closure, which doesn't get in its own way" {
  play(() => {
    (park, ann, bo) = staffed_park()
    _ = park.plan(bo, "Cedar", nights("07-08", "07-20"))
    id = park.plan(ann, "Birch", nights("07-01", "07-10"))
    tab = ann.open_tab("/closures/{id}/edit")
    tab.click("Use Jun 28 – Jul 7, 2027")
    tab.click("Save plan")
    expect seen_by(ann, id).planned == nights("06-28", "07-07")
    expect bo.open_tab("/closures/{id}/edit")
      .is_visible("Only the rangers of a camp's own district can plan its closures.")
  })
}

test "mistaken dates are explained, and aren't saved" {
  play(() => {
    (park, ann, _) = staffed_park()
    _ = park.plan(ann, "Birch", nights("08-01", "08-05"))
    tab = fill_in(ann, "Birch", "07-10", "07-01")
    tab.click("Save plan")
    expect tab.is_visible("The last night can't be before the first.")
    tab.type("First night", "2027-02-28")
    expect verdict(tab) == "The first night has already passed. Today is Mar 1, 2027."
    tab.type("First night", "2027-08-05")
    tab.type("Last night", "2027-08-06")
    expect verdict(tab) == "That camp already has a closure planned for Aug 1–5, 2027."
    tab.click("Save plan")
    expect calendar_of(ann).size == 1 and tab.value("Reason") == "Meadow"
  })
}

test "the first and the last night both count, and none does if they're the wrong way round" {
  play(() => {
    (_, ann, _) = staffed_park()
    tab = fill_in(ann, "Aspen", "07-01", "07-01")
    expect tab.is_visible("Closed for 1 night.")
    expect verdict(tab) == "Every trail stays usable on these dates."
    tab.type("Last night", "2027-06-30")
    expect not tab.has_text(css("form"), "Closed for")
    expect tab.is_visible(
      "Choose a camp and its nights, to see what closing it would do to the trails."
    )
  })
}

test "dates that another district spoils while they're being saved come back with the gap" {
  play(() => {
    (park, ann, bo) = staffed_park()
    tab = fill_in(ann, "Birch", "07-01", "07-10")
    tab.set_network(:late_request(2s))
    tab.click("Save plan")
    _ = park.plan(bo, "Cedar", nights("07-10", "07-20"))
    expect becomes_true(15s, () => verdict(tab) == "These dates would make Crest unusable.")
    expect becomes_true(
      15s,
      () => tab.has_text(css("body"), "This would now make Crest unusable on Jul 10, 2027."),
    )
    expect calendar_of(ann) == ["Cedar Jul 10–20, 2027"]
  })
}

test "a plan is saved once, whatever the network does" {
  play(() => {
    (_, ann, _) = staffed_park()
    tab = fill_in(ann, "Birch", "07-01", "07-10")
    tab.set_network(each(:lost_request(1), :lost_reply(1), :repeat(5s)))
    tab.click("Save plan")
    wait(45s)
    expect calendar_of(ann) == ["Birch Jul 1–10, 2027 · Meadow"] and not tab.is_visible("Save plan")
  })
}

test "a change that leaves a gap is saved after a warning too" {
  play(() => {
    (park, ann, bo) = staffed_park()
    _ = park.plan(bo, "Cedar", nights("07-08", "07-20"))
    id = park.plan(ann, "Birch", nights("07-01", "07-07"))
    tab = ann.open_tab("/closures/{id}/edit")
    tab.type("Last night", "2027-07-08")
    tab.click("Save plan")
    tab.click("Save anyway")
    expect tab.address() == "/closures/{id}" and tab.is_visible("Unusable Jul 8, 2027")
  })
}
