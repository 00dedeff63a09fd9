// Planning a season through the page.
import calls { Seen }
import test_tabs { BrowserTab, css }
import server/scenarios { anonymous, TestClient, wait }
import ./account { signed_in }
import ./fixtures { calendar_of, nights, seen_by, staffed_park }
import ./main { play }
import ./publishing

with scenarios, test_tabs

// This signs in afresh, since months may have passed.
fn listed(ranger: Str) -> List<Text> {
  tab = signed_in(ranger).open_tab("/")
  tab.click("Plan a season")
  cells = tab.texts(css("tbody :is(th, td):not(:last-child)"))
  tab.close()
  cells
}

test "the camps are listed by their last published night, however long ago that was" {
  set_time_limit(120s)
  play(() => {
    (park, _, bo) = staffed_park()
    dune = park.plan(bo, "Dune", nights("03-01", "03-20"))
    park.publish(dune)
    park.publish(park.plan(bo, "Cedar", nights("04-01", "04-10")))
    _ = park.plan(bo, "Elm", nights("03-01", "03-05"))
    wait(24h * 10)
    park.officer.send(Server.publishing.take_down(Seen.of(seen_by(bo, dune))))

    wait(24h * 25)
    expect listed("bo") == ["Elm", "Never", "Dune", "Mar 10, 2027", "Cedar", "Apr 4, 2027"]
    wait(24h * 272)
    expect listed("bo") == ["Elm", "Never", "Dune", "Mar 10, 2027", "Cedar", "Apr 10, 2027"]
    expect listed("ann") == ["Aspen", "Never", "Birch", "Never"]
  })
}

test "a visitor, and an officer with no district, can't plan a season" {
  play(() => {
    (park, _, _) = staffed_park()
    expect anonymous().open_tab("/season").is_visible("Password")
    expect not park.officer.open_tab("/").is_visible("Plan a season")
    expect park.officer.open_tab("/season")
      .is_visible("Only someone who is posted to a district can plan a season.")
  })
}

// Enters a season of July, and these camps with their nights.
fn fill_in(ranger: TestClient, needs: [(Str, Int)]) -> BrowserTab {
  tab = ranger.open_tab("/season")
  tab.type("First night", "2027-07-01")
  tab.type("Last night", "2027-07-31")
  tab.type("Reason", "Meadow")
  for (camp, count) in needs {
    tab.click(camp)
    tab.type("Nights for {camp}", "{count}")
  }

  tab
}

fn proposed(tab: BrowserTab) -> List<Text> { tab.texts(css(".rest")) }
fn verdicts(tab: BrowserTab) -> List<Text> { tab.texts(css(".verdict")) }

test "the camps' priority follows the list until the ranger changes it" {
  play(() => {
    (_, ann, _) = staffed_park()
    tab = fill_in(ann, [("Birch", 10), ("Aspen", 12)])
    expect tab.texts(css(".need .camp")) == ["Aspen", "Birch"]
    tab.click("Find dates")
    expect proposed(tab) == ["Aspen: Jul 1–12, 2027", "Birch: Jul 13–22, 2027"]

    tab.click("Move Birch")
    tab.press("up")
    tab.press("enter")
    expect tab.texts(css(".need .camp")) == ["Birch", "Aspen"] and proposed(tab).is_empty()
    tab.click("Find dates")
    expect proposed(tab) == ["Birch: Jul 1–10, 2027", "Aspen: Jul 11–22, 2027"]
    expect calendar_of(ann).is_empty()
  })
}

test "each camp shows its planned nights, and one that's left out says why" {
  play(() => {
    (park, ann, bo) = staffed_park()
    _ = park.plan(bo, "Elm", nights("07-01", "07-31"))
    _ = park.plan(ann, "Aspen", nights("07-05", "07-06"))
    north = fill_in(ann, [("Aspen", 10), ("Birch", 16)])
    expect north.texts(css("tbody td:last-child")) == ["2 nights", "0 nights"]
    north.click("Take out Birch")
    expect not north.is_checked("Birch")
    north.click("Find dates")
    expect proposed(north) == ["Aspen: Jul 7–16, 2027"]

    south = fill_in(bo, [("Cedar", 5), ("Elm", 5)])
    south.click("Find dates")
    expect proposed(south).is_empty()
      and verdicts(south) == [
        "Cedar is left out. No night is free for it.",
        "Elm is left out. River can't be walked without it.",
      ]
  })
}

test "mistaken entries are explained, and kept" {
  play(() => {
    (_, ann, _) = staffed_park()
    tab = fill_in(ann, [("Aspen", 10)])
    for (field, entry, message) in [
      ("First night", "2027-02-28", "The first night has already passed. Today is Mar 1, 2027."),
      ("Last night", "2027-06-30", "The last night can't be before the first."),
      ("Last night", "2028-07-01", "A season has up to 366 nights, and this one has 367."),
      ("Nights for Aspen", "0", "Give Aspen at least 1 night, and no more than the season's 31."),
      ("Nights for Aspen", "32", "Give Aspen at least 1 night, and no more than the season's 31."),
      ("Reason", " ", "Give a reason, in up to 200 characters."),
    ] {
      usual = tab.value(field)
      tab.type(field, entry)
      tab.click("Find dates")
      expect tab.is_visible(message) and proposed(tab).is_empty() and tab.value(field) == entry
      tab.type(field, usual)
    }

    tab.click("Take out Aspen")
    tab.click("Find dates")
    expect tab.is_visible("Choose from 1 to 8 camps.") and calendar_of(ann).is_empty()
  })
}
