// Planning a season through the page.
import calls { Seen }
import test_tabs { BrowserTab, css }
import server/scenarios { anonymous, TestClient, wait }
import ./account { signed_in }
import ./fixtures { nights, seen_by, staffed_park }
import ./main { play }
import ./publishing

with scenarios, test_tabs

// This signs in afresh, since months may have passed.
fn listed(ranger: Str) -> List<Text> {
  tab = signed_in(ranger).open_tab("/")
  tab.click("Plan a season")
  cells = tab.texts(css("tbody :is(th, td)"))
  tab.close()
  cells
}

test "the camps are listed by their last published night, however long ago that was" {
  set_time_limit(120s)
  play(() => {
    (park, _, bo) = staffed_park()
    dune = park.plan(bo, "Dune", nights("03-01", "03-20"))
    park.publish(dune)
    park.publish(park.plan(bo, "Cedar", nights("04-01", "04-10")))
    _ = park.plan(bo, "Elm", nights("03-01", "03-05"))
    wait(24h * 10)
    park.officer.send(Server.publishing.take_down(Seen.of(seen_by(bo, dune))))

    wait(24h * 25)
    expect listed("bo") == ["Elm", "Never", "Dune", "Mar 10, 2027", "Cedar", "Apr 4, 2027"]
    wait(24h * 272)
    expect listed("bo") == ["Elm", "Never", "Dune", "Mar 10, 2027", "Cedar", "Apr 10, 2027"]
    expect listed("ann") == ["Aspen", "Never", "Birch", "Never"]
  })
}

test "a visitor, and an officer with no district, can't plan a season" {
  play(() => {
    (park, _, _) = staffed_park()
    expect anonymous().open_tab("/season").is_visible("Password")
    expect not park.officer.open_tab("/").is_visible("Plan a season")
    expect park.officer.open_tab("/season")
      .is_visible("Only someone who is posted to a district can plan a season.")
  })
}
