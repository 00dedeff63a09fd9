// A screen's queries are answered one by one, so for a moment it may have a closure or a trail from
// before a change and the park from after it, or the other way round.
import calls { Edit, Seen }
import test_tabs { BrowserTab, css }
import server/scenarios { TestClient, wait }
import ../share/park { Trail }
import ../share/route { Distance, Route, route_of }
import ./fixtures { cancel, nights, open_editor, seen_by, staffed_park, TestPark }
import ./main { play }
import ./places
import ./plans
import ./trails

with scenarios, test_tabs

// Returns the ids of the camp and of its closure.
fn plan_yew(park: TestPark, ann: TestClient) -> (Text, Text) {
  yew = park.officer.send(Server.places.add_camp(park.id("North"), "Yew"))
  (yew, ann.send(Server.plans.add(yew, [], nights("07-01", "07-02"))))
}

fn remove_yew(park: TestPark, ann: TestClient, yew: Str, closure: Str) {
  cancel(ann, closure)
  park.remove_camp(yew)
}

fn errors(tab: BrowserTab) -> List<Text> { tab.texts(css("#notices > *, .form-error")) }

test "a closure that went with its camp while the page was offline just says that it's canceled" {
  play(() => {
    (park, ann, _) = staffed_park()
    tab = ann.open_tab("/closures/{park.plan(ann, "Aspen", nights("07-01", "07-10"))}")
    tab.click("Closures")
    (yew, closure) = plan_yew(park, ann)
    wait(3s)
    tab.click("Yew")
    tab.set_network(:offline)
    remove_yew(park, ann, yew, closure)
    wait(each(0s, 1s, 3s, 10s))
    tab.set_network(:ok)
    wait(10s)
    expect tab.texts(css("h1")) == ["That closure has been canceled."] and errors(tab).is_empty()
  })
}

// ## Every screen, with its answers in either order

// The page comes back online, and the park's answer is the first or the last to arrive.
fn reconnect(tab: BrowserTab) {
  slow = each("nothing", "calendar/", "places/park")
  tab.set_network(:late_reply(1s), only: "/_calls/{slow}", optional: true)
  wait(10s)
}

fn spur_through(camp_id: Str, last_leg: Distance) -> Route {
  Route { ..route_of(12, [(3, camp_id)], last_leg), name: "Spur" }
}

// This leaves the officer being asked which route to keep, so that the editor draws both.
fn reroute_under(tab: BrowserTab, park: TestPark, id: Str, camp_id: Str) {
  tab.type("Distance to camp 1", "4")
  change = Edit.of(spur_through(camp_id, 3), spur_through(camp_id, 2))
  _ = park.officer.send(Server.trails.change(id, change))
  wait(3s)
  tab.click("Save")
  expect tab.is_visible("Someone else has changed this route")
}

test "no screen shows an error if a camp goes, with its closure and its trail, while it's offline" {
  set_time_limit(5m)
  play(() => {
    (park, ann, _) = staffed_park()
    (yew, closure) = plan_yew(park, ann)
    spur = park.officer.send(Server.trails.add(spur_through(yew, 3)))
    (is_for_officers, address) = each(
      (false, "/?date=2027-07-01"),
      (false, "/closures"),
      (false, "/closures/{closure}/edit"),
      (false, "/plan?camp={yew}"),
      (false, "/season"),
      (true, "/closures/{closure}"),
      (true, "/review"),
      (true, "/park"),
      (true, "/trails"),
      (true, "/trails/{spur}/edit"),
    )

    tab = if is_for_officers { park.officer.open_tab(address) } else { ann.open_tab(address) }
    if address == "/season" { tab.click("Yew") }
    if address == "/trails/{spur}/edit" { reroute_under(tab, park, spur, yew) }
    tab.set_network(:offline)
    saved = Trail { id: spur, route: park.officer.send(Server.trails.route(spur)) }
    park.officer.send(Server.trails.remove(Seen.of(saved)))
    remove_yew(park, ann, yew, closure)
    reconnect(tab)
    shown = tab.screen()
    expect not shown.contains("Something went wrong") and not shown.contains("Yew")
  })
}

test "nor does the choice of routes, if the saved one gets a new camp" {
  play(() => {
    (park, ann, _) = staffed_park()
    spur = park.officer.send(Server.trails.add(spur_through(park.id("Elm"), 3)))
    tab = park.officer.open_tab("/trails/{spur}/edit")
    reroute_under(tab, park, spur, park.id("Elm"))
    tab.set_network(:offline)
    change = Edit.of(spur_through(park.id("Elm"), 2), spur_through(plan_yew(park, ann).0, 2))
    _ = park.officer.send(Server.trails.change(spur, change))
    reconnect(tab)
    expect tab.texts(css("dialog .name")) == ["West", "Yew", "East", "West", "Elm", "East"]
    expect errors(tab).is_empty()
  })
}

test "nor does a trail's warning, if a camp goes while the officer is asked about the limit" {
  play(() => {
    (park, ann, _) = staffed_park()
    _ = park.plan(ann, "Birch", nights("07-01", "07-10"))
    (yew, closure) = plan_yew(park, ann)
    tab = open_editor(park.officer)
    tab.type("Distances are in", "kilometers")
    tab.type("Camp 3", "Yew")
    tab.type("Distance to camp 3", "8")  // Aspen to Yew is then a gap.
    park.colleague_saves(it => Route { ..it, day_limit: 14 })
    tab.click("Save")
    remove_yew(park, ann, yew, closure)
    wait(3s)
    tab.click("Save anyway")
    expect errors(tab) == ["That camp has been removed."]
  })
}
