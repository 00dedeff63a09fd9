// A screen's queries are answered one by one, so for a moment it may have a closure or a trail from
// before a change and the park from after it, or the other way round.
import calls { Seen }
import test_tabs { BrowserTab, css }
import server/scenarios { TestClient, wait }
import ./fixtures { nights, seen_by, staffed_park, TestPark }
import ./main { play }
import ./places
import ./plans

with scenarios, test_tabs

// Returns the ids of the camp and of its closure.
fn plan_fir(park: TestPark, ann: TestClient) -> (Text, Text) {
  fir = park.officer.send(Server.places.add_camp(park.id("North"), "Fir"))
  (fir, ann.send(Server.plans.add(fir, [], nights("07-01", "07-02"))))
}

fn remove_fir(park: TestPark, ann: TestClient, fir: Str, closure: Str) {
  ann.send(Server.plans.cancel(Seen.of(seen_by(ann, closure))))
  camp = park.officer.send(Server.places.park()).camp(fir)
  park.officer.send(Server.places.remove_camp(Seen.of(camp)))
}

fn errors(tab: BrowserTab) -> List<Text> { tab.texts(css("#notices > *, .form-error")) }

test "a closure that went with its camp while the page was offline just says that it's canceled" {
  play(() => {
    (park, ann, _) = staffed_park()
    tab = ann.open_tab("/closures/{park.plan(ann, "Aspen", nights("07-01", "07-10"))}")
    tab.click("Closures")
    (fir, closure) = plan_fir(park, ann)
    wait(3s)
    tab.click("Fir")
    tab.set_network(:offline)
    remove_fir(park, ann, fir, closure)
    wait(each(0s, 1s, 3s, 10s))
    tab.set_network(:ok)
    wait(10s)
    expect tab.texts(css("h1")) == ["That closure has been canceled."] and errors(tab).is_empty()
  })
}
