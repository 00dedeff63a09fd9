// Rule 13: two officers who edit one trail at the same time.
import test_tabs { BrowserTab }
import server/scenarios { wait }
import ./fixtures { park_with_trails, TestPark }
import ./main { play }
import ./people { invited }
import ./places

with scenarios, test_tabs

fn two_editors(park: TestPark) -> (BrowserTab, BrowserTab) {
  (olive, _) = invited("olive", :officer, none)
  address = "/trails/{park.id("Crest")}/edit"
  (park.officer.open_tab(address), olive.open_tab(address))
}

// As in "West -5- Aspen -6- East".
fn saved_crest(park: TestPark) -> Text {
  saved = park.officer.send(Server.places.park())
  route = saved.trail(park.id("Crest")).route
  camps = route.legs.map(leg => " -{leg.distance}- {saved.camp(leg.camp_id).name}")
  "{route.start}{camps.join("")} -{route.last_leg}- {route.finish}".replace(".0", "")
}

test "of two officers who take out neighboring camps, the second can keep their own whole route" {
  play(() => {
    park = park_with_trails()
    (first, second) = two_editors(park)
    first.click("Take out camp 2")
    second.click("Take out camp 3")
    first.click("Save")
    wait(5s)
    second.click("Save")
    second.click("Keep mine")
    second.click("Save")
    expect saved_crest(park) == "West -5- Aspen -6- Birch -11- Dune -5- East"
  })
}

test "a camp that one officer adds doesn't get into the route that another keeps" {
  play(() => {
    park = park_with_trails()
    (first, second) = two_editors(park)
    first.click("Add a camp before camp 2")
    first.type("Camp 2", "Elm")
    first.type("Distance to camp 2", "2")
    first.type("Distance to camp 3", "4")
    second.click("Take out camp 2")
    first.click("Save")
    wait(5s)
    second.click("Save")
    second.click("Keep mine")
    second.click("Save")
    expect saved_crest(park) == "West -5- Aspen -11- Cedar -6- Dune -5- East"
  })
}
