// The small park that the scenes share.
//
//     Crest, 12 a day:  West -5- Aspen -6- Birch -5- Cedar -6- Dune -5- East
//     River, 10 a day:  Bridge -4- Cedar -5- Elm -6- Falls
//
// Aspen and Birch are in North, and the others are in South. Any one camp on Crest can close, but
// no two neighbors. Closing Elm breaks River by itself.
import calls
import test_tabs { BrowserTab, css }
import time
import server/scenarios { anonymous, TestClient, wait }
import ../share/closure { Closure, Terms }
import ../share/conflicts
import ../share/days { Span }
import ../share/route { Route, route_of }
import ../share/season { Need, Wish }
import ../share/trail_warning { Warned }
import ./account { signed_in }
import ./calendar
import ./people { invited }
import ./places
import ./plans
import ./publishing { Card }
import ./trails

pub data TestPark { officer: TestClient, ids: Map<Text, Text> }

// The id of the district, camp or trail that has this name.
pub fn TestPark.id(self, name: Str) -> Text { @ids.get(name) else panic("there's no {name}") }

pub fn park_with_camps() -> TestPark {
  var park = TestPark { officer: signed_in("admin"), ids: Map() }
  for name in ["North", "South"] {
    park.ids[name] = park.officer.send(Server.places.add_district(name))
  }

  for name in ["Aspen", "Birch", "Cedar", "Dune", "Elm"] {
    district = if name == "Aspen" or name == "Birch" { "North" } else { "South" }
    park.ids[name] = park.officer.send(Server.places.add_camp(park.id(district), name))
  }

  park
}

pub fn park_with_trails() -> TestPark {
  var park = park_with_camps()
  (aspen, birch, cedar) = (park.id("Aspen"), park.id("Birch"), park.id("Cedar"))
  (dune, elm) = (park.id("Dune"), park.id("Elm"))
  crest = route_of(12, [(5, aspen), (6, birch), (5, cedar), (6, dune)], 5)
  river = Route {
    ..route_of(10, [(4, cedar), (5, elm)], 6),
    name: "River",
    start: "Bridge",
    finish: "Falls",
  }

  park.ids["Crest"] = park.officer.send(Server.trails.add(crest))
  park.ids["River"] = park.officer.send(Server.trails.add(river))
  park
}

// The park, with Ann posted to North and Bo to South.
pub fn staffed_park() -> (TestPark, TestClient, TestClient) {
  park = park_with_trails()
  ann = invited("ann", :ranger, park.id("North"))
  bo = invited("bo", :ranger, park.id("South"))
  (park, ann, bo)
}

// ## Closures

// A warning of these days covers any date in a scene.
pub const always = Span { first: 0, last: 100_000 }

const usual_reason = "Resting the ground"

// A scene starts on March 1, 2027, and these dates are in that year, as in "07-04".
pub fn nights(first: Str, last: Str, reason: Str = usual_reason) -> Terms {
  Terms { first: date_of(first), last: date_of(last), reason }
}

pub fn wish_for(first: Str, last: Str, needs: [Need]) -> Wish {
  Wish { first: date_of(first), last: date_of(last), reason: "Meadow", needs }
}

fn date_of(written: Str) -> time.Date { time.Date.parse("2027-{written}") else panic("not a date") }

pub fn seen_by(ranger: TestClient, id: Str) -> Closure {
  board = ranger.send(Server.calendar.staff_board(none))
  board.closures.first_where(closure => closure.id == id) else panic("it isn't listed")
}

// Plans a closure, accepting any gaps that it leaves, and returns its id.
pub fn TestPark.plan(self, ranger: TestClient, camp: Str, terms: Terms) -> Text {
  board = ranger.send(Server.calendar.staff_board(none))
  caused = conflicts.caused_by(board.park, board.closures, @id(camp), terms.span())
  ranger.send(Server.plans.add(@id(camp), caused, terms))
}

pub fn move(ranger: TestClient, id: Str, terms: Terms) {
  _ = ranger.send(Server.plans.change(id, [], calls.Edit.of(seen_by(ranger, id).terms(), terms)))
}

pub fn cancel(ranger: TestClient, id: Str) {
  ranger.send(Server.plans.cancel(calls.Seen.of(seen_by(ranger, id))))
}

// Publishes a closure as it's planned, accepting any gaps that it leaves.
pub fn TestPark.publish(self, id: Str) {
  (saved, board) = (seen_by(@officer, id), @officer.send(Server.calendar.board(none, true)))
  others = board.closures.filter(other => other.id != id)
  caused = conflicts.caused_by(board.park, others, saved.camp_id, saved.terms().span())
  @officer.send(Server.publishing.publish(calls.Seen.of(saved), caused))
}

pub fn TestPark.take_down(self, id: Str) {
  @officer.send(Server.publishing.take_down(calls.Seen.of(seen_by(@officer, id))))
}

pub fn TestPark.remove_camp(self, id: Str) {
  camp = @officer.send(Server.places.park()).camp(id)
  @officer.send(Server.places.remove_camp(calls.Seen.of(camp)))
}

// These closures' cards, as the officer sees them now.
pub fn TestPark.cards(self, ids: [Text]) -> calls.Seen<List<Card>> {
  park = @officer.send(Server.places.park())
  calls.Seen.of(ids.map(id => {
    closure = seen_by(@officer, id)
    Card { closure, camp_name: park.camp(closure.camp_id).name }
  }))
}

// The staff's calendar, with lines such as "Aspen Jul 1–10, 2027". If a closure hasn't the usual
// reason, its own follows, as in "Aspen Jul 1–10, 2027 · Bears".
pub fn calendar_of(ranger: TestClient) -> List<Text> {
  lines_of(ranger.send(Server.calendar.staff_board(none)))
}

pub fn calendar_for_visitors() -> List<Text> {
  lines_of(anonymous().send(Server.calendar.board(none, false)))
}

fn lines_of(board: calendar.Board) -> List<Text> {
  board.closures.map(closure => {
    terms = closure.terms()
    line = "{board.park.camp(closure.camp_id).name} {terms.span().text()}"
    if terms.reason == usual_reason { line } else { "{line} · {terms.reason}" }
  })
}

// ## Trails

// Crest as it's saved now, whatever it has been renamed to.
pub fn TestPark.crest(self) -> Route { @officer.send(Server.trails.route(@id("Crest"))) }

// The same, as in "Crest, 12 mi: West -5- Aspen -6- East".
pub fn TestPark.crest_text(self) -> Text {
  (park, route) = (@officer.send(Server.places.park()), @crest())
  legs = route.legs.map(leg => " -{leg.distance}- {park.camp(leg.camp_id).name}")
  stops = "{route.start}{legs.join("")} -{route.last_leg}- {route.finish}"
  "{route.name}, {route.distance_text(route.day_limit)}: {stops}".replace(".0", "")
}

// Changes Crest behind an officer's back, accepting any warning, and lets their editor hear of it.
pub fn TestPark.colleague_saves(self, change: fn(Route) -> Route) {
  (before, warned) = (@crest(), Warned { dates: [always], for_visitors: [always] })
  _ = @officer.send(
    Server.trails.change(@id("Crest"), calls.Edit.of(before, change(before)), warned)
  )
  wait(3s)
}

// Opens the trail editor by this link under Trails, which is where Back then leads.
pub fn open_editor(officer: TestClient, link: Str = "Edit Crest") -> BrowserTab {
  tab = officer.open_tab("/trails")
  tab.click(link)
  tab
}

// The name and the summary on each card under Trails.
pub fn trail_cards(tab: BrowserTab) -> List<Text> { tab.texts(css("article hgroup > *")) }
