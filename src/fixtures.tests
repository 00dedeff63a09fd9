// The small park that the scenes share.
//
//     Crest, 12 a day:  West -5- Aspen -6- Birch -5- Cedar -6- Dune -5- East
//     River, 10 a day:  Bridge -4- Cedar -7- Elm -3- Falls
//
// Aspen and Birch are in North, and the others are in South. Any one camp on Crest can close, but
// no two neighbors. Closing Cedar breaks River by itself.
import server/scenarios { TestClient }
import ../share/route { Route, route_of }
import ./account { signed_in }
import ./places
import ./trails

pub data TestPark { officer: TestClient, ids: Map<Text, Text> }

// The id of the district, camp or trail that has this name.
pub fn TestPark.id(self, name: Str) -> Text { @ids.get(name) else panic("there's no {name}") }

pub fn park_with_camps() -> TestPark {
  var park = TestPark { officer: signed_in("admin"), ids: Map() }
  for name in ["North", "South"] {
    park.ids[name] = park.officer.send(Server.places.add_district(name))
  }

  for name in ["Aspen", "Birch", "Cedar", "Dune", "Elm"] {
    district = if name == "Aspen" or name == "Birch" { "North" } else { "South" }
    park.ids[name] = park.officer.send(Server.places.add_camp(park.id(district), name))
  }

  park
}

pub fn park_with_trails() -> TestPark {
  var park = park_with_camps()
  (aspen, birch, cedar) = (park.id("Aspen"), park.id("Birch"), park.id("Cedar"))
  (dune, elm) = (park.id("Dune"), park.id("Elm"))
  crest = route_of(12, [(5, aspen), (6, birch), (5, cedar), (6, dune)], 5)
  river = Route {
    ..route_of(10, [(4, cedar), (7, elm)], 3),
    name: "River",
    start: "Bridge",
    finish: "Falls",
  }

  park.ids["Crest"] = park.officer.send(Server.trails.add(crest))
  park.ids["River"] = park.officer.send(Server.trails.add(river))
  park
}
