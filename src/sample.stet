// A made-up park, for an officer who wants to try the app. It has no closures, since only a
// district's rangers can plan those.
import calls
import server/backend { Staff, Tx, User }
import ../share/park { Name }
import ../share/route { DayLimit, Distance, Leg, Route }
import ../share/trail_warning { Warned }
import ./state { Camp, State }

data SampleDistrict { name: Name, camps: List<Name> }

const districts: List<SampleDistrict> = [
  SampleDistrict {
    name: "Cascade",
    camps: ["Alder Flat", "Marmot Basin", "Hidden Tarn", "Fern Hollow", "Twin Falls"],
  },
  SampleDistrict {
    name: "High Divide",
    camps: ["Ptarmigan Pass", "Larch Lake", "Glacier View", "Elk Meadow", "Windy Gap"],
  },
  SampleDistrict {
    name: "Sage Valley",
    camps: ["Juniper Spring", "Otter Bend", "Cottonwood", "Red Bluff"],
  },
]

// Each camp is named, with its distance from the stop before.
data SampleTrail {
  name: Name,
  day_limit: DayLimit,
  start: Name,
  camps: List<(Distance, Text)>,
  last_leg: Distance,
  finish: Name,
}

const trails: List<SampleTrail> = [
  SampleTrail {
    name: "Skyline Traverse",
    day_limit: 14,
    start: "West Gate",
    camps: [
      (5.2, "Alder Flat"), (6.8, "Marmot Basin"), (5.9, "Hidden Tarn"), (7.1, "Ptarmigan Pass"),
      (4.6, "Larch Lake"), (8.3, "Elk Meadow"), (5.4, "Juniper Spring"),
    ],
    last_leg: 6.7,
    finish: "East Portal",
  },
  SampleTrail {
    name: "Otter River Trail",
    day_limit: 15,
    start: "Mill Bridge",
    camps: [
      (6.5, "Fern Hollow"), (7.4, "Twin Falls"), (6.9, "Otter Bend"), (5.5, "Cottonwood"),
      (8, "Red Bluff"),
    ],
    last_leg: 4.2,
    finish: "Ferry Landing",
  },
  SampleTrail {
    name: "Glacier Loop",
    day_limit: 11,
    start: "Divide Station",
    camps: [
      (4.1, "Larch Lake"), (5.6, "Glacier View"), (6.2, "Windy Gap"), (3.9, "Ptarmigan Pass"),
    ],
    last_leg: 5.8,
    finish: "Divide Station",
  },
]

export mutation load(staff: Staff, edit db: State, edit tx: Tx) {
  if db.districts.size() > 0 or db.trails.size() > 0 {
    fail calls.invalid("The sample can only be loaded into an empty park.")
  }

  var camp_ids = Map<Text, Text>()
  for district in districts {
    invariant every _, id in camp_ids { db.camps.row(id) is not none }
    invariant every id: Text {
      if (old db).camps.row(id) is not none { db.camps.row(id) is not none }
    }

    district_id = tx.new_id()
    db.districts.insert(district_id, district.name)
    for name in district.camps {
      invariant every _, id in camp_ids { db.camps.row(id) is not none }
      invariant every id: Text {
        if (old db).camps.row(id) is not none { db.camps.row(id) is not none }
      }

      camp_ids[name] = tx.new_id()
      db.camps.insert(camp_ids[name], Camp { name, district_id })
    }
  }

  for trail in trails {
    db.save_trail(User.of_staff(staff), tx.now, tx.new_id(), route_for(trail, camp_ids), Warned {})
  }
}

fn route_for(trail: SampleTrail, camp_ids: Map<Text, Text>) -> Route {
  claim every leg in result.legs {
    any _, id in camp_ids { id == leg.camp_id }
  }

  SampleTrail { name, day_limit, start, camps, last_leg, finish } = trail
  legs = List.filled_by(camps.size, id => Leg {
    id,
    distance: camps[id].0,
    camp_id: camp_ids[camps[id].1],
  })

  Route { name, unit: :miles, day_limit, start, legs, last_leg, finish }
}
