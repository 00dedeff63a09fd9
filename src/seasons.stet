// A ranger plans a season's rests for several of their camps at once.
import server/backend { Now, User }
import ../share/days { Day }
import ../share/park { Name }
import ../share/season
import ./access
import ./places
import ./state { State }

pub data RestedCamp { key id: Text, name: Name, last_rested: Day? }

// The caller's district's camps, the longest without rest first. A board doesn't go back far enough
// for the page to work this out.
export query camps(user: User, db: State, now: Now) -> List<RestedCamp> {
  district_id = access.own_district(db, user.id)
  (park, published) = (places.read_park(db, now), access.published_closures(db))
  by_name = park.camps_in(district_id).map(camp => RestedCamp {
    id: camp.id,
    name: camp.name,
    last_rested: season.last_rested(published, camp.id, park.today),
  })

  by_name.sorted_by(camp => camp.last_rested else Int.min_value())
}
