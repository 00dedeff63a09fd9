// An officer enters the long trails. Everyone reads them as part of the park.
import calls { Edit, Seen }
import server/backend { Now, Staff, Tx, User }
import ../share/park { Park, Trail }
import ../share/route { max_legs, Route }
import ../share/trail_warning { Warned }
import ./places
import ./state { State }

fn saved_route(db: State, id: Str) -> Route {
  db.trails.get(id)?.route else fail calls.not_found("That trail has been removed.")
}

fn save(edit db: State, staff: Staff, now: Moment, id: Str, entered: Route, warned: Warned) {
  if entered.legs.size > max_legs {
    fail calls.invalid("A trail can have up to {max_legs} camps.")
  }

  for leg in entered.legs { _ = places.camp(db, leg.camp_id) }
  others = db.trails.all().to_list().filter(row => row.0 != id)
  places.check_name_is_free(entered.name, others.map(row => Text(row.1.route.name)))
  check_is_walkable(places.read_park(db, now), entered)
  db.save_trail(User.of_staff(staff), now, id, entered, warned)
}

// Such a trail would be unusable on every date, with no closure to blame. It's most likely a typo.
fn check_is_walkable(park: Park, entered: Route) {
  gap = entered.gaps([]).first() else return
  stretch = park.stretch_name(entered, gap)
  length = entered.distance_text(entered.length_of(gap))
  fail calls.invalid(
    "{stretch} is {length}, which is more than a day's walk even with every camp open."
  )
}

// This fills the editor.
export query route(_: Staff, db: State, id: Text) -> Route { saved_route(db, id) }

// `warned` has the dates that the officer was told the trail would become unusable on.
export mutation add(
  staff: Staff,
  edit db: State,
  edit tx: Tx,
  entered: Route,
  warned: Warned = Warned {},
) -> Text {
  id = tx.new_id()
  save(edit db, staff, tx.now, id, entered, warned)
  id
}

export mutation change(
  staff: Staff,
  edit db: State,
  now: Now,
  id: Text,
  edited: Edit<Route>,
  warned: Warned = Warned {},
) -> Route {
  entered = edited.over(saved_route(db, id))
  save(edit db, staff, now, id, entered, warned)
  entered
}

export mutation remove(_: Staff, edit db: State, seen: Seen<Trail>) {
  id = seen.value.id
  seen.check_unchanged(Trail { id, route: saved_route(db, id) })
  db.remove_trail(id)
}
