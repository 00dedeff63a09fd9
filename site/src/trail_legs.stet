// A distance belongs to a pair of neighboring stops, so adding a camp or taking one out also
// changes the walk to the stop after it. `position` counts the camps from 0, and then the finish.
import editing { Draft }
import ../../share/route { Distance, Leg, Route }

fn distance_to(route: Draft<Route>, position: Size) -> Distance? {
  if position < route.legs.size {
    route.legs[position].distance.value()
  } else {
    route.last_leg.value()
  }
}

// With none, it's left blank for the officer to enter.
fn set_distance_to(edit route: Draft<Route>, position: Size, distance: Distance?) {
  edit field = if position < route.legs.size {
    route.legs[position].distance
  } else {
    route.last_leg
  }

  if distance is some(known) { field.set(known) } else { editing.enter(edit field, "") }
}

pub fn add_camp(edit route: Draft<Route>, position: Size, id: Int) {
  set_distance_to(edit route, position, none)
  var leg = Draft<Leg>.blank()
  leg.id.set(id)
  route.legs.insert(position, leg)
}

pub fn take_out_camp(edit route: Draft<Route>, position: Size) {
  joined = match (distance_to(route, position), distance_to(route, position + 1)) {
    (some(before), some(after)) => Distance.of(before + after)
    else => none
  }

  _ = route.legs.remove(position)
  set_distance_to(edit route, position, joined)
}
