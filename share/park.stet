// The park's places, which anyone may see.
import ./days { Day }
import ./gaps { Gap }
import ./route { Route }

// A form shows the message that follows each `where`.
pub type Name = Text
  where not it.is_blank() and it.char_count() <= 60, "Enter a name of up to 60 characters."

pub data District { key id: Text, name: Name }

pub data Camp { key id: Text, name: Name, district_id: Text }
pub data Trail { key id: Text, route: Route }

// Each list is in the order of its names.
pub data Park {
  name: Name,
  today: Day,
  districts: List<District>,
  camps: List<Camp>,
  trails: List<Trail>,
}

pub fn Park.camps_in(self, district_id: Str) -> List<Camp> {
  @camps.filter(camp => camp.district_id == district_id)
}

// The server never removes a district or a camp while anything refers to it.
pub fn Park.district_name(self, id: Str) -> Text {
  @districts.first_where(district => district.id == id)?.name else panic("there's no such district")
}

pub fn Park.camp(self, id: Str) -> Camp { @find_camp(id) else panic("there's no such camp") }

// For an id that didn't come with this park. A screen's queries are answered one by one, so another
// may have a camp that has since been removed, or that this park doesn't have yet.
pub fn Park.find_camp(self, id: Str) -> Camp? { @camps.first_where(camp => camp.id == id) }

// For a camp that someone has chosen, and that an officer may have removed since.
pub fn Park.camp_name(self, id: Str) -> Text {
  @find_camp(id)?.name else "A camp that's been removed"
}

pub fn Park.has_camps_of(self, route: Route) -> Bool {
  route.legs.all(leg => @find_camp(leg.camp_id) is not none)
}

pub fn Park.trail(self, id: Str) -> Trail {
  @trails.first_where(trail => trail.id == id) else panic("there's no such trail")
}

// `stop` is an index into the route's `stops`.
pub fn Park.stop_name(self, route: Route, stop: Size) -> Text {
  if stop == 0 { return route.start }
  leg = route.legs.get(stop - 1) else return route.finish
  @camp(leg.camp_id).name
}

// As in "Elk Lake to Pine Flat".
pub fn Park.stretch_name(self, route: Route, gap: Gap) -> Text {
  "{@stop_name(route, gap.from)} to {@stop_name(route, gap.to)}"
}
