// A long trail as the officer enters it: its ends, its camps in order, and the distances between.
import ./gaps { Gap, Stop }
import ./park { Name }

pub table Unit | symbol: Str {
  miles        | "mi"
  kilometers   | "km"
}

// Tenths are exact, so a gap of just the limit is never a rounding error over it.
pub type Length = Decimal(1)
pub type Distance = Length where 0 <= it <= 200, "Enter a distance from 0 to 200."
pub type DayLimit = Length where 0 < it <= 200, "Enter a distance from 0.1 to 200."
pub type CampId = Text where not it.is_empty(), "Choose a camp."

// The walk to a camp from the stop before it. `id` only tells a form's rows apart.
pub data Leg { key id: Int, distance: Distance, camp_id: CampId }

pub const max_legs = 200

pub data Route {
  name: Name,
  unit: Unit,
  day_limit: DayLimit,
  start: Name,
  legs: List<Leg>,
  last_leg: Distance,
  finish: Name,
}

// Whether the two have the same route: their ends, camps, distances and unit (rule 13).
pub fn Route.has_route_of(self, other: Route) -> Bool {
  Route { ..other, name: @name, day_limit: @day_limit } == self
}

// ## Rule 1, in the trail's own terms
// Stop 0 is the start, each camp follows in turn, and the last stop is the finish.

// A stop's distance from the start, in tenths.
pub spec fn Route.position(self, stop: Int) -> Int {
  require 0 <= stop <= @legs.size + 1

  if stop <= @legs.size {
    @legs[..stop].sum(leg => leg.distance.units)
  } else {
    @legs.sum(leg => leg.distance.units) + @last_leg.units
  }
}

pub spec fn Route.is_open(self, closed: [Text], stop: Int) -> Bool {
  not (1 <= stop <= @legs.size and closed.has(@legs[stop - 1].camp_id))
}

pub spec fn Route.has_stretch(self, gap: Gap) -> Bool { gap.from < gap.to <= @legs.size + 1 }

pub spec fn Route.is_gap(self, closed: [Text], gap: Gap) -> Bool {
  @has_stretch(gap)
    and @is_open(closed, gap.from)
    and @is_open(closed, gap.to)
    and (every stop in gap.from + 1..gap.to { not @is_open(closed, stop) })
    and @position(gap.to) - @position(gap.from) > @day_limit.units
}

// Whether this camp lies between a gap's ends.
pub spec fn Route.is_inside(self, gap: Gap, camp_id: Str) -> Bool {
  any i, leg in @legs { gap.from < i + 1 < gap.to and leg.camp_id == camp_id }
}

// The first open stop from this one on.
pub spec fn Route.next_open(self, closed: [Text], from: Int) -> Int {
  require 0 <= from <= @legs.size + 1
  decreases @legs.size + 1 - from
  claim from <= result <= @legs.size + 1 and @is_open(closed, result)
  claim every stop in from..result { not @is_open(closed, stop) }

  if @is_open(closed, from) { from } else { @next_open(closed, from + 1) }
}

// The last open stop up to this one.
spec fn Route.last_open(self, closed: [Text], to: Int) -> Int {
  require to >= 0
  claim 0 <= result <= to and @is_open(closed, result)
  claim every stop in result + 1..=to { not @is_open(closed, stop) }

  if @is_open(closed, to) { to } else { @last_open(closed, to - 1) }
}

// A gap stays, or grows, when more camps close. So staff, who count plans and published closures
// together, never see a trail as usable when it isn't for visitors.
pub proof fn Route.closing_more_mends_nothing(self, closed: [Text], more: [Text], gap: Gap) {
  require @is_gap(closed, gap) and every id in closed { more.has(id) }
  claim any wider: Gap {
    @is_gap(more, wider) and wider.from <= gap.from and gap.to <= wider.to
  }

  around = Gap { from: @last_open(more, gap.from), to: @next_open(more, gap.to) }
  prove @position(around.from) <= @position(gap.from) and @position(gap.to) <= @position(around.to)
  prove @is_gap(more, around)  // It runs between the nearest stops that are still open.
}

// ## Finding the gaps

// The start, each camp and the finish, on a date when the camps in `closed` are closed.
pub fn Route.stops(self, closed: [Text]) -> List<Stop> {
  claim result.size == @legs.size + 2
  claim result[0] == Stop { position: 0, is_open: true }
  claim every i, leg in @legs {
    result[i + 1].position == result[i].position + leg.distance.units
      and result[i + 1].is_open == not closed.has(leg.camp_id)
  }

  claim result[@legs.size + 1].position == result[@legs.size].position + @last_leg.units
  claim result[@legs.size + 1].is_open
  claim every i, stop in result { stop.position == @position(i) }
  claim every i, stop in result { stop.is_open == @is_open(closed, i) }

  var stops: List<Stop> = [Stop { position: 0, is_open: true }]
  for done, leg in @legs {
    position = stops[done].position + leg.distance.units
    stops.push(Stop { position, is_open: not closed.has(leg.camp_id) })
  }

  stops.push(Stop { position: stops[@legs.size].position + @last_leg.units, is_open: true })
  stops
}

// The trail is usable just when this is empty.
pub fn Route.gaps(self, closed: [Text]) -> List<Gap> {
  claim every gap in result { @is_gap(closed, gap) }
  claim every gap: Gap {
    if @is_gap(closed, gap) { result.has(gap) }
  }

  gaps.find(@stops(closed), @day_limit.units)
}

pub fn Route.has_camp(self, camp_id: Str) -> Bool { @legs.any(leg => leg.camp_id == camp_id) }

// The ids of the closed camps between a gap's ends, in the trail's order.
pub fn Route.camps_inside(self, gap: Gap) -> List<Text> {
  claim result.size == gap.to - gap.from - 1
  claim every i, id in result { id == @legs[gap.from + i].camp_id }
  claim every id: Text { result.has(id) == @is_inside(gap, id) }

  @legs[gap.from..gap.to - 1].map(leg => Text(leg.camp_id))
}

pub fn Route.length_of(self, gap: Gap) -> Length {
  claim result.units == @position(gap.to) - @position(gap.from)

  stops = @stops([])
  Length.units(stops[gap.to].position - stops[gap.from].position)
}

pub fn Route.length(self) -> Length {
  claim result.units == @legs.sum(leg => leg.distance.units) + @last_leg.units

  @length_of(Gap { from: 0, to: @legs.size + 1 })
}

// As in "12.5 mi".
pub fn Route.distance_text(self, length: Length) -> Text { "{length} {@unit.symbol}" }

// As in "12 miles" or "19.3 kilometers".
pub fn Route.limit_text(self) -> Text {
  if @day_limit.units % 10 != 0 { return "{@day_limit} {@unit.name}" }
  (@day_limit.units / 10).with_noun(if @unit is :miles { "mile" } else { "kilometer" }, @unit.name)
}
