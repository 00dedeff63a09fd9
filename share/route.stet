// A long trail as the officer enters it: its ends, its camps in order, and the distances between.
import ./gaps { Gap, Stop }
import ./park { Name }

pub table Unit | symbol: Str {
  miles        | "mi"
  kilometers   | "km"
}

// Tenths are exact, so a gap of just the limit is never a rounding error over it.
pub type Length = Decimal(1)
pub type Distance = Length where 0 <= it <= 200, "Enter a distance from 0 to 200."
pub type DayLimit = Length where 0 < it <= 200, "Enter a distance from 0.1 to 200."
pub type CampId = Text where not it.is_empty(), "Choose a camp."

// The walk to a camp from the stop before it. `id` only tells a form's rows apart.
pub data Leg { key id: Int, distance: Distance, camp_id: CampId }

pub const max_legs = 200

pub data Route {
  name: Name,
  unit: Unit,
  day_limit: DayLimit,
  start: Name,
  legs: List<Leg>,
  last_leg: Distance,
  finish: Name,
}

// The start, each camp and the finish, on a date when the camps in `closed` are closed.
pub fn Route.stops(self, closed: [Text]) -> List<Stop> {
  claim result.size == @legs.size + 2
  claim result[0] == Stop { position: 0, is_open: true }
  claim every i, leg in @legs {
    result[i + 1].position == result[i].position + leg.distance.units
      and result[i + 1].is_open == not closed.has(leg.camp_id)
  }

  claim result[@legs.size + 1].position == result[@legs.size].position + @last_leg.units
  claim result[@legs.size + 1].is_open

  var stops: List<Stop> = [Stop { position: 0, is_open: true }]
  for done, leg in @legs {
    invariant stops.size == done + 1 and stops[0] == Stop { position: 0, is_open: true }
    invariant every i in 0..done {
      stops[i + 1].position == stops[i].position + @legs[i].distance.units
        and stops[i + 1].is_open == not closed.has(@legs[i].camp_id)
    }

    position = stops[done].position + leg.distance.units
    stops.push(Stop { position, is_open: not closed.has(leg.camp_id) })
  }

  stops.push(Stop { position: stops[@legs.size].position + @last_leg.units, is_open: true })
  stops
}

// The trail is usable just when this is empty.
pub fn Route.gaps(self, closed: [Text]) -> List<Gap> {
  claim every gap in result {
    gaps.is_gap(@stops(closed), @day_limit.units, gap.from, gap.to)
  }

  claim gaps.has_all(result, @stops(closed), @day_limit.units, @legs.size + 2)

  gaps.find(@stops(closed), @day_limit.units)
}

pub fn Route.has_camp(self, camp_id: Str) -> Bool { @legs.any(leg => leg.camp_id == camp_id) }

// The ids of the closed camps between a gap's ends.
pub fn Route.camps_inside(self, gap: Gap) -> List<Text> {
  @legs[gap.from..gap.to - 1].map(leg => Text(leg.camp_id))
}

pub fn Route.length_of(self, gap: Gap) -> Length {
  stops = @stops([])
  Length.units(stops[gap.to].position - stops[gap.from].position)
}

pub fn Route.length(self) -> Length { @length_of(Gap { from: 0, to: @legs.size + 1 }) }

// As in "12.5 mi".
pub fn Route.distance_text(self, length: Length) -> Text { "{length} {@unit.symbol}" }
