// Fits up to eight rests into a season. This knows nothing of trails, but only which groups of
// camps may rest together on each night. A camp is its position in the ranger's order.
import ../share/days { Day, Span }

// A set of camps, with a bit for each.
pub type Group = u8

pub const group_count = 256

pub fn has(group: Group, camp: Int) -> Bool { (group >> camp) & 1 == 1 }

fn joined(group: Group, camp: Int) -> Group { group | (u8(1) << camp) }

// Each camp's first night, or none if it isn't resting this season.
pub type Starts = List<Day?>

// `nights` has how many each camp needs. `allowed` has a row for each night of the season, which
// says of each group whether it may rest.
pub data Puzzle { season: Span, nights: List<Int>, allowed: List<List<Bool>> }

fn Puzzle.allows(self, day: Day, group: Group) -> Bool { @allowed[day - @season.first][group] }

fn Puzzle.resting(self, starts: [Day?], day: Day) -> Group {
  var group: Group = 0
  for camp, start in starts {
    if start is some(first) and first <= day < first + @nights[camp] { group = joined(group, camp) }
  }

  group
}

// Whether this camp could rest on this day too.
fn Puzzle.has_room(self, starts: [Day?], camp: Size, day: Day) -> Bool {
  @allows(day, joined(@resting(starts, day), camp))
}

// Rule 18: goes down the order, and includes each camp that can fit with those included above it.
pub fn Puzzle.solve(self) -> Starts {
  unplaced: Starts = List.filled(@nights.size, none)
  var starts = unplaced, included: Group = 0
  for camp in 0..@nights.size {
    if @earliest(joined(included, camp), unplaced, @season.first) is some(found) {
      (starts, included) = (found, joined(included, camp))
    }
  }

  starts
}

// The earliest way to add the `wanted` camps that aren't yet `placed`, with none of them starting
// before `from`.
//
// Trying every date for every camp would take years. But if dates fit, they still fit when the camp
// that starts next is moved as early as it can go beside those that started before it. So it's
// enough to try each order of starting, and eight camps have only 40,320 of those.
// allow(deep-input): each call places one of at most eight camps
fn Puzzle.earliest(self, wanted: Group, placed: [Day?], from: Day) -> Starts? {
  claim terminates
  decreases placed.count(start => start is none)

  var best: Starts? = none, is_complete = true
  for camp, start in placed {
    if start is not none or not has(wanted, camp) { continue }
    is_complete = false
    first = try @first_start(placed, camp, from)
    found = @earliest(wanted, starting(copy placed, camp, first), first) else continue
    if not (best is some(rival) and is_no_later(rival, found)) { best = found }
  }

  if is_complete { some(copy placed) } else { best }
}

fn starting(take starts: Starts, camp: Size, first: Day) -> Starts {
  starts[camp] = first
  starts
}

// Whether `a` has the earlier start for the first camp on which they differ, if there is one.
fn is_no_later(a: [Day?], b: [Day?]) -> Bool {
  for camp, start in a {
    if (start, b[camp]) is (some(own), some(other)) and own != other { return own < other }
  }

  true
}

// The first day from `from` on that this camp's rest could start, beside those that are `placed`.
fn Puzzle.first_start(self, placed: [Day?], camp: Size, from: Day) -> Day? {
  var first = from
  for day in from..@season.last + 1 {
    if not @has_room(placed, camp, day) {
      first = day + 1
    } else if day - first + 1 == @nights[camp] {
      return first
    }
  }

  none
}

// The longest rest that this camp could have beside the others, and the earliest if there's a tie.
pub fn Puzzle.longest_rest(self, starts: [Day?], camp: Size) -> Span? {
  var longest: Span? = none, first = @season.first
  for day in @season.first..@season.last + 1 {
    if not @has_room(starts, camp, day) {
      first = day + 1
    } else if day - first + 1 > (longest?.nights() else 0) {
      longest = Span { first, last: day }
    }
  }

  longest
}
