// Fits up to eight rests into a season. This knows nothing of trails, but only which groups of
// camps may rest together on each night. A camp is its position in the ranger's order.
part timetable_proof

import ../share/days { Day, Span }

// A set of camps, with a bit for each.
pub type Group = u8

pub const group_count = 256

pub fn has(group: Group, camp: Int) -> Bool { 0 <= camp < 8 and (group >> camp) & 1 == 1 }

fn joined(group: Group, camp: Int) -> Group {
  require 0 <= camp < 8
  claim every other in 0..8 { has(result, other) == (other == camp or has(group, other)) }

  group | (u8(1) << camp)
}

// Each camp's first night, or none if it isn't resting this season.
pub type Starts = List<Day?>

// `nights` has how many each camp needs. `allowed` has a row for each night of the season, which
// says of each group whether it may rest.
pub data Puzzle { season: Span, nights: List<Int>, allowed: List<List<Bool>> }

pub fn Puzzle.allows(self, day: Day, group: Group) -> Bool { @allowed[day - @season.first][group] }

// What the search relies on. Most of all, any part of a group that may rest may do so without the
// others.
pub spec fn Puzzle.is_sound(self) -> Bool {
  @nights.size <= 8
    and (every count in @nights { count >= 1 })
    and @allowed.size == @season.last - @season.first + 1
    and (every row in @allowed { row.size == group_count })
    and every day in @season.first..=@season.last {
      @allows(day, 0) and every group: Group {
        every part: Group {
          if @allows(day, group) and is_part_of(part, group) { @allows(day, part) }
        }
      }
    }
}

pub spec fn is_part_of(part: Group, group: Group) -> Bool {
  every camp in 0..8 {
    if has(part, camp) { has(group, camp) }
  }
}

// Whether each rest is inside the season, and each night's camps may rest together.
pub spec fn Puzzle.fits(self, starts: [Day?]) -> Bool {
  starts.size == @nights.size
    and (every camp, start in starts {
      if start is some(first) {
        @season.first <= first and first + @nights[camp] - 1 <= @season.last
      }
    })
    and every day in @season.first..=@season.last { @allows(day, @resting(starts, day)) }
}

// Rule 18: whether `other` has a camp that's left out of `starts`, with just those included above
// it.
pub spec fn fits_one_left_out(other: [Day?], starts: [Day?]) -> Bool {
  any left in 0..starts.size {
    starts[left] is none and every camp in 0..starts.size {
      (other[camp] is not none) == (camp == left or (camp < left and starts[camp] is not none))
    }
  }
}

// Whether `other` has the same camps, and starts one sooner without moving any above it.
pub spec fn starts_one_sooner(other: [Day?], starts: [Day?]) -> Bool {
  have_same_camps(other, starts) and any camp in 0..starts.size {
    other[camp] is some(sooner)
      and starts[camp] is some(later)
      and sooner < later
      and every above in 0..camp { other[above] == starts[above] }
  }
}

pub fn Puzzle.resting(self, starts: [Day?], day: Day) -> Group {
  require starts.size == @nights.size <= 8
  claim never panics
  claim every camp in 0..8 {
    has(result, camp)
      == (camp < starts.size
        and starts[camp] is some(first)
        and first <= day < first + @nights[camp])
  }

  var group: Group = 0
  for camp, start in starts {
    // The claims ask about every day that there is, so this mustn't overflow.
    if start is some(first) and 0 <= i128(day) - first < @nights[camp] {
      group = joined(group, camp)
    }
  }

  group
}

// Whether this camp could rest on this day too.
fn Puzzle.has_room(self, starts: [Day?], camp: Size, day: Day) -> Bool {
  @allows(day, joined(@resting(starts, day), camp))
}

// Rule 18: goes down the order, and includes each camp that can fit with those included above it.
pub fn Puzzle.solve(self) -> Starts {
  proved require @is_sound()
  claim @fits(result)
  claim every other: Starts {
    if @fits(other) {
      not fits_one_left_out(other, result) and not starts_one_sooner(other, result)
    }
  }

  unplaced: Starts = List.filled(@nights.size, none)
  var starts = unplaced, included: Group = 0
  for camp in 0..@nights.size {
    invariant @fits(starts) and has_just(starts, included)
    invariant every later in camp..8 { not has(included, later) }
    invariant every other: Starts {
      if @fits(other) and has_just(other, included) { not starts_one_sooner(other, starts) }
    }

    invariant every other: Starts {
      every left in 0..camp {
        if @fits(other) and not has(included, left) { not has_up_to(other, included, left) }
      }
    }

    if @earliest(joined(included, camp), unplaced, @season.first) is some(found) {
      (starts, included) = (found, joined(included, camp))
    }
  }

  starts
}

// The earliest way to add the `wanted` camps that aren't yet `placed`, with none of them starting
// before `from`.
//
// Trying every date for every camp would take years. But if dates fit, they still fit when the camp
// that starts next is moved as early as it can go beside those that started before it. So it's
// enough to try each order of starting, and eight camps have only 40,320 of those.
// allow(deep-input): each call places one of at most eight camps
fn Puzzle.earliest(self, wanted: Group, placed: [Day?], from: Day) -> Starts? {
  proved require @is_sound() and @fits(placed) and from >= @season.first
  proved require every camp, start in placed { start is none or has(wanted, camp) }
  claim if result is some(found) { @fits(found) and has_just(found, wanted) }
  claim every other: Starts {
    if @leads_to(other, wanted, placed, from) {
      result is some(found) and not starts_one_sooner(other, found)
    }
  }

  claim terminates
  decreases placed.count(start => start is none)

  var best: Starts? = none, is_complete = true
  for camp, start in placed {
    invariant is_complete == every tried in 0..camp { not is_waiting(wanted, placed, tried) }
    invariant if best is some(found) { @fits(found) and has_just(found, wanted) }
    invariant every other: Starts {
      every tried in 0..camp {
        if @leads_to(other, wanted, placed, from) and starts_next(other, wanted, placed, tried) {
          best is some(found) and not starts_one_sooner(other, found)
        }
      }
    }

    if start is not none or not has(wanted, camp) { continue }
    is_complete = false
    prove every other: Starts {
      if @leads_to(other, wanted, placed, from) {
        other[camp] is some(day) and day >= from and @can_start(placed, camp, day)
      }
    } by {
      @keeps_its_room(other, wanted, placed, from, camp)
    }

    first = try @first_start(placed, camp, from)
    next = starting(copy placed, camp, first)
    proof @still_fits(placed, next, camp, first)

    found = @earliest(wanted, next, first) else continue
    best = if best is some(rival) { sooner_of(rival, found) } else { found }
  }

  prove every other: Starts {
    if @leads_to(other, wanted, placed, from) and not is_complete {
      any camp in 0..placed.size { starts_next(other, wanted, placed, camp) }
    }
  } by {
    one_starts_next(other, wanted, placed, placed.size)
  }

  if is_complete { some(copy placed) } else { best }
}

fn starting(take starts: Starts, camp: Size, first: Day) -> Starts {
  starts[camp] = first
  starts
}

// Whichever has the earlier start for the first camp on which they differ.
fn sooner_of(take a: Starts, take b: Starts) -> Starts {
  proved require have_same_camps(a, b)
  claim result == a or result == b
  claim every other: Starts {
    if starts_one_sooner(other, result) {
      starts_one_sooner(other, a) and starts_one_sooner(other, b)
    }
  }

  for camp in 0..a.size {
    if (a[camp], b[camp]) is (some(own), some(other)) and own != other {
      return if own < other { a } else { b }
    }
  }

  a
}

// The first day from `from` on that this camp's rest could start, beside those that are `placed`.
fn Puzzle.first_start(self, placed: [Day?], camp: Size, from: Day) -> Day? {
  proved require @is_sound() and from >= @season.first and camp < placed.size == @nights.size
  claim if result is some(found) { found >= from and @can_start(placed, camp, found) }
  claim every start: Day {
    if start >= from and @can_start(placed, camp, start) {
      result is some(found) and found <= start
    }
  }

  var first = from
  for day in from..@season.last + 1 {
    invariant every night in first..day { @has_room(placed, camp, night) }

    if not @has_room(placed, camp, day) {
      first = day + 1
    } else if day - first + 1 == @nights[camp] {
      return first
    }
  }

  none
}

// The longest rest that this camp could have beside the others, and the earliest if there's a tie.
pub fn Puzzle.longest_rest(self, starts: [Day?], camp: Size) -> Span? {
  var longest: Span? = none, first = @season.first
  for day in @season.first..@season.last + 1 {
    if not @has_room(starts, camp, day) {
      first = day + 1
    } else if day - first + 1 > (longest?.nights() else 0) {
      longest = Span { first, last: day }
    }
  }

  longest
}
