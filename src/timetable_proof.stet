// The terms and lemmas behind the proof that the search misses no dates. None of this runs.
part of timetable

spec fn have_same_camps(a: [Day?], b: [Day?]) -> Bool {
  a.size == b.size and every camp in 0..a.size { (a[camp] is none) == (b[camp] is none) }
}

spec fn has_just(starts: [Day?], group: Group) -> Bool {
  every camp in 0..starts.size { (starts[camp] is not none) == has(group, camp) }
}

// Whether it has just the camp `last`, and those of the group that are above it.
spec fn has_up_to(starts: [Day?], group: Group, last: Int) -> Bool {
  every camp in 0..starts.size {
    (starts[camp] is not none) == (camp == last or (camp < last and has(group, camp)))
  }
}

spec fn is_waiting(wanted: Group, placed: [Day?], camp: Int) -> Bool {
  placed[camp] is none and has(wanted, camp)
}

spec fn is_by(start: Day?, deadline: Day?) -> Bool {
  start is some(day) and deadline is some(latest) and day <= latest
}

spec fn Puzzle.can_start(self, placed: [Day?], camp: Size, first: Day) -> Bool {
  first + @nights[camp] - 1 <= @season.last and every day: Day {
    if first <= day < first + @nights[camp] { @has_room(placed, camp, day) }
  }
}

// Whether `other` is a way to fit the wanted camps that the search is following. The camps that are
// placed are those that start first in it, and none has been placed later than it is there.
spec fn Puzzle.leads_to(self, other: [Day?], wanted: Group, placed: [Day?], from: Day) -> Bool {
  @fits(other)
    and has_just(other, wanted)
    and (every camp in 0..placed.size {
      if placed[camp] is not none { is_by(placed[camp], other[camp]) }
    })
    and every waiting in 0..placed.size {
      if is_waiting(wanted, placed, waiting) {
        is_by(from, other[waiting]) and every camp in 0..placed.size {
          if placed[camp] is not none { is_by(other[camp], other[waiting]) }
        }
      }
    }
}

// Whether, of the camps that are waiting, this one starts first in `other`.
spec fn starts_next(other: [Day?], wanted: Group, placed: [Day?], camp: Int) -> Bool {
  is_waiting(wanted, placed, camp) and every waiting in 0..placed.size {
    if is_waiting(wanted, placed, waiting) { is_by(other[camp], other[waiting]) }
  }
}

proof fn one_starts_next(other: [Day?], wanted: Group, placed: [Day?], count: Size) {
  require count <= placed.size <= 8 and other.size == placed.size and has_just(other, wanted)
  claim (every camp in 0..count { not is_waiting(wanted, placed, camp) }) or any camp in 0..count {
    is_waiting(wanted, placed, camp) and every waiting in 0..count {
      if is_waiting(wanted, placed, waiting) { is_by(other[camp], other[waiting]) }
    }
  }

  if count > 0 { one_starts_next(other, wanted, placed, count - 1) }
}

// The heart of the proof. The placed rests had all begun by this camp's first night in `other`, and
// have only been moved earlier. So on each of its nights, it has the same company or less.
proof fn Puzzle.keeps_its_room(
  self,
  other: [Day?],
  wanted: Group,
  placed: [Day?],
  from: Day,
  camp: Size,
) {
  require @is_sound() and from >= @season.first and camp < placed.size == @nights.size
  require @leads_to(other, wanted, placed, from) and is_waiting(wanted, placed, camp)
  claim other[camp] is some(first) and first >= from and @can_start(placed, camp, first)

  first = other[camp] else never
  prove every day: Day {
    if first <= day < first + @nights[camp] { @has_room(placed, camp, day) }
  } by {
    prove is_part_of(@resting(placed, day), @resting(other, day))
  }
}

proof fn Puzzle.still_fits(self, placed: [Day?], next: [Day?], camp: Size, first: Day) {
  require @is_sound() and @fits(placed) and camp < placed.size == next.size
  require first >= @season.first and @can_start(placed, camp, first)
  require every it in 0..next.size {
    next[it] == if it == camp { some(first) } else { placed[it] }
  }

  claim @fits(next)

  prove every day in @season.first..=@season.last { @allows(day, @resting(next, day)) } by {
    if first <= day < first + @nights[camp] {
      @allows_part(day, joined(@resting(placed, day), camp), @resting(next, day))
    }
  }
}

proof fn Puzzle.allows_part(self, day: Day, group: Group, part: Group) {
  require @is_sound() and @season.has(day) and @allows(day, group) and is_part_of(part, group)
  claim @allows(day, part)
}
