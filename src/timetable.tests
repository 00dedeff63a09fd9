import tasks

// These camps can't all rest on any of these days.
data Clash { group: Group, span: Span }

fn puzzle_of(last: Day, nights: [Int], clashes: [Clash]) -> Puzzle {
  allowed = List.filled_by(last, i => {
    tonight = clashes.filter(clash => clash.span.has(i + 1))
    List.filled_by(group_count, n => tonight.all(clash => clash.group & ~u8(n) != 0))
  })

  Puzzle { season: Span { first: 1, last }, nights, allowed }
}

fn clash(group: Group, first: Day = 1, last: Day = 366) -> Clash {
  Clash { group, span: Span { first, last } }
}

test "the first camp waits if that's the only way to fit the second" {
  expect puzzle_of(31, [10, 10], [clash(0b11)]).solve() == [some(1), some(11)]
  expect puzzle_of(31, [10, 10], [clash(0b11), clash(0b10, 11)]).solve() == [some(11), some(1)]
}

test "a camp that can't fit is left out, and those below it are still tried" {
  puzzle = puzzle_of(31, [20, 12, 4], [clash(0b011), clash(0b110, 1, 22), clash(0b101)])
  expect puzzle.solve() == [some(1), none, some(21)]
  expect puzzle.longest_rest(puzzle.solve(), 1) == Span { first: 23, last: 31 }
  expect puzzle_of(31, [1], [clash(0b1)]).longest_rest([none], 0) is none
}

test "the longest rest is the earliest of those that are as long" {
  puzzle = puzzle_of(10, [9], [clash(1, 2, 2), clash(1, 6, 7)])
  expect puzzle.longest_rest([none], 0) == Span { first: 3, last: 5 }
}

// No order of starting fails before its last camp, and each has the whole year to look through. A
// test's time is counted in steps, which are slower than real ones, and a request is allowed 10 s.
test "eight camps take little time, whether or not they all fit" {
  var pairs = List<Clash>()
  for camp in 1..8 {
    for other in 0..camp { pairs.push(clash(joined(joined(0, camp), other))) }
  }

  not_all_at_once: List<Clash> = [clash(0b1111_1111, 366)]
  (nights, clashes, starts) = each(
    (List.filled(8, 45), copy pairs, List.filled_by(8, camp => some(1 + camp * 45))),
    (List.filled(8, 46), pairs, List.filled_by(7, camp => some(1 + camp * 46)) + [none]),
    (List.filled(8, 366), List<Clash>(), List.filled(8, some(1))),
    (List.filled(8, 366), not_all_at_once, List.filled(7, some(1)) + [none]),
  )

  puzzle = puzzle_of(366, nights, clashes)
  expect tasks.isolated(limits: tasks.Limits { cpu: :total(8s) }, () => puzzle.solve()) == starts
}
