// Dates as numbers, so that they can be added and compared, and how they're written.
import time

// The number of days since January 1, 1970. A camp is closed on a day if nobody may spend that
// night.
pub type Day = Int

pub fn date(day: Day) -> time.Date { time.Date.from_day_number(day) }

// A run of days that includes both its first and its last.
pub data Span { first: Day, last: Day }

pub fn Span.has(self, day: Day) -> Bool { @first <= day <= @last }
pub fn Span.overlaps(self, other: Span) -> Bool { @first <= other.last and other.first <= @last }
pub fn Span.nights(self) -> Int { @last - @first + 1 }

pub fn Span.days(self) -> List<Day> { List.filled_by(@nights(), i => @first + i) }

pub spec fn has_day(spans: [Span], day: Day) -> Bool {
  any span in spans { span.has(day) }
}

// Its days that aren't in `other`, which make up to two runs.
pub fn Span.without(self, other: Span) -> List<Span> {
  require @first <= @last
  claim every part in result { @first <= part.first <= part.last <= @last }
  claim every day: Day { has_day(result, day) == (@has(day) and not other.has(day)) }

  var parts = List<Span>()
  if @first < other.first {
    parts.push(Span { first: @first, last: min(@last, other.first - 1) })
  }

  if other.last < @last {
    parts.push(Span { first: max(@first, other.last + 1), last: @last })
  }

  parts
}

// Its days that are in none of the others.
pub fn Span.outside(self, others: [Span]) -> List<Span> {
  require @first <= @last
  claim every part in result { @first <= part.first <= part.last <= @last }
  claim every day: Day {
    has_day(result, day) == (@has(day) and not has_day(others, day))
  }

  var parts: List<Span> = [self]
  for done, other in others {
    invariant every part in parts { @first <= part.first <= part.last <= @last }
    invariant every day: Day {
      has_day(parts, day) == (@has(day) and not has_day(others[..done], day))
    }

    if @overlaps(other) { parts = parts.flat_map(part => part.without(other)) }
  }

  parts
}

pub fn Span.of_month(month: time.YearMonth) -> Span {
  Span { first: month.first_day().day_number(), last: month.last_day().day_number() }
}

// The server's refusals have dates in them too, so these don't use the reader's locale.

// As in "Jul 4, 2027".
pub fn text(day: Day) -> Text { "{month_and_day(day)}, {date(day).year}" }

// As in "Jul 4–9, 2027" or "Jul 4 – Aug 2, 2027".
pub fn Span.text(self) -> Text {
  (first, last) = (date(@first), date(@last))
  if first == last { return text(@first) }
  if first.year != last.year { return "{text(@first)} – {text(@last)}" }
  if first.month != last.month { return "{month_and_day(@first)} – {text(@last)}" }
  "{month_and_day(@first)}–{last.day}, {last.year}"
}

pub fn month_and_day(day: Day) -> Text {
  "{time.month_names[date(day).month - 1].first_bytes(3)} {date(day).day}"
}
