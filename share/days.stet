// Dates as numbers, so that they can be added and compared, and how they're written.
import time

// The number of days since January 1, 1970. A camp is closed on a day if nobody may spend that
// night.
pub type Day = Int

pub fn date(day: Day) -> time.Date { time.Date.from_day_number(day) }

// A run of days that includes both its first and its last.
pub data Span { first: Day, last: Day }

pub fn Span.has(self, day: Day) -> Bool { @first <= day <= @last }
pub fn Span.overlaps(self, other: Span) -> Bool { @first <= other.last and other.first <= @last }
pub fn Span.nights(self) -> Int { @last - @first + 1 }

pub fn Span.days(self) -> List<Day> { List.filled_by(@nights(), i => @first + i) }

pub fn Span.of_month(month: time.YearMonth) -> Span {
  Span { first: month.first_day().day_number(), last: month.last_day().day_number() }
}

// The server's refusals have dates in them too, so these don't use the reader's locale.

// As in "Jul 4, 2027".
pub fn text(day: Day) -> Text { "{month_and_day(day)}, {date(day).year}" }

// As in "Jul 4–9, 2027" or "Jul 4 – Aug 2, 2027".
pub fn Span.text(self) -> Text {
  (first, last) = (date(@first), date(@last))
  if first == last { return text(@first) }
  if first.year != last.year { return "{text(@first)} – {text(@last)}" }
  if first.month != last.month { return "{month_and_day(@first)} – {text(@last)}" }
  "{month_and_day(@first)}–{last.day}, {last.year}"
}

pub fn month_and_day(day: Day) -> Text {
  "{time.month_names[date(day).month - 1].first_bytes(3)} {date(day).day}"
}
