// Planning a district's whole season at once.
import ./closure { Closure }
import ./days { Day }

// The last night before today on which one of these closures closed the camp.
pub fn last_rested(closures: [Closure], camp_id: Str, today: Day) -> Day? {
  own = closures.filter(closure => closure.camp_id == camp_id)
  begun = own.flat_map(closure => closure.spans()).filter(span => span.first < today)
  begun.map(span => min(span.last, today - 1)).max()
}
