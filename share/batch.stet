// Several closures that are published with one press, and the gaps that they leave together.
import ./closure { Closure, nights_to_keep }
import ./conflicts { Conflict }
import ./days { Day }
import ./park { Park }

// What visitors would see if the closures with the `ticked` ids were published, and no others.
pub fn once_published(closures: [Closure], ticked: [Text], today: Day) -> List<Closure> {
  closures.filter_map(closure => {
    if not ticked.has(closure.id) { return closure.as_published() }
    kept = nights_to_keep(closure.kept, closure.published, closure.planned, today)
    if closure.planned is none and kept.is_empty() { return none }
    Closure { ..closure, published: closure.planned, kept }
  })
}

// The conflicts that the ticked closures share the blame for, from today on. `after` is what
// visitors see once they're all published, since one may mend a gap that another would leave.
pub fn caused_by(park: Park, after: [Closure], ticked: [Text]) -> List<Conflict> {
  conflicts.in_park(park, after, park.today).filter(it => it.closure_ids.any(id => ticked.has(id)))
}

// The first of those conflicts that isn't among the ones that the officer was `shown`.
pub fn first_unwarned(
  park: Park,
  after: [Closure],
  ticked: [Text],
  shown: [Conflict],
) -> Conflict? {
  caused_by(park, after, ticked).first_where(conflict => not conflict.is_among(shown))
}

// As in "Published 2 new closures, 1 change and 1 cancellation."
pub fn summary(ticked: [Closure]) -> Text {
  kinds = [
    (ticked.count(it => it.status() is :planned), "new closure"),
    (ticked.count(it => it.status() is :changed), "change"),
    (ticked.count(it => it.status() is :canceled), "cancellation"),
  ]

  // `locale.list` would put a comma before the "and".
  var counts =
    kinds.filter(((count, _)) => count > 0).map(((count, noun)) => count.with_noun(noun, "{noun}s"))
  last = counts.pop() else panic("nothing was published")
  if counts.is_empty() { "Published {last}." } else { "Published {counts.join(", ")} and {last}." }
}
