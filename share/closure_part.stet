// How a closure is listed and drawn. Each run of its kept nights is a part, and so is the rest of
// it.
import ./closure { Closure, Status, Terms }
import ./days { Day, Span }

pub table Standing | label: Str {
  planned          | "not published"
  published        | "published"
  dropped          | "published, but no longer planned"
  kept             | "over"
}

pub data Version { terms: Terms, standing: Standing }

// While a change is waiting, `versions` has the plan and then what's published. Otherwise it has
// one.
pub data ClosurePart {
  key part_id: Text,
  closure_id: Text,
  camp_id: Text,
  status: Status,
  versions: List<Version>,
}

pub fn parts_of(closure: Closure) -> List<ClosurePart> {
  var parts = closure.kept.map(run => ClosurePart {
    part_id: "{closure.id} {run.first}",
    closure_id: closure.id,
    camp_id: closure.camp_id,
    status: :kept,
    versions: [Version { terms: run, standing: :kept }],
  })

  status = closure.status()
  if status is :kept { return parts }
  parts.push(ClosurePart {
    part_id: closure.id,
    closure_id: closure.id,
    camp_id: closure.camp_id,
    status,
    versions: versions_of(closure),
  })

  parts
}

fn versions_of(closure: Closure) -> List<Version> {
  var versions = List<Version>()
  is_as_published = closure.planned == closure.published
  if closure.planned is some(terms) {
    versions.push(Version { terms, standing: if is_as_published { :published } else { :planned } })
  }

  if closure.published is some(terms) and not is_as_published {
    versions.push(Version { terms, standing: :dropped })
  }

  versions
}

// The dates that a table lists it by.
pub fn ClosurePart.terms(self) -> Terms { @versions[0].terms }

pub fn ClosurePart.touches(self, period: Span) -> Bool {
  @versions.any(version => version.terms.span().overlaps(period))
}

pub fn ClosurePart.ends_before(self, day: Day) -> Bool {
  @versions.all(version => version.terms.span().last < day)
}
