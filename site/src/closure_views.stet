// How a closure is shown, on whichever screen.
import ../../share/closure { Closure, Status, Terms }
import ../../share/closure_part { ClosurePart, parts_of }
import ../../share/days { Span }
import ../../share/park { Park }

table tone(status: Status) -> Literal {
  :planned              => "hue-1"
  :published            => "success"
  :changed or :canceled => "warning"
  :kept                 => ""
}

pub view StatusBadge(status: Status) { <span class="badge {tone(status)}">{status.label}</span> }

// This has a line for each of the closure's parts that falls `during` these days. If it
// `has_links`, each leads to the closure's own screen, which is for staff, and shows its status.
pub view ClosureLines(park: Park, closure: Closure, during: Span, has_links: Bool) {
  for part in parts_of(closure) if part.touches(during) {
    <PartLine park={park} part={part} during={during} has_links={has_links}/>
  }
}

// If a change is waiting to be published, this shows whichever versions fall `during` these days.
view PartLine(park: Park, part: ClosurePart, during: Span, has_links: Bool) {
  live camp = park.camp(part.camp_id)
  live versions = part.versions
    .filter(it => it.terms.span().overlaps(during))
    .map(it => "{it.terms.span().text()} · {it.terms.reason}")

  <li>
    <div>
      <strong>
        if has_links {
          <a href="/closures/{part.closure_id}">{@camp.name}</a>
        } else {
          {@camp.name}
        }
      </strong>
      <small>"{park.district_name(@camp.district_id)} · {@versions.join("; ")}"</small>
    </div>
    if has_links { <StatusBadge status={part.status}/> }
  </li>
}

// A whole closure's dates: those that are kept, planned and published.
pub view Versions(closure: Closure) {
  <div class="versions">
    for run in closure.kept.sorted_by(it => it.first) key run.first {
      <TermsBox title="Already rested" terms={run}/>
    }
    if closure.status() is not :kept {
      <TermsBox title="The district plans" terms={closure.planned} otherwise="No closure"/>
      <TermsBox
        title="Visitors see"
        terms={closure.published}
        otherwise={if closure.kept.is_empty() { "Nothing" } else { "Just the rested nights" }}
      />
    }
  </div>
}

view TermsBox(title: Str, terms: Terms?, otherwise: Str = "") {
  <dl>
    <dt>{title}</dt>
    if terms is some(shown) {
      <dd><a href="/?date={shown.first}">{shown.span().text()}</a></dd>
      <dd class="muted">"{shown.span().nights().with_noun("night", "nights")} · {shown.reason}"</dd>
    } else {
      <dd>{otherwise}</dd>
    }
  </dl>
}
