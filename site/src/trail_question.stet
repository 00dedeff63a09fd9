// Asks an officer before they make a trail unusable (rule 14).
import widgets/dialog
import ../../share/closure { Closure }
import ../../share/conflicts { Conflict }
import ../../share/park { Park, Trail }
import ../../share/route { Route }
import ../../share/trail_warning { dates_of, new_conflicts, Warned }
import ../../src/calendar { Board }
import ./closure_parts { GapDetails }

// The gaps that would be new on one calendar, and the closures that they name.
data Outlook { closures: List<Closure>, found: List<Conflict> }

// This doesn't follow what others do meanwhile, so the officer accepts just what they were shown.
// The park's only trail is the one that was entered.
data Question { park: Park, visitors: Outlook, staff: Outlook }

var question: Question? = none
var is_accepted = false

// Returns the dates that the officer has accepted, or none if they went back. `saved` is none for a
// new trail.
pub fn warn(board: Board, saved: Route?, entered: Route) -> Warned? {
  if not entered.gaps([]).is_empty() { return Warned {} }  // The server refuses this, and says why.

  (trail, today) = (Trail { id: "entered", route: entered }, board.park.today)
  published = board.closures.filter_map(closure => closure.as_published())
  for_visitors = new_conflicts(trail, saved, published, today)
  for_staff = new_conflicts(trail, saved, board.closures, today)
  if for_visitors.is_empty() and for_staff.is_empty() { return Warned {} }

  asked = Question {
    park: Park { ..board.park, trails: [trail] },
    visitors: Outlook { closures: published, found: for_visitors },
    staff: Outlook { closures: board.closures, found: without_repeats(for_staff, for_visitors) },
  }

  if not await confirm(asked) { return none }
  Warned { dates: dates_of(for_staff + for_visitors), for_visitors: dates_of(for_visitors) }
}

// Leaves out the days on which the same gap, by the same closures, is `listed` already.
fn without_repeats(found: [Conflict], listed: [Conflict]) -> List<Conflict> {
  found.flat_map(conflict => {
    same = listed.filter(it => it.gap == conflict.gap and it.closure_ids == conflict.closure_ids)
    trail_warning.cut(conflict, dates_of(same))
  })
}

// This is like `dialog.confirm`, which can only show plain text.
pub fn confirm(asked: Question) -> Bool {
  (@question, @is_accepted) = (asked, false)
  await until @question is none
  @is_accepted
}

// Draw this beside the form. Leaving its screen counts as going back.
pub view TrailQuestion() {
  task decline_on_leaving {
    on_exit(() => { @question = none })
    await until false
  }

  asked = @question else return
  title = "Saving this would make {asked.park.trails[0].route.name} unusable"

  <dialog.AlertDialog class="wide-question" aria-label={title} on.close={@question = none}>
    <div class="stack">
      <h2>{title}</h2>
      <div class="stack new-gaps" tabindex="0">
        <Gaps
          title="Visitors will see it as unusable on these dates"
          park={asked.park}
          outlook={asked.visitors}
        />
        <Gaps
          title="Visitors won't see these gaps unless the plans are published"
          park={asked.park}
          outlook={asked.staff}
        />
      </div>
      <div class="row">
        <button class="end" autofocus on.click={@question = none}>"Go back"</button>
        <button class="primary" on.click={(@question, @is_accepted) = (none, true)}>
          "Save anyway"
        </button>
      </div>
    </div>
  </dialog.AlertDialog>
}

// The closures aren't drawn as they are for staff, with links, since those would leave the form.
view Gaps(title: Str, park: Park, outlook: Outlook) {
  if outlook.found.is_empty() { return }

  <h3>{title}</h3>
  for i, conflict in outlook.found key i {
    <div class="gap-box">
      <strong class="verdict">{conflict.span.text()}</strong>
      <GapDetails park={park} closures={outlook.closures} conflict={conflict} is_staff={false}/>
    </div>
  }
}
