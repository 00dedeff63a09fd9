// Asks an officer before they make a trail unusable (rule 14).
import ../../share/conflicts { Conflict }
import ../../share/park { Park, Trail }
import ../../share/route { Route }
import ../../share/trail_warning { dates_of, new_conflicts, Warned }
import ../../src/calendar { Board }
import ./gap_question { Question, Section }

// Returns the dates that the officer has accepted, or none if they went back. `saved` is none for a
// new trail.
pub fn warn(board: Board, saved: Route?, entered: Route) -> Warned? {
  // The server refuses these, and says why.
  if not entered.gaps([]).is_empty() or not board.park.has_camps_of(entered) { return Warned {} }

  (trail, today) = (Trail { id: "entered", route: entered }, board.park.today)
  published = board.closures.filter_map(closure => closure.as_published())
  for_visitors = new_conflicts(trail, saved, published, today)
  for_staff = new_conflicts(trail, saved, board.closures, today)
  if for_visitors.is_empty() and for_staff.is_empty() { return Warned {} }

  asked = Question {
    title: "Saving this would make {entered.name} unusable",
    accept: "Save anyway",
    park: Park { ..board.park, trails: [trail] },
    sections: [
      Section {
        title: "Visitors will see it as unusable on these dates",
        closures: published,
        found: for_visitors,
      },
      Section {
        title: "Visitors won't see these gaps unless the plans are published",
        closures: board.closures,
        found: without_repeats(for_staff, for_visitors),
      },
    ],
  }

  if not await gap_question.confirm(asked) { return none }
  Warned { dates: dates_of(for_staff + for_visitors), for_visitors: dates_of(for_visitors) }
}

// Leaves out the days on which the same gap, by the same closures, is `listed` already.
fn without_repeats(found: [Conflict], listed: [Conflict]) -> List<Conflict> {
  found.flat_map(conflict => {
    same = listed.filter(it => it.gap == conflict.gap and it.closure_ids == conflict.closure_ids)
    trail_warning.cut(conflict, dates_of(same))
  })
}
