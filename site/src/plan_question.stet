// Asks a ranger before they save a plan that leaves a gap (rule 8).
import widgets/dialog
import ../../share/conflicts { Conflict }
import ../../share/park { Park }
import ./gap_views { trail_names }

// Returns the conflicts that the ranger has accepted, or none if they went back. They're those that
// were `caused` when the question opened, whatever others do meanwhile.
pub fn warn(park: Park, take caused: List<Conflict>) -> List<Conflict>? {
  if caused.is_empty() { return caused }
  is_accepted = await dialog.confirm(
    "Save a plan that makes {trail_names(park, caused)} unusable?",
    detail: "The other districts and the permit office will see the gap.",
    accept: "Save anyway",
    decline: "Go back",
  )

  if is_accepted { caused } else { none }
}
