// A question that lists gaps, each with the closures responsible.
import widgets/dialog
import ../../share/closure { Closure }
import ../../share/conflicts { Conflict }
import ../../share/park { Park }
import ./gap_views { GapDetails }

// Some gaps, and the closures that they name. A section with no gaps isn't drawn.
pub data Section { title: Text, closures: List<Closure>, found: List<Conflict> }

// This doesn't follow what others do meanwhile, so the officer accepts just what they were shown.
pub data Question { title: Text, accept: Text, park: Park, sections: List<Section> }

var question: Question? = none
var is_accepted = false

// This is like `dialog.confirm`, which can only show plain text.
pub fn confirm(asked: Question) -> Bool {
  (@question, @is_accepted) = (asked, false)
  await until @question is none
  @is_accepted
}

// Draw this in the screen that asks. Leaving that screen counts as going back.
pub view GapQuestion() {
  task decline_on_leaving {
    on_exit(() => { @question = none })
    await until false
  }

  asked = @question else return

  <dialog.AlertDialog class="wide-question" aria-label={asked.title} on.close={@question = none}>
    <div class="stack">
      <h2>{asked.title}</h2>
      <div class="stack new-gaps" tabindex="0">
        for i, section in asked.sections key i { <Gaps park={asked.park} section={section}/> }
      </div>
      <div class="row">
        <button class="end" autofocus on.click={@question = none}>"Go back"</button>
        <button class="primary" on.click={(@question, @is_accepted) = (none, true)}>
          {asked.accept}
        </button>
      </div>
    </div>
  </dialog.AlertDialog>
}

// The closures have no links, since those would leave the screen.
view Gaps(park: Park, section: Section) {
  if section.found.is_empty() { return }

  <h3>{section.title}</h3>
  for i, conflict in section.found key i {
    <div class="gap-box">
      <strong class="verdict">{conflict.span.text()}</strong>
      <GapDetails park={park} closures={section.closures} conflict={conflict} has_links={false}/>
    </div>
  }
}
