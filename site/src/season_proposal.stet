// The dates that are proposed for a season, and the button that saves them.
import router
import widgets/toasts
import ../../share/days
import ../../share/park { Park }
import ../../share/season { Wish }
import ../../src/calendar { Board }
import ../../src/proposal { Explanation, Proposal }
import ../../src/seasons

// An officer may remove a camp while it's chosen.
pub fn camp_name(park: Park, id: Str) -> Text {
  park.camps.first_where(camp => camp.id == id)?.name else "A camp that's been removed"
}

pub view ProposalCard(board: Board, wish: Wish, proposal: Proposal) {
  live plans = proposal.rests.size.with_noun("plan", "plans")
  var refusal: Text? = none

  fn save() {
    await Server.seasons.save(proposal.rests, wish.reason) catch error {
      // After any other failure, the same dates can be sent again.
      if error.kind is not :invalid | :forbidden | :not_found { fail error }
      @refusal = error.message
      return
    }

    toasts.show("Saved {@plans}, for the permit office to publish.", kind: :success)
    router.push("/?date={days.date(proposal.rests[0].span.first)}")
  }

  <section class="card stack" aria-label="Proposal" tabindex="-1" autofocus>
    <h2>"Proposed for {wish.season().text()}"</h2>
    for camp in proposal.left_out {
      <p class="alert warning verdict">
        "{camp_name(board.park, camp.camp_id)} is left out. {explanation(camp.why)}"
      </p>
    }
    for rest in proposal.rests {
      <p class="rest">"{camp_name(board.park, rest.camp_id)}: {rest.span.text()}"</p>
    }
    if @refusal is some(message) {
      <p class="alert danger verdict" role="alert">{message}</p>
      <div><button class="primary" form="season" autofocus>"Get new dates"</button></div>
    } else if proposal.rests.is_empty() {
      <p class="muted">"There's nothing to save."</p>
    } else {
      <div><button class="primary" on.click={await save()}>"Save {@plans}"</button></div>
    }
  </section>
}

fn explanation(why: Explanation) -> Text {
  match why {
    :needed_by(trail) => "{trail} can't be walked without it."
    :longest(span) => "The longest rest that it could have beside these dates is {span.nights().with_noun("night", "nights")}, {span.text()}."
    :no_free_night => "No night is free for it."
  }
}
