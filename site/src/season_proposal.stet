// The dates that are proposed for a season.
import ../../share/park { Park }
import ../../share/season { Wish }
import ../../src/calendar { Board }
import ../../src/proposal { Explanation, Proposal }

// An officer may remove a camp while it's chosen.
pub fn camp_name(park: Park, id: Str) -> Text {
  park.camps.first_where(camp => camp.id == id)?.name else "A camp that's been removed"
}

pub view ProposalCard(board: Board, wish: Wish, proposal: Proposal) {
  <section class="card stack" aria-label="Proposal" tabindex="-1" autofocus>
    <h2>"Proposed for {wish.season().text()}"</h2>
    for camp in proposal.left_out {
      <p class="alert warning verdict">
        "{camp_name(board.park, camp.camp_id)} is left out. {explanation(camp.why)}"
      </p>
    }
    for rest in proposal.rests {
      <p class="rest">"{camp_name(board.park, rest.camp_id)}: {rest.span.text()}"</p>
    }
  </section>
}

fn explanation(why: Explanation) -> Text {
  match why {
    :needed_by(trail) => "{trail} can't be walked without it."
    :longest(span) => "The longest rest that it could have beside these dates is {span.nights().with_noun("night", "nights")}, {span.text()}."
    :no_free_night => "No night is free for it."
  }
}
