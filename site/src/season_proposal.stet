// The dates that are proposed for a season, and the button that saves them.
import router
import widgets/toasts
import ../../share/days
import ../../share/season { Wish }
import ../../src/calendar { Board }
import ../../src/proposal { Explanation, Proposal }
import ../../src/seasons
import ./season_chart { SeasonChart }

pub view ProposalCard(board: Board, wish: Wish, proposal: Proposal) {
  live plans = proposal.rests.size.with_noun("plan", "plans")
  var refusal: Text? = none

  // The focus alone won't do, since the browser counts what's behind a phone's bar as in view.
  task come_into_view {
    await next_draw()
    Window.scroll_into_view("proposal-header")
  }

  fn save() {
    await Server.seasons.save(proposal.rests, wish.reason) catch error {
      // After any other failure, the same dates can be sent again.
      if error.kind is not :invalid | :forbidden | :not_found { fail error }
      @refusal = error.message
      return
    }

    toasts.show("Saved {@plans}, for the permit office to publish.", kind: :success)
    router.push("/?date={days.date(proposal.rests[0].span.first)}")
  }

  <section class="card stack" aria-label="Proposal">
    <header id="proposal-header" class="row">
      <h2 tabindex="-1" autofocus>"Proposed for {wish.season().text()}"</h2>
      if proposal.rests.is_empty() {
        <span class="muted end">"There's nothing to save."</span>
      } else {
        <button class="end" class.primary={@refusal is none} on.click={await save()}>
          "Save {@plans}"
        </button>
      }
    </header>
    if @refusal is some(message) {
      <p class="alert danger verdict" role="alert">{message}</p>
      <div><button class="primary" form="season">"Get new dates"</button></div>
    }
    for camp in proposal.left_out {
      <p class="alert warning verdict">
        "{board.park.camp_name(camp.camp_id)} is left out. {explanation(camp.why)}"
      </p>
    }
    <SeasonChart
      park={board.park}
      closures={board.closures}
      season={wish.season()}
      chosen={wish.needs.map(need => need.camp_id)}
      rests={proposal.rests}
    />
  </section>
}

fn explanation(why: Explanation) -> Text {
  match why {
    :needed_by(trail) => "{trail} can't be walked without it."
    :longest(span) => "The longest rest that it could have beside these dates is {span.nights().with_noun("night", "nights")}, {span.text()}."
    :no_free_night => "No night is free for it."
  }
}
