// The officer's list of what the districts have planned and visitors haven't yet been told.
import calls { Seen }
import icons { Icon }
import widgets/toasts
import ../../share/batch
import ../../share/closure { Closure }
import ../../share/conflicts { Conflict }
import ../../share/park { Park }
import ../../src/calendar
import ../../src/publishing { Card }
import ./closure_actions { gaps_if_published, PublishButton }
import ./closure_views { StatusBadge, Versions }
import ./gap_question { GapQuestion, Question, Section }
import ./gap_views { GapDetails, trail_names }
import ./layout { Shell }

view ReviewScreen() at "/review" in Shell {
  live waiting = await Server.publishing.waiting()
  live board = await Server.calendar.staff_board(none)
  live foreseen = conflicts.in_park(@board.park, @board.closures, @board.park.today)
  live listed = @board.closures.filter(closure => @waiting.has(closure.id))

  // Each closure is kept as it was when it was ticked, so a tick never passes to other dates.
  var ticks: List<Closure> = []
  live ticked = @listed.filter(closure => @ticks.has(closure))

  // A tick doesn't come back if a change is undone.
  task forget_lost_ticks {
    restart on @listed

    @ticks = @ticked
  }

  // A refusal may name many camps, which is too much for the notice at the foot of the window.
  var refusal: Text? = none

  fn press() {
    @refusal = none
    await publish_ticked(@board.park, @board.closures, @ticked) catch error {
      if error.kind is not :invalid { fail error }
      @refusal = error.message
    }
  }

  <title>"To publish"</title>
  <hgroup>
    <h1>"To publish"</h1>
    <p>"Visitors see none of these plans, changes or cancellations until you publish them."</p>
  </hgroup>
  if @waiting.is_empty() {
    <div class="empty"><Icon name={icons.circle_check}/><p>"Visitors are up to date."</p></div>
  }
  <div class="stack" tabindex="-1" data-never-store="">
    if not @listed.is_empty() {
      <div class="row">
        <button on.click={@ticks = @listed}>"Tick all"</button>
        <button class="primary end" disabled={@ticked.is_empty()} on.click={await press()}>
          "Publish {@ticked.size} ticked"
        </button>
      </div>
    }
    if @refusal is some(message) { <p class="alert danger" role="alert">{message}</p> }
    for closure in @listed {
      <ReviewCard
        park={@board.park}
        closures={@board.closures}
        closure={closure}
        foreseen={@foreseen}
        is_ticked={@ticks.has(closure)}
        on.tick={
          if value { @ticks.push(closure) } else { @ticks.retain(it => it.id != closure.id) }
        }
      />
    }
  </div>
  <GapQuestion/>
}

// A card only shows the gaps that it would leave by itself, so this asks about those that the
// ticked closures would leave together (rule 8).
fn publish_ticked(take park: Park, closures: [Closure], take ticked: List<Closure>) {
  ids = ticked.map(closure => closure.id)
  after = batch.once_published(closures, ids, park.today)
  shown = batch.caused_by(park, after, ids)
  if not shown.is_empty() and not await gap_question.confirm(question(park, after, shown)) {
    return
  }

  cards = ticked.map(closure => Card { closure, camp_name: park.camp(closure.camp_id).name })

  // The server goes by a gap's place and dates. With their closures, many gaps would be too much to
  // send.
  warned_of = shown.map(conflict => Conflict { ..conflict, closure_ids: [] })

  // allow(unchecked-edit): a card that changes loses its tick, so these are as the officer saw them.
  await Server.publishing.publish_ticked(Seen.of(cards), warned_of)
  toasts.show(batch.summary(ticked), kind: :success)
}

fn question(park: Park, after: [Closure], shown: [Conflict]) -> Question {
  Question {
    title: "Publishing what's ticked makes {trail_names(park, shown)} unusable",
    accept: "Publish anyway",
    park,
    sections: park.trails.map(trail => Section {
      title: trail.route.name,
      closures: after,
      found: shown.filter(it => it.trail_id == trail.id),
    }),
  }
}

// `foreseen` has the conflicts on the staff's calendar, which counts every plan.
view ReviewCard(
  park: Park,
  closures: [Closure],
  closure: Closure,
  foreseen: [Conflict],
  is_ticked: Bool,
  on.tick: Bool,
) {
  live camp = park.camp(closure.camp_id)
  live caused = gaps_if_published(park, closures, closure)
  live later = foreseen.filter(
    it => it.closure_ids.has(closure.id) and closure.planned?.span().overlaps(it.span) == true
  )

  <article class="card stack review">
    <header class="row">
      <input
        type="checkbox"
        aria-label="Tick {@camp.name}, {closure.terms().span().text()}"
        checked={is_ticked}
        on.change={on.tick(checked)}
      />
      <hgroup>
        <h2><a href="/closures/{closure.id}">{@camp.name}</a></h2>
        <p>"{park.district_name(@camp.district_id)} " <StatusBadge status={closure.status()}/></p>
      </hgroup>
      <div class="end">
        <PublishButton park={park} closure={closure} caused={@caused} on.gone={}/>
      </div>
    </header>
    <Versions closure={closure}/>
    for i, conflict in @caused key i {
      <div class="gap-box">
        <strong class="verdict">
          "Publishing this makes {park.trail(conflict.trail_id).route.name} unusable on {conflict.span.text()}."
        </strong>
        <GapDetails park={park} closures={closures} conflict={conflict} has_links={true}/>
      </div>
    }
    if @caused.is_empty() and not @later.is_empty() {
      <p class="alert warning verdict">
        "This leaves no gap yet, but with other plans it would make {trail_names(park, @later)} unusable."
      </p>
    } else if @caused.is_empty() {
      <p class="status success verdict">"Publishing this leaves no gap."</p>
    }
  </article>
}
