// The officer's list of what the districts have planned and visitors haven't yet been told.
import icons { Icon }
import ../../share/closure { Closure }
import ../../share/conflicts
import ../../share/park { Park }
import ../../src/calendar
import ../../src/publishing
import ./assessment { trail_names }
import ./closure_actions { gaps_if_published, PublishButton }
import ./closure_parts { GapDetails, StatusBadge }
import ./closure_screen { Versions }
import ./layout { Shell }

view ReviewScreen() at "/review" in Shell {
  live waiting = await Server.publishing.waiting()
  live board = await Server.calendar.staff_board(none)
  live foreseen = conflicts.in_park(@board.park, @board.closures, @board.park.today)

  <title>"To publish"</title>
  <hgroup>
    <h1>"To publish"</h1>
    <p>"Visitors see none of these plans, changes or cancellations until you publish them."</p>
  </hgroup>
  if @waiting.is_empty() {
    <div class="empty"><Icon name={icons.circle_check}/><p>"Visitors are up to date."</p></div>
  }
  <div class="stack" tabindex="-1">
    for closure in @board.closures if @waiting.has(closure.id) {
      <ReviewCard
        park={@board.park}
        closures={@board.closures}
        closure={closure}
        foreseen={@foreseen}
      />
    }
  </div>
}

// `foreseen` has the conflicts on the staff's calendar, which counts every plan.
view ReviewCard(park: Park, closures: [Closure], closure: Closure, foreseen: [conflicts.Conflict]) {
  live camp = park.camp(closure.camp_id)
  live caused = gaps_if_published(park, closures, closure)
  live later = foreseen.filter(
    it => it.closure_ids.has(closure.id) and closure.planned?.span().overlaps(it.span) == true
  )

  <article class="card stack review">
    <header class="row">
      <hgroup>
        <h2><a href="/closures/{closure.id}">{@camp.name}</a></h2>
        <p>"{park.district_name(@camp.district_id)} " <StatusBadge status={closure.status()}/></p>
      </hgroup>
      <div class="end">
        <PublishButton park={park} closure={closure} caused={@caused} on.gone={}/>
      </div>
    </header>
    <Versions closure={closure}/>
    for i, conflict in @caused key i {
      <div class="gap-box">
        <strong class="verdict">
          "Publishing this makes {park.trail(conflict.trail_id).route.name} unusable on {conflict.span.text()}."
        </strong>
        <GapDetails park={park} closures={closures} conflict={conflict} is_staff={true}/>
      </div>
    }
    if @caused.is_empty() and not @later.is_empty() {
      <p class="alert warning verdict">
        "This leaves no gap yet, but with other plans it would make {trail_names(park, @later)} unusable."
      </p>
    } else if @caused.is_empty() {
      <p class="status success verdict">"Publishing this leaves no gap."</p>
    }
  </article>
}
