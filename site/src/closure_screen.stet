// One closure: where it stands, what it does to the trails, and what staff have said about it.
import router
import ../../share/closure { Closure }
import ../../share/conflicts
import ../../share/park { Park }
import ../../src/account
import ../../src/calendar
import ../../src/history
import ./closure_actions { gaps_if_published, PublishButton, RangerActions, TakeDownButton }
import ./closure_views { StatusBadge, Versions }
import ./discussion { Discussion }
import ./gap_views { CausedConflict }
import ./layout { Shell }

view ClosureScreen(id: Text) at "/closures/{id}" in Shell {
  live record = await Server.history.of_closure(id)
  live board = await Server.calendar.staff_board(none)
  live me = await Server.account.me()
  live closure = @record.closure
  live is_over = @closure.is_over(@board.park.today)
  live readiness = @closure.readiness(@board.park.today)
  live may_edit = @me?.camp_ids.has(@closure.camp_id) == true and not @is_over

  camp = @board.park.find_camp(@closure.camp_id) else return

  <title>"Closure of {camp.name}"</title>
  <header>
    <hgroup>
      <h1>"Closure of {camp.name}"</h1>
      <p>
        "{@board.park.district_name(camp.district_id)} " <StatusBadge status={@closure.status()}/>
      </p>
    </hgroup>
    <div class="row">
      if @may_edit {
        <RangerActions park={@board.park} closures={@board.closures} closure={@closure}/>
      }
      if @me?.is_officer == true and not @is_over {
        if @closure.status() is :published | :changed {
          <TakeDownButton park={@board.park} closure={@closure}/>
        }
        if @readiness is :ready {
          caused = gaps_if_published(@board.park, @board.closures, @closure)
          <PublishButton
            park={@board.park}
            closure={@closure}
            caused={caused}
            on.gone={router.replace("/")}
          />
        }
      }
    </div>
  </header>
  <div class="report">
    <div class="stack">
      <Versions closure={@closure}/>
      if @readiness is :lapsed | :lapsed_and_over {
        <p class="alert warning verdict">
          "This change's nights have passed, so it can't be published. Visitors keep the published dates."
        </p>
      }
      if @is_over {
        <p class="alert verdict">"This closure is over."</p>
      } else {
        <Effect
          park={@board.park}
          closures={@board.closures}
          closure={@closure}
          may_edit={@may_edit}
        />
      }
    </div>
    <aside class="stack">
      <h2>"History and comments"</h2>
      <Discussion closure_id={id} items={@record.items}/>
    </aside>
  </div>
}

view Effect(park: Park, closures: [Closure], closure: Closure, may_edit: Bool) {
  live found =
    conflicts.in_park(park, closures, park.today).filter(it => it.closure_ids.has(closure.id))

  if @found.is_empty() {
    <p class="alert success verdict">"This closure leaves no gap in any trail."</p>
  } else if may_edit and closure.planned is not none {
    <a class="button primary" href="/closures/{closure.id}/edit">
      "Find the nearest dates that keep every trail usable"
    </a>
  }
  for i, conflict in @found key i {
    <CausedConflict park={park} others={closures} camp_id={closure.camp_id} conflict={conflict}/>
  }
}
