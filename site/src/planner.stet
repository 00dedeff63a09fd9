// Where a ranger plans or changes a closure, and sees what it would do as they choose the dates.
import editing { Draft }
import router
import time
import ../../share/closure { Closure, Terms }
import ../../share/conflicts { Conflict }
import ../../share/days { Span }
import ../../share/park { Park }
import ../../src/account
import ../../src/calendar
import ../../src/plans
import ./assessment { Assessment }
import ./layout { Shell }
import ./plan_question
import ./terms_fields { entered_span, NightFields, ReasonField }

view NewClosure(edit camp: Text = "", from: time.Date? = none) at "/plan" in Shell {
  live board = await Server.calendar.staff_board(none)
  live me = await Server.account.me()
  live own_camps = @board.park.camps.filter(it => @me?.camp_ids.has(it.id) == true)
  live camp_id = @own_camps.first_where(it => it.id == @camp)?.id
  var draft =
    Draft<Terms>.blank().preset((edit new) => if from is some(first) { new.first.set(first) })
  live caused = caused_by(@board.park, @board.closures, @camp_id, @draft)

  fn save(terms: Terms) {
    warned_of = await plan_question.warn(@board.park, @caused) else return
    id = await Server.plans.add(@camp, warned_of, terms)
    router.replace("/closures/{id}")
  }

  <title>"Plan a closure"</title>
  <h1>"Plan a closure"</h1>
  if @own_camps.is_empty() {
    <p class="empty">
      "Closures are planned by whoever is posted to a camp's district, and you have no camps."
    </p>
    return
  }

  <div class="planner">
    <form class="card" edits={edit @draft} key={1} on.submit={await save(form)}>
      <label>
        "Camp"
        <select value={edit @camp} required>
          <option value="">"Choose a camp"</option>
          for own in @own_camps { <option value={own.id}>{own.name}</option> }
        </select>
      </label>
      <PlanFields terms={edit @draft} on.cancel={router.return_to("/")}/>
    </form>
    <Preview
      park={@board.park}
      others={@board.closures}
      camp_id={@camp_id}
      saved={none}
      caused={@caused}
      terms={edit @draft}
    />
  </div>
}

view EditClosure(id: Text) at "/closures/{id}/edit" in Shell {
  live board = await Server.calendar.staff_board(none)
  live saved = await Server.plans.to_edit(id)
  live others = @board.closures.filter(other => other.id != id)
  var draft = Draft.of(@saved.terms())
  live caused = caused_by(@board.park, @others, @saved.camp_id, @draft)

  camp = @board.park.find_camp(@saved.camp_id) else return

  <title>"Change the closure of {camp.name}"</title>
  <h1>"Change the closure of {camp.name}"</h1>
  <div class="planner">
    <form
      class="card"
      edits={edit @draft}
      key={id}
      on.submit={
        warned_of = await plan_question.warn(@board.park, @caused) else return
        await Server.plans.change(id, warned_of, form)
        router.return_to("/closures/{id}")
      }
    >
      <PlanFields terms={edit @draft} on.cancel={router.return_to("/closures/{id}")}/>
    </form>
    <Preview
      park={@board.park}
      others={@others}
      camp_id={camp.id}
      saved={@saved}
      caused={@caused}
      terms={edit @draft}
    />
  </div>
}

fn caused_by(park: Park, others: [Closure], camp_id: Text?, terms: Draft<Terms>) -> List<Conflict> {
  (some(camp), some(span)) = (camp_id, entered_span(terms.first, terms.last)) else return []
  conflicts.caused_by(park, others, camp, span)
}

// What both screens' forms have, with their buttons.
view PlanFields(edit terms: Draft<Terms>, on.cancel) {
  <div class="pair"><NightFields first={edit @terms.first} last={edit @terms.last}/></div>
  if entered_span(@terms.first, @terms.last) is some(span) {
    <p class="muted">"Closed for {span.nights().with_noun("night", "nights")}."</p>
  }
  <ReasonField reason={edit @terms.reason}/>
  <p class="muted">
    "Visitors see these dates and the reason once the permit office has published them."
  </p>
  <footer>
    <button class="primary">"Save plan"</button>
    <button type="button" on.click={on.cancel()}>"Cancel"</button>
  </footer>
}

view Preview(
  park: Park,
  others: [Closure],
  camp_id: Text?,
  saved: Closure?,
  caused: [Conflict],
  edit terms: Draft<Terms>,
) {
  <div class="stack" aria-live="polite">
    if camp_id is some(camp) and entered_span(@terms.first, @terms.last) is some(span) {
      if closure.date_problem(park.today, span, saved) is some(problem) {
        <p class="alert warning verdict">{problem}</p>
      } else {
        <Assessment
          park={park}
          others={others}
          camp_id={camp}
          span={span}
          caused={caused}
          on.use={
            @terms.first.set(days.date(value.first))
            @terms.last.set(days.date(value.last))
          }
        />
      }
    } else {
      <p class="empty">
        "Choose a camp and its nights, to see what closing it would do to the trails."
      </p>
    }
  </div>
}
