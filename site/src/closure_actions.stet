// The buttons that change a closure. Each passes the closure as it was shown, so it's refused if
// someone else has changed it since.
import calls
import locale
import router
import widgets/dialog
import widgets/toasts
import ../../share/closure { Closure, nights_to_keep }
import ../../share/conflicts { Conflict }
import ../../share/park { Park }
import ../../src/plans
import ../../src/publishing
import ./gap_views { trail_names }
import ./plan_question

// Says which nights would stay if this closure were ended today, if any would.
fn what_stays(park: Park, closure: Closure) -> Text? {
  kept = nights_to_keep(closure.kept, closure.published, none, park.today)
  if kept.is_empty() { return none }
  dates = kept.sorted_by(run => run.first).map(run => run.span().text())
  "The nights already rested will stay closed: {locale.list(dates)}."
}

const none_passed = "None of its published nights has passed yet."

pub view RangerActions(park: Park, closures: [Closure], closure: Closure) {
  live decision = calls.deciding_on(closure)

  fn cancel() {
    is_published = closure.published is not none
    stays = what_stays(park, closure)
    detail = if is_published {
      "{stays else none_passed} Visitors will see it until the permit office publishes the cancellation, and any of its nights that pass by then will stay closed."
    } else {
      stays else "Its history and comments will go too."
    }

    if not await dialog.confirm(
      "Cancel this closure?",
      detail: detail,
      accept: "Cancel it",
      decline: "Keep it",
      is_destructive: true,
    ) {
      return
    }

    await Server.plans.cancel(@decision.seen)
    if not is_published and stays is none { router.replace("/") }
  }

  fn restore() {
    terms = closure.published else return
    others = closures.filter(other => other.id != closure.id)
    caused = conflicts.caused_by(park, others, closure.camp_id, terms.span())
    warned_of = await plan_question.warn(park, caused) else return
    await Server.plans.restore(@decision.seen, warned_of)
  }

  if closure.status() is :changed | :canceled {
    <button on.click={await restore()}>"Go back to what's published"</button>
  }
  if closure.planned is not none {
    <button class="ghost danger" on.click={await cancel()}>"Cancel closure"</button>
    <a class="button" href="/closures/{closure.id}/edit">"Change"</a>
  }
}

// The gaps that visitors would face if this plan were published, and no other.
pub fn gaps_if_published(park: Park, closures: [Closure], closure: Closure) -> List<Conflict> {
  terms = closure.planned else return []
  others =
    closures.filter(other => other.id != closure.id).filter_map(other => other.as_published())
  conflicts.caused_by(park, others, closure.camp_id, terms.span())
}

// `on.gone` says that a cancellation was published, and nothing is left of the closure.
pub view PublishButton(park: Park, closure: Closure, caused: [Conflict], on.gone) {
  live decision = calls.deciding_on(closure)
  live name = park.camp(closure.camp_id).name
  live verb = if closure.planned is none { "Reopen" } else { "Publish" }

  fn publish() {
    (shown, is_reopening, camp_name) = (copy caused, closure.planned is none, copy @name)
    stays = what_stays(park, closure)
    question = "Publish a closure that makes {trail_names(park, shown)} unusable?"
    if not shown.is_empty()
        and not await dialog.confirm(question, accept: "Publish anyway", decline: "Go back") {
      return
    }

    await Server.publishing.publish(@decision.seen, shown)
    toasts.show(
      if is_reopening and stays is some(rested) {
        "That closure of {camp_name} is over. {rested}"
      } else if is_reopening {
        "Visitors no longer see that closure of {camp_name}."
      } else {
        "Visitors now see that closure of {camp_name}."
      },
      kind: :success,
    )
    if is_reopening and stays is none { await on.gone() }
  }

  <button
    class.primary={caused.is_empty()}
    aria-label="{@verb} {@name}, {closure.terms().span().text()}"
    on.click={await publish()}
  >
    {@verb}
  </button>
}

pub view TakeDownButton(park: Park, closure: Closure) {
  live decision = calls.deciding_on(closure)

  <button
    class="ghost danger"
    on.click={
      stays = what_stays(park, closure) else none_passed
      detail =
        "{stays} Visitors will see the camp as open from tonight. The district's plan will stay."
      if await dialog.confirm(
        "Take this closure down?",
        detail: detail,
        accept: "Take it down",
        is_destructive: true,
      ) {
        await Server.publishing.take_down(@decision.seen)
      }
    }
  >
    "Take down"
  </button>
}
