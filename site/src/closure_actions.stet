// The buttons that change a closure. Each passes the closure as it was shown, so it's refused if
// someone else has changed it since.
import calls
import router
import widgets/dialog
import widgets/toasts
import ../../share/closure { Closure }
import ../../share/conflicts { Conflict }
import ../../share/park { Park }
import ../../src/plans
import ../../src/publishing
import ./assessment { accepts, trail_names }

pub view RangerActions(park: Park, closures: [Closure], closure: Closure) {
  live decision = calls.deciding_on(closure)

  fn cancel() {
    is_published = closure.published is not none
    detail = if is_published {
      "Visitors will see it until the permit office publishes the cancellation."
    } else {
      "Its history and comments will go too."
    }

    if not await dialog.confirm(
      "Cancel this closure?",
      detail: detail,
      accept: "Cancel it",
      decline: "Keep it",
      is_destructive: true,
    ) {
      return
    }

    await Server.plans.cancel(@decision.seen)
    if not is_published { router.replace("/") }
  }

  fn restore() {
    terms = closure.published else return
    others = closures.filter(other => other.id != closure.id)
    shown = conflicts.caused_by(park, others, closure.camp_id, terms.span())
    if await accepts(park, shown) { await Server.plans.restore(@decision.seen, shown) }
  }

  if closure.status() is :changed | :canceled {
    <button on.click={await restore()}>"Go back to what's published"</button>
  }
  if closure.planned is not none {
    <button class="ghost danger" on.click={await cancel()}>"Cancel closure"</button>
    <a class="button" href="/closures/{closure.id}/edit">"Change"</a>
  }
}

// The gaps that visitors would face if this plan were published, and no other.
pub fn gaps_if_published(park: Park, closures: [Closure], closure: Closure) -> List<Conflict> {
  terms = closure.planned else return []
  others =
    closures.filter(other => other.id != closure.id).filter_map(other => other.as_published())
  conflicts.caused_by(park, others, closure.camp_id, terms.span())
}

// `on.gone` says that a cancellation was published, so the closure no longer exists.
pub view PublishButton(park: Park, closure: Closure, caused: [Conflict], on.gone) {
  live decision = calls.deciding_on(closure)
  live name = park.camp(closure.camp_id).name
  live verb = if closure.planned is none { "Reopen" } else { "Publish" }

  fn publish() {
    (shown, is_reopening, camp_name) = (copy caused, closure.planned is none, copy @name)
    question = "Publish a closure that makes {trail_names(park, shown)} unusable?"
    if not shown.is_empty()
        and not await dialog.confirm(question, accept: "Publish anyway", decline: "Go back") {
      return
    }

    await Server.publishing.publish(@decision.seen, shown)
    toasts.show(
      if is_reopening {
        "Visitors no longer see that closure of {camp_name}."
      } else {
        "Visitors now see that closure of {camp_name}."
      },
      kind: :success,
    )
    if is_reopening { await on.gone() }
  }

  <button
    class.primary={caused.is_empty()}
    aria-label="{@verb} {@name}, {closure.terms().span().text()}"
    on.click={await publish()}
  >
    {@verb}
  </button>
}

pub view TakeDownButton(closure: Closure) {
  live decision = calls.deciding_on(closure)

  <button
    class="ghost danger"
    on.click={
      detail = "Visitors will see the camp as open. The district's plan will stay."
      if await dialog.confirm(
        "Take this closure down?",
        detail: detail,
        accept: "Take it down",
        is_destructive: true,
      ) {
        await Server.publishing.take_down(@decision.seen)
      }
    }
  >
    "Take down"
  </button>
}
