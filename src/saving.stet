// The only code that can write a plan, a notice or a trail, since other modules may only read those
// tables. So no mutation can save one without the check for a warning (rules 8 and 14).
part of state

// Saves a closure's plan. `warned_of` has the conflicts that the ranger was shown, and has
// accepted.
pub fn State.save_plan(
  edit self,
  user: User,
  now: Moment,
  id: Text,
  camp_id: Text,
  terms: Terms,
  warned_of: [Conflict],
) {
  spec park = places.read_park(old self, now)
  spec span = terms.span()
  claim if succeeds {
    rest = access.all_closures(old self, user).filter(other => other.id != id)
    warns_of_all(warned_of, park, rest, camp_id, span)
  }

  // The proofs of `State.rules` go by these three.
  claim every other_id: Text {
    if succeeds and other_id != id and @plans.row(other_id) is some(row) and row.owner == camp_id {
      row.read(read_as(row.owner)) is some(other) and not other.terms.span().overlaps(span)
    }
  }

  claim identical(self, State { ..old self, plans: @plans })
    and @plans.differs_only_at(old @plans, id)
  claim if succeeds {
    @plans.row(id) is some(row)
      and row.owner == camp_id
      and row.read(read_as(camp_id)) is some(plan)
      and identical(plan.terms, terms)
  }

  // Refusing every plan would keep those rules, so this says which are sure to be saved.
  claim if access.all_closures(old self, user) returns known {
    rest = known.filter(other => other.id != id)
    if closure.clash(rest, camp_id, span) is none
        and warned_of == conflicts.caused_by(park, rest, camp_id, span) {
      succeeds
    }
  }

  others = access.all_closures(self, user).filter(other => other.id != id)
  if closure.clash(others, camp_id, terms.span()) is some(taken) {
    fail calls.invalid("That camp already has a closure planned for {taken.text()}.")
  }

  @check_was_warned(now, others, camp_id, terms, warned_of)
  @plans.put(id, Private(camp_id, Plan { terms }))
}

// Saves each of a season's rests as a new plan, with the id that's in the same place in `ids`. They
// may leave no gap, so there's no warning to accept (rules 16 and 17).
pub fn State.save_rests(
  edit self,
  user: User,
  now: Moment,
  ids: [Text],
  rests: [Rest],
  reason: Reason,
) {
  proved require ids.size == rests.size
  spec park = places.read_park(old self, now)
  claim if access.all_closures(old self, user) returns known {
    succeeds
      == (season.make_a_season(park.today, rests) and season.all_fit(park.trails, known, rests))
  } else {
    fails
  }

  claim if succeeds { @adds_plans(old self, ids, rests, reason) } else { identical(self, old self) }

  // The proofs of `State.rules` go by these two as well.
  claim identical(self, State { ..old self, plans: @plans })
  claim every id: Text {
    if succeeds and ids.has(id) {
      @plans.row(id) is some(row)
        and row.read(read_as(row.owner)) is some(plan)
        and (old self).today(now) <= plan.terms.span().first <= plan.terms.span().last
        and @has_no_other_plan(id, row.owner, plan.terms.span())
    }
  }

  closures = access.all_closures(self, user)
  if season.saving_problem(places.read_park(self, now), closures, rests) is some(problem) {
    fail calls.invalid("Nothing was saved. {problem}")
  }

  prove every rest in rests { closure.clash(closures, rest.camp_id, rest.span) is none } by {
    season.fitting_rests_share_no_night(park.trails, closures, rests, rest)
  }

  for i, rest in rests {
    invariant @adds_plans(old self, ids[..i], rests[..i], reason)

    if @plans.has(ids[i]) or @notices.has(ids[i]) { panic("a new id is already in use") }
    @plans.put(ids[i], Private(rest.camp_id, Plan { terms: rest.terms(reason) }))
  }

  prove every i, rest in rests { @has_no_other_plan(ids[i], rest.camp_id, rest.span) }
}

spec fn State.has_no_other_plan(self, id: Text, camp_id: Text, span: Span) -> Bool {
  every other_id: Text {
    if other_id != id and @plans.row(other_id) is some(row) and row.owner == camp_id {
      row.read(read_as(row.owner)) is some(other) and not other.terms.span().overlaps(span)
    }
  }
}

// Rule 17: whether each rest is now a new plan with just its dates, and no other plan has changed.
pub spec fn State.adds_plans(
  self,
  before: State,
  ids: [Text],
  rests: [Rest],
  reason: Reason,
) -> Bool {
  ids.size == rests.size
    and (every i, id in ids {
      before.plans.row(id) is none
        and before.notices.row(id) is none
        and @plans.row(id) is some(row)
        and row.owner == rests[i].camp_id
        and row.read(read_as(row.owner)) is some(plan)
        and plan.terms.span() == rests[i].span
        and plan.terms.reason == reason
    })
    and every id: Text {
      if not ids.has(id) { identical(@plans.row(id), before.plans.row(id)) }
    }
}

// Publishes a closure. `warned_of` has the conflicts that the officer was told visitors would face.
pub fn State.save_notice(
  edit self,
  now: Moment,
  id: Text,
  camp_id: Text,
  terms: Terms,
  warned_of: [Conflict],
) {
  spec park = places.read_park(old self, now)
  spec rest = access.published_closures(old self).filter(other => other.id != id)
  claim if succeeds { warns_of_all(warned_of, park, rest, camp_id, terms.span()) }
  claim if warned_of == conflicts.caused_by(park, rest, camp_id, terms.span()) {
    succeeds
      and @notices.row(id) is some(notice)
      and notice.camp_id == camp_id
      and notice.terms == terms
  }

  others = access.published_closures(self).filter(other => other.id != id)
  @check_was_warned(now, others, camp_id, terms, warned_of)
  @put_notice(now, id, camp_id, terms)
}

// Publishes each closure's plan or cancellation. The gaps are checked once they're all in place, so
// their order doesn't matter. If that fails, so does the mutation, and the store saves none of it.
pub fn State.save_notices(edit self, now: Moment, closures: [Closure], warned_of: [Conflict]) {
  proved require every j in 0..closures.size {
    every i in 0..j { closures[i].id != closures[j].id }
  }

  claim if succeeds {
    batch.warns_of_all(
      warned_of,
      places.read_park(self, now),
      access.published_closures(self),
      closures.map(it => it.id),
    )
  }

  claim @publishes_just(old self, closures, (old self).today(now))
  claim identical(self, State { ..old self, notices: @notices })

  for done, closure in closures {
    invariant @publishes_just(old self, closures[..done], (old self).today(now))
    invariant identical(self, State { ..old self, notices: @notices })

    if closure.planned is some(terms) {
      @put_notice(now, closure.id, closure.camp_id, terms)
    } else {
      @end_notice(now, closure.id)
    }
  }

  (park, after) = (places.read_park(self, now), access.published_closures(self))
  news = batch.first_unwarned(park, after, closures.map(it => it.id), warned_of) else return
  trail = park.trail(news.trail_id).route.name
  fail calls.invalid(
    "Nothing was published. This would now make {trail} unusable on {news.span.text()}. Look again, and then decide."
  )
}

// Rule 19: whether each closure is now published as it's planned, and no other has changed.
pub spec fn State.publishes_just(self, before: State, closures: [Closure], today: Day) -> Bool {
  (every closure in closures {
    publishes(before.notices.row(closure.id), @notices.row(closure.id), closure, today)
  })
    and every id: Text {
      if every closure in closures { closure.id != id } {
        identical(@notices.row(id), before.notices.row(id))
      }
    }
}

// Whether `later` has the closure's plan, at its camp, and keeps just nights that had passed.
spec fn publishes(earlier: Notice?, later: Notice?, closure: Closure, today: Day) -> Bool {
  keeps_past = if earlier is some(was) {
    rules.still_shows(was, later, today)
      and if later is some(notice) {
        notice.camp_id == was.camp_id
          and every run in notice.kept { rules.has_passed(run, was, today) }
      }
  } else {
    if later is some(notice) { notice.kept.is_empty() }
  }

  keeps_past
    and later?.terms == closure.planned
    and (closure.planned is none or later?.camp_id == closure.camp_id)
}

fn State.put_notice(edit self, now: Moment, id: Text, camp_id: Text, terms: Terms) {
  earlier = @notices.get(id) else return @notices.put(id, Notice { camp_id, terms })
  if earlier.camp_id != camp_id { panic("a closure has left its camp") }
  @notices.put(id, earlier.followed_by(terms, @today(now)) else never)
}

// The notice once these terms are published instead, or none if that leaves nothing to show.
fn Notice.followed_by(self, terms: Terms?, today: Day) -> Notice? {
  claim rules.still_shows(self, result, today)
  claim if result is some(later) {
    later.camp_id == @camp_id
      and identical(later.terms, terms)
      and every run in later.kept { rules.has_passed(run, self, today) }
  } else {
    terms is none
  }

  kept = nights_to_keep(@kept, @terms, terms, today)
  later = if terms is none and kept.is_empty() {
    none
  } else {
    some(Notice { camp_id: @camp_id, terms, kept })
  }

  prove every day: Day {
    if @kept.any(run => run.span().has(day)) or (day < today and @terms?.span().has(day) == true) {
      rules.shows(later, day)
    }
  }

  later
}

// These two only reopen a camp, which never makes a trail unusable.
pub fn State.remove_plan(edit self, id: Str) { @plans.remove(id) }

pub fn State.end_notice(edit self, now: Moment, id: Str) {
  earlier = @notices.get(id) else return
  if earlier.followed_by(none, @today(now)) is some(later) {
    @notices.put(id, later)
  } else {
    @notices.remove(id)
  }
}

// Someone else may have planned or published a closure since the caller's page was drawn.
fn State.check_was_warned(
  self,
  now: Moment,
  others: [Closure],
  camp_id: Text,
  terms: Terms,
  warned_of: [Conflict],
) {
  park = places.read_park(self, now)
  news = conflicts.first_unwarned(park, others, camp_id, terms.span(), warned_of) else return
  trail = park.trail(news.trail_id).route.name
  fail calls.invalid(
    "This would now make {trail} unusable on {news.span.text()}. Look again, and then decide."
  )
}

// Saves a new or changed trail. `warned` has the dates that the officer was shown, and has
// accepted.
pub fn State.save_trail(
  edit self,
  user: User,
  now: Moment,
  id: Text,
  route: Route,
  warned: Warned,
) {
  spec earlier = (old @trails).row(id)?.route
  spec from = (old self).today(now)
  spec published = access.published_closures(old self)
  claim if access.all_closures(old self, user) returns planned {
    succeeds
      == (trail_warning.warns_of_all(warned.dates, earlier, route, planned, from)
        and trail_warning.warns_of_all(warned.for_visitors, earlier, route, published, from))
  } else {
    fails
  }

  claim identical(self, State { ..old self, trails: @trails })
    and @trails.differs_only_at(old @trails, id)
  claim if succeeds { @trails.row(id) is some(row) and identical(row.route, route) }

  (trail, saved, today) = (park.Trail { id, route }, @trails.get(id)?.route, @today(now))
  (for_staff, for_visitors) = (access.all_closures(self, user), access.published_closures(self))
  news = trail_warning.first_unwarned(trail, saved, for_staff, today, warned.dates)
    else trail_warning.first_unwarned(trail, saved, for_visitors, today, warned.for_visitors)
  if news is some(span) {
    fail calls.invalid(
      "Nothing was saved, since the closures have changed. This would now make {route.name} unusable on {span.text()}. Save again to see the new warning."
    )
  }

  @trails.put(id, Trail { route })
}

pub fn State.remove_trail(edit self, id: Str) { @trails.remove(id) }
