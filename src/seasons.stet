// A ranger plans a season's rests for several of their camps at once.
import calls
import server/backend { Now, Tx, User }
import ../share/closure { Reason }
import ../share/days { Day }
import ../share/park { Name }
import ../share/season { Rest, Wish }
import ./access
import ./history
import ./places
import ./proposal { Proposal }
import ./state { State }

pub data RestedCamp { key id: Text, name: Name, last_rested: Day? }

// The caller's district's camps, the longest without rest first. A board doesn't go back far enough
// for the page to work this out.
export query camps(user: User, db: State, now: Now) -> List<RestedCamp> {
  district_id = access.own_district(db, user.id)
  (park, published) = (places.read_park(db, now), access.published_closures(db))
  by_name = park.camps_in(district_id).map(camp => RestedCamp {
    id: camp.id,
    name: camp.name,
    last_rested: season.last_rested(published, camp.id, park.today),
  })

  by_name.sorted_by(camp => camp.last_rested else Int.min_value())
}

// The search runs here, so that it doesn't freeze a phone's page.
export query propose(user: User, db: State, now: Now, wish: Wish) -> Proposal {
  spec known = places.read_park(db, now)
  claim succeeds
    == ((every need in wish.needs { access.may_close(db, user.id, need.camp_id) })
      and season.is_allowed(known.today, wish.season())
      and season.can_be_asked(wish.season(), wish.needs))
  claim if db.postings.row(user.id) is none and fails calls.CallError(refusal) {
    access.own_district(db, user.id) fails usual and identical(refusal, usual)
  }

  claim if succeeds {
    result.is_right(known.trails, access.all_closures(db, user), wish.season(), wish.needs)
  }

  access.check_may_plan_season(db, user.id, wish.needs.map(need => need.camp_id))
  park = places.read_park(db, now)
  if wish.problem(park) is some(problem) { fail calls.invalid(problem) }
  proposal.propose(park, access.all_closures(db, user), wish.season(), wish.needs)
}

// Makes an ordinary plan of each rest, or else of none.
export mutation save(user: User, edit db: State, edit tx: Tx, rests: List<Rest>, reason: Reason) {
  access.check_may_plan_season(db, tx.user_id, rests.map(rest => rest.camp_id))
  ids = rests.map(_ => tx.new_id())
  db.save_rests(user, tx.now, ids, rests, reason)
  for i, rest in rests {
    history.note(edit db, edit tx, ids[i], rest.camp_id, :planned(rest.terms(reason)))
  }
}
