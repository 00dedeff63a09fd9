// A ranger plans a season's rests for several of their camps at once.
import calls
import server/backend { Now, Tx, User }
import ../share/closure { Reason }
import ../share/days { Day }
import ../share/park { Name }
import ../share/season { Rest, Wish }
import ./access
import ./history
import ./places
import ./proposal { Proposal }
import ./state { State }

pub data RestedCamp { key id: Text, name: Name, last_rested: Day? }

// The caller's district's camps, the longest without rest first. A board doesn't go back far enough
// for the page to work this out.
export query camps(user: User, db: State, now: Now) -> List<RestedCamp> {
  district_id = access.own_district(db, user.id)
  (park, published) = (places.read_park(db, now), access.published_closures(db))
  by_name = park.camps_in(district_id).map(camp => RestedCamp {
    id: camp.id,
    name: camp.name,
    last_rested: season.last_rested(published, camp.id, park.today),
  })

  by_name.sorted_by(camp => camp.last_rested else Int.min_value())
}

// The search runs here, so that it doesn't freeze a phone's page.
export query propose(user: User, db: State, now: Now, wish: Wish) -> Proposal {
  _ = access.own_district(db, user.id)
  for need in wish.needs { access.check_may_close(db, user.id, need.camp_id) }
  park = places.read_park(db, now)
  if wish.problem(park) is some(problem) { fail calls.invalid(problem) }
  proposal.propose(park, access.all_closures(db, user), wish.season(), wish.needs)
}

// Makes an ordinary plan of each rest, or else of none.
export mutation save(user: User, edit db: State, edit tx: Tx, rests: List<Rest>, reason: Reason) {
  _ = access.own_district(db, tx.user_id)
  for rest in rests { access.check_may_close(db, tx.user_id, rest.camp_id) }
  ids = rests.map(_ => tx.new_id())
  db.save_rests(user, tx.now, ids, rests, reason)
  for i, rest in rests {
    history.note(edit db, edit tx, ids[i], rest.camp_id, :planned(rest.terms(reason)))
  }
}
