// The closures that the calendar draws. The page works out the gaps from them, with the code in
// share/ that the server uses too.
import time
import server/backend { Now, User }
import ../share/closure { Closure }
import ../share/park { Park }
import ./access
import ./places
import ./state { State }

// The closures are in the order of their first nights.
pub data Board { park: Park, closures: List<Closure> }

// This leaves out the closures that ended before both today and `since`.
fn board_of(park: Park, closures: [Closure], since: time.Date?) -> Board {
  from = min(park.today, since?.day_number() else park.today)
  current = closures.filter(closure => not closure.is_over(from))
  Board { park, closures: current.sorted_by(closure => closure.terms().first) }
}

// Staff get the plans too, unless they ask to see what a visitor would.
export query board(
  user: User?,
  db: State,
  now: Now,
  since: time.Date?,
  as_visitor: Bool,
) -> Board by anyone {
  closures = if user is some(member) and access.sees_plans(db, member) and not as_visitor {
    access.all_closures(db, member)
  } else {
    access.published_closures(db)
  }

  board_of(places.read_park(db, now), closures, since)
}

// For the screens that only staff have.
export query staff_board(user: User, db: State, now: Now, since: time.Date?) -> Board {
  board_of(places.read_park(db, now), access.all_closures(db, user), since)
}
