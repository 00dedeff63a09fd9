// The closures that the calendar draws. The page works out the gaps from them, with the code in
// share/ that the server uses too.
import time
import server/backend { Now, User }
import ../share/closure { Closure }
import ../share/days { Day }
import ../share/park { Park }
import ./access
import ./places
import ./state { State }

// This has the closures that hadn't ended by the day `since`, in the order of their first nights.
pub data Board { park: Park, since: Day, closures: List<Closure> }

// A board goes back to the start of this year, or of `year` if that's earlier.
fn board_of(park: Park, closures: [Closure], year: time.Year?) -> Board {
  this_year = days.date(park.today).year
  since = time.Date { year: min(this_year, year else this_year), month: 1, day: 1 }.day_number()
  current = closures.filter(closure => not closure.is_over(since))
  Board { park, since, closures: current.sorted_by(closure => closure.terms().first) }
}

// Staff get the plans too, unless they ask to see what a visitor would.
export query board(
  user: User?,
  db: State,
  now: Now,
  year: time.Year?,
  as_visitor: Bool,
) -> Board by anyone {
  // Each closure that a visitor gets is a published one, and says nothing of its plan.
  claim if succeeds and (user is none or as_visitor) {
    every shown in result.closures { access.is_notice(db, shown) }
  }

  closures = if user is some(member) and access.sees_plans(db, member) and not as_visitor {
    access.all_closures(db, member)
  } else {
    access.published_closures(db)
  }

  board_of(places.read_park(db, now), closures, year)
}

// For the screens that only staff have.
export query staff_board(user: User, db: State, now: Now, year: time.Year?) -> Board {
  board_of(places.read_park(db, now), access.all_closures(db, user), year)
}
