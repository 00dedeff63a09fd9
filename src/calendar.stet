// The closures that the calendar draws. The page works out the gaps from them, with the code in
// share/ that the server uses too.
import time
import server/backend { Now, User }
import ../share/closure { Closure }
import ../share/days { Day }
import ../share/park { Park }
import ./access
import ./places
import ./state { State }

// This has the closures that hadn't ended by the day `since`, in the order of their first nights.
pub data Board { park: Park, since: Day, closures: List<Closure> }

// Whether the board has this closure, or begins after its last night.
spec fn Board.has_or_is_after(self, closure: Closure) -> Bool {
  @closures.has(closure) or closure.ends_before(@since)
}

spec fn Board.goes_back_far_enough(self, year: time.Year?) -> Bool {
  @since <= @park.today
    and if year is some(asked) {
      @since <= time.Date { year: asked, month: 1, day: 1 }.day_number()
    }
}

// Whether it has every district's closures, each as it's planned and as it's published.
spec fn Board.is_for_staff(self, db: State) -> Bool {
  (every shown in @closures { access.staff_version(db, shown.id) == shown }) and every id: Text {
    if access.staff_version(db, id) is some(closure) { @has_or_is_after(closure) }
  }
}

// A board goes back to the start of this year, or of `year` if that's earlier.
fn board_of(park: Park, closures: [Closure], year: time.Year?) -> Board {
  claim result.park == park and result.goes_back_far_enough(year)
  claim every shown in result.closures { closures.has(shown) }
  claim every closure in closures { result.has_or_is_after(closure) }

  this_year = days.date(park.today).year
  since = time.Date { year: min(this_year, year else this_year), month: 1, day: 1 }.day_number()
  current = closures.filter(closure => not closure.ends_before(since))
  Board { park, since, closures: current.sorted_by(closure => closure.terms().first) }
}

// Staff get the plans too, unless they ask to see what a visitor would.
export query board(
  user: User?,
  db: State,
  now: Now,
  year: time.Year?,
  as_visitor: Bool,
) -> Board by anyone {
  claim succeeds and result.goes_back_far_enough(year) and result.park == places.read_park(db, now)

  // Each closure that a visitor gets is a published one, and says nothing of its plan. The same
  // goes for an account with no district.
  spec is_public = as_visitor or access.is_outsider(db, user)
  claim if succeeds and is_public {
    every shown in result.closures { access.is_notice(db, shown) }
  }

  claim every id: Text {
    if succeeds and is_public and access.public_version(db, id) is some(closure) {
      result.has_or_is_after(closure)
    }
  }

  claim if succeeds and not is_public { result.is_for_staff(db) }

  closures = if user is some(member) and access.sees_plans(db, member) and not as_visitor {
    access.all_closures(db, member)
  } else {
    access.published_closures(db)
  }

  board_of(places.read_park(db, now), closures, year)
}

// For the screens that only staff have.
export query staff_board(user: User, db: State, now: Now, year: time.Year?) -> Board {
  claim fails == access.is_outsider(db, user)
  claim if succeeds {
    result.goes_back_far_enough(year)
      and result.park == places.read_park(db, now)
      and result.is_for_staff(db)
  }

  board_of(places.read_park(db, now), access.all_closures(db, user), year)
}
