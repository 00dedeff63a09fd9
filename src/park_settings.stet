// The park's name, and the time zone that says which date is today.
import calls { Edit }
import tzdata
import server/backend { Staff }
import ../share/park { Name }
import ./state { State }

// A blank zone is UTC.
pub data Details { name: Name, time_zone: Text? }

fn details_of(db: State) -> Details {
  Details { name: db.settings.name, time_zone: db.settings.time_zone }
}

export query details(_: Staff, db: State) -> Details { details_of(db) }

export query time_zones(_: Staff) -> List<Text> { tzdata.names() }

export mutation change(_: Staff, edit db: State, edited: Edit<Details>) -> Details {
  entered = edited.over(details_of(db))
  if entered.time_zone is some(zone) and tzdata.load(zone) is none {
    fail calls.invalid("There's no such time zone.")
  }

  db.settings = state.Settings { name: entered.name, time_zone: entered.time_zone }
  entered
}
