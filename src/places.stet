// The park's districts. Anyone may read them, and an officer keeps them up to date.
import calls { Edit, Seen }
import unicode
import server/backend { Staff, Tx }
import ../share/park { District, Name, Park }
import ./state { State }

export query park(db: State) -> Park by anyone { read_park(db) }

pub fn read_park(db: State) -> Park {
  districts = db.districts.all().map(row => District { id: row.key(), name: row.value() })
  Park { districts: districts.sorted_by(district => unicode.name_key(district.name)) }
}

// Two places with one name couldn't be told apart in a list. `others` has the names of the rest.
pub fn check_name_is_free(name: Str, others: [Text]) {
  key = unicode.name_key(name)
  if others.first_where(other => unicode.name_key(other) == key) is some(taken) {
    fail calls.invalid("The name {taken} is already in use.")
  }
}

fn district_name(db: State, id: Str) -> Name {
  db.districts.get(id) else fail calls.not_found("That district has been removed.")
}

fn save_district(edit db: State, id: Str, name: Name) {
  others = db.districts.all().to_list().filter(row => row.0 != id)
  check_name_is_free(name, others.map(row => Text(row.1)))
  db.districts.put(id, name)
}

export mutation add_district(_: Staff, edit db: State, edit tx: Tx, name: Name) -> Text {
  id = tx.new_id()
  save_district(edit db, id, name)
  id
}

export mutation rename_district(_: Staff, edit db: State, id: Text, change: Edit<Name>) -> Name {
  name = change.over(district_name(db, id))
  save_district(edit db, id, name)
  name
}

export mutation remove_district(_: Staff, edit db: State, seen: Seen<District>) {
  id = seen.value.id
  seen.check_unchanged(District { id, name: district_name(db, id) })
  db.districts.remove(id)
}
