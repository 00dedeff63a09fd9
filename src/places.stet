// The park's districts and camps. Anyone may read them, and an officer keeps them up to date.
import calls { Edit, Seen }
import unicode
import server/backend { Now, Staff, Tx }
import ../share/park { Camp, District, Name, Park, Trail }
import ./state { State }

export query park(db: State, now: Now) -> Park by anyone { read_park(db, now) }

pub fn read_park(db: State, now: Moment) -> Park {
  claim result.today == db.today(now)
  claim every trail in result.trails { db.trails.row(trail.id)?.route == trail.route }
  claim every id: Text {
    if db.trails.row(id) is some(saved) { result.trails.has(Trail { id, route: saved.route }) }
  }

  districts = db.districts.all().map(row => District { id: row.key(), name: row.value() })
  camps = db.camps.all().map(row => shown_camp(row.key(), row.value()))
  trails = db.trails.all().to_list().map(((id, saved)) => Trail { id, route: saved.route })
  Park {
    name: db.settings.name,
    today: db.today(now),
    districts: districts.sorted_by(district => unicode.name_key(district.name)),
    camps: camps.sorted_by(camp => unicode.name_key(camp.name)),
    trails: trails.sorted_by(trail => unicode.name_key(trail.route.name)),
  }
}

// Two places with one name couldn't be told apart in a list. `others` has the names of the rest.
pub fn check_name_is_free(name: Str, others: [Text]) {
  key = unicode.name_key(name)
  if others.first_where(other => unicode.name_key(other) == key) is some(taken) {
    fail calls.invalid("The name {taken} is already in use.")
  }
}

// ## Districts

pub fn district_name(db: State, id: Str) -> Name {
  db.districts.get(id) else fail calls.not_found("That district has been removed.")
}

fn save_district(edit db: State, id: Str, name: Name) {
  others = db.districts.all().to_list().filter(row => row.0 != id)
  check_name_is_free(name, others.map(row => Text(row.1)))
  db.districts.put(id, name)
}

export mutation add_district(_: Staff, edit db: State, edit tx: Tx, name: Name) -> Text {
  id = tx.new_id()
  save_district(edit db, id, name)
  id
}

export mutation rename_district(_: Staff, edit db: State, id: Text, change: Edit<Name>) -> Name {
  name = change.over(district_name(db, id))
  save_district(edit db, id, name)
  name
}

export mutation remove_district(_: Staff, edit db: State, seen: Seen<District>) {
  id = seen.value.id
  seen.check_unchanged(District { id, name: district_name(db, id) })
  if db.camps.count_by(it => it.district, id) > 0 {
    fail calls.invalid("That district still has camps. Move or remove them first.")
  }

  if db.postings.count_by(it => it.district, id) > 0 {
    fail calls.invalid("Someone is still posted to that district. Move them first, under People.")
  }

  db.districts.remove(id)
}

// ## Camps

pub data CampDetails { name: Name, district_id: Text }

fn shown_camp(id: Str, saved: state.Camp) -> Camp {
  Camp { id, name: saved.name, district_id: saved.district_id }
}

pub fn camp(db: State, id: Str) -> Camp {
  shown_camp(id, db.camps.get(id) else fail calls.not_found("That camp has been removed."))
}

fn save_camp(edit db: State, id: Str, name: Name, district_id: Str) {
  _ = district_name(db, district_id)
  others = db.camps.all().to_list().filter(row => row.0 != id)
  check_name_is_free(name, others.map(row => Text(row.1.name)))
  db.camps.put(id, state.Camp { name, district_id })
}

export mutation add_camp(
  _: Staff,
  edit db: State,
  edit tx: Tx,
  district_id: Text,
  name: Name,
) -> Text {
  id = tx.new_id()
  save_camp(edit db, id, name, district_id)
  id
}

export mutation change_camp(
  _: Staff,
  edit db: State,
  id: Text,
  change: Edit<CampDetails>,
) -> CampDetails {
  Camp { name, district_id, .. } = camp(db, id)
  details = change.over(CampDetails { name, district_id })
  save_camp(edit db, id, details.name, details.district_id)
  details
}

export mutation remove_camp(_: Staff, edit db: State, seen: Seen<Camp>) {
  id = seen.value.id
  seen.check_unchanged(camp(db, id))
  if db.trails.all_with_key(it => it.camp, id).values().first() is some(trail) {
    fail calls.invalid("That camp is on {trail.route.name}. Take it off the trail first.")
  }

  if db.plans.count_by(it => it.camp, id) > 0 or db.notices.count_by(it => it.camp, id) > 0 {
    fail calls.invalid("That camp has closures on record, so it can't be removed.")
  }

  db.camps.remove(id)
}
