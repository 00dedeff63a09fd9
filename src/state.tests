// These tests break each rule on purpose. The mutations never do, so nothing else would notice if a
// rule were weakened or removed.

import ../share/closure { terms_of }
import ../share/route { route_of }

// Olive is the officer. Ann is posted to the district that has the lake, and Bo to the other.
fn sample_state() -> State {
  var sample = State {}
  sample.districts.insert("north", "North")
  sample.districts.insert("south", "South")
  sample.postings.insert("ann", Posting { district_id: "north" })
  sample.postings.insert("bo", Posting { district_id: "south" })
  sample.camps.insert("lake", Camp { name: "Lake", district_id: "north" })
  sample.camps.insert("pond", Camp { name: "Pond", district_id: "north" })
  sample.camps.insert("marsh", Camp { name: "Marsh", district_id: "north" })
  sample.trails.insert("crest", Trail { route: route_of(12, [(7, "lake")], 7) })
  sample.plans.insert("begun", lake_plan(10, 20))

  // This was published for days that have ended, and has since been moved.
  sample.plans.insert("moved", lake_plan(50, 60))
  sample.notices.insert("moved", Notice { camp_id: "lake", terms: terms_of(1, 2) })
  sample.notices.insert("canceled", Notice { camp_id: "lake", terms: terms_of(70, 80) })

  // These are over, but for the one that ends tonight.
  sample.plans.insert("old plan", lake_plan(3, 4))
  sample.notices.insert("old notice", Notice { camp_id: "lake", terms: terms_of(5, 11) })
  sample.plans.insert("ending", lake_plan(6, 7))
  sample.notices.insert("ending", Notice { camp_id: "lake", terms: terms_of(6, 12) })
  sample.notices.insert("rested", ended(terms_of(1, 3)))
  sample.history.insert(("begun", "1"), entry_by("ann"))

  // These were moved to nights that passed before the change was published.
  for (id, first) in [("moved earlier", 90), ("moved to overlap", 9)] {
    sample.plans.insert(id, Private("marsh", Plan { terms: terms_of(8, 11) }))
    sample.notices.insert(id, Notice { camp_id: "marsh", terms: terms_of(first, 95) })
  }

  // Each of these camps has one thing that depends on it.
  for id in ["planned", "published", "walked"] {
    sample.camps.insert(id, Camp { name: id, district_id: "north" })
  }

  sample.plans.insert("lone plan", Private("planned", Plan { terms: terms_of(30, 40) }))
  sample.notices.insert("lone notice", Notice { camp_id: "published", terms: terms_of(30, 40) })
  sample.trails.insert("spur", Trail { route: route_of(12, [(7, "walked")], 7) })
  sample
}

fn entry_by(author_id: Str) -> Private<Entry> {
  Private("lake", Entry { author_id, at: Moment.epoch(), event: :commented("Hello") })
}

fn ended(kept: Terms) -> Notice { Notice { camp_id: "lake", terms: none, kept: [kept] } }

// These tests are on day 12.
fn lake_plan(first: Day, last: Day) -> Private<Plan> {
  Private("lake", Plan { terms: terms_of(first, last) })
}

// Returns the name of the rule that stops this user from making this edit, or "" if none does.
fn broken_rule(user_id: Str, make_edit: fn(edit State)) -> Text {
  before = sample_state()
  role: Role = if user_id == "olive" { :officer } else { :ranger }
  var after = copy before, tx = saved_state.fake_tx(user_id, Moment.epoch() + 24h * 12, role.rank())
  make_edit(edit after)
  saved_state.run_rules(before, after, edit tx)
  if tx.broken_rule is some(rule) { "{rule.text()}" } else { "" }
}

test "only an officer can set someone else's name" {
  expect broken_rule(each("ann", "olive"), db => db.names.put("ann", "Ann")) == ""
  expect broken_rule("bo", db => db.names.put("ann", "Ann")).contains("someone else's name")
}

test "only an officer changes the park" {
  expect broken_rule("olive", db => db.districts.put("east", "East")) == ""
  expect broken_rule("ann", db => db.districts.put("east", "East")).contains("changes the park")
  moved = Camp { name: "Lake", district_id: "south" }
  expect broken_rule("olive", db => db.camps.put("lake", moved)) == ""
  expect broken_rule("ann", db => db.camps.put("lake", moved)).contains("changes the park")
  expect broken_rule("ann", db => { db.settings.name = "Mine" }).contains("changes the park")
  expect broken_rule("bo", db => db.postings.put("bo", Posting { district_id: "north" }))
    .contains("changes the park")
  expect broken_rule("ann", db => db.trails.remove("crest")).contains("changes the park")
}

test "a camp always has its district" {
  lost = Camp { name: "Lake", district_id: "east" }
  expect broken_rule("olive", db => db.camps.put("lake", lost)).contains("is in a district")
  expect broken_rule("olive", db => db.districts.remove("north")).contains("that's in use")
}

test "a trail always has its camps" {
  lost = Trail { route: route_of(12, [(7, "ridge")], 7) }
  expect broken_rule("olive", db => db.trails.put("crest", lost)).contains("camps exist")
  expect broken_rule("olive", db => db.camps.remove("lake")).contains("that's in use")
}

test "a posting always has its district" {
  lost = Posting { district_id: "east" }
  expect broken_rule("olive", db => db.postings.put("bo", lost)).contains("is to a district")
  expect broken_rule("olive", db => db.districts.remove("south")).contains("that's in use")
}

test "only its district's rangers add, change or remove a plan" {
  (id, outsider) = (each("begun", "new"), each("bo", "olive", "nobody", ""))
  expect broken_rule("ann", db => db.plans.put(id, lake_plan(30, 40))) == ""
  expect broken_rule("ann", db => db.plans.remove("begun")) == ""
  expect broken_rule(outsider, db => db.plans.put(id, lake_plan(30, 40)))
    .contains("district's rangers")
  expect broken_rule(outsider, db => db.plans.remove("begun")).contains("district's rangers")
}

test "a camp never has two plans for one night" {
  expect broken_rule("ann", db => db.plans.put("new", lake_plan(21, 30))) == ""
  expect broken_rule("ann", db => db.plans.put("new", lake_plan(20, 30))).contains("two plans")
}

test "nobody plans a night that has passed" {
  expect broken_rule("ann", db => db.plans.put("begun", lake_plan(each(10, 12), 12))) == ""
  expect broken_rule("ann", db => db.plans.put("begun", lake_plan(11, 20))).contains("has passed")
  expect broken_rule("ann", db => db.plans.put("begun", lake_plan(10, 11))).contains("has passed")
}

test "dates that have ended aren't stretched over the nights since" {
  expect broken_rule("ann", db => {
    for id in ["begun", "old plan", "ending"] { db.plans.remove(id) }
    db.plans.put("moved", lake_plan(1, 12))
  }).contains("has passed")
}

test "a closure that's over isn't changed, canceled, published or taken down" {
  expect broken_rule("ann", db => db.plans.put(each("old plan", "old notice"), lake_plan(30, 40)))
    .contains("that's over")
  expect broken_rule("ann", db => db.plans.remove("old plan")).contains("that's over")
  notice = Notice { camp_id: "lake", terms: terms_of(3, 4) }
  expect broken_rule("olive", db => db.notices.put("old plan", notice)).contains("that's over")
  expect broken_rule("olive", db => db.notices.remove("old notice")).contains("that's over")
}

test "a closure isn't over while either its plan or its notice has a night to come" {
  (id, passed) = each(("ending", terms_of(6, 11)), ("moved", terms_of(1, 2)))
  expect broken_rule("ann", db => db.plans.remove(id)) == ""
  expect broken_rule("olive", db => db.notices.put(id, ended(passed))) == ""
}

test "a published night that has passed stays closed" {
  expect broken_rule("olive", db => db.notices.remove("canceled")) == ""
  expect broken_rule("olive", db => db.notices.remove(each("ending", "moved")))
    .contains("stays closed")
  fewer = each(terms_of(7, 11), terms_of(6, 10))
  expect broken_rule("olive", db => db.notices.put("ending", ended(fewer))).contains("stays closed")
}

test "a night is kept only as it was published, once it has passed" {
  wrong = each(
    ended(terms_of(5, 11)),
    ended(terms_of(6, 12)),
    ended(Terms { ..terms_of(6, 11), reason: "Bears" }),
    Notice { ..ended(terms_of(6, 11)), camp_id: "pond" },
  )
  expect broken_rule("olive", db => db.notices.put("ending", wrong)).contains("kept only as")
}

test "dates that have passed are published only to cut a closure short" {
  cut = Notice { camp_id: "lake", terms: terms_of(6, 7), kept: [terms_of(8, 11)] }
  expect broken_rule("olive", db => db.notices.put("ending", cut)) == ""
  id = each("moved earlier", "moved to overlap")
  passed = Notice { camp_id: "marsh", terms: terms_of(8, 11) }
  expect broken_rule("olive", db => db.notices.put(id, passed)).contains("cut a closure short")
}

test "a closure that has only kept nights is over" {
  expect broken_rule("ann", db => db.plans.put("rested", lake_plan(30, 40))).contains("that's over")
}

test "a closure stays with its camp" {
  at_pond = Private("pond", Plan { terms: terms_of(30, 40) })
  expect broken_rule("ann", db => db.plans.put("new", at_pond)) == ""
  expect broken_rule("ann", db => db.plans.put(each("begun", "canceled"), at_pond))
    .contains("stays with its camp")
}

test "a camp isn't removed if it has just a plan, just a notice or just a trail" {
  expect broken_rule("olive", db => db.camps.remove("pond")) == ""
  expect broken_rule("olive", db => db.camps.remove(each("planned", "published", "walked")))
    .contains("a camp that's in use")
}

test "only an officer publishes, and only what the district planned" {
  notice = Notice { camp_id: "lake", terms: terms_of(10, 20) }
  expect broken_rule("olive", db => db.notices.put("begun", notice)) == ""
  expect broken_rule("ann", db => db.notices.put("begun", notice)).contains("what visitors see")
  expect broken_rule("olive", db => db.notices.put("new", notice)).contains("district planned")
  longer = Notice { ..notice, terms: terms_of(10, 21) }
  expect broken_rule("olive", db => db.notices.put("begun", longer)).contains("district planned")
}

test "nobody rewrites a closure's history, or adds to it in another's name" {
  expect broken_rule("bo", db => db.history.put(("begun", "2"), entry_by("bo"))) == ""
  expect broken_rule("bo", db => db.history.put(("begun", "2"), entry_by("ann")))
    .contains("history")
  expect broken_rule("bo", db => db.history.put(("begun", "1"), entry_by("bo"))).contains("history")
  expect broken_rule("ann", db => db.history.remove(("begun", "1"))).contains("history")
}
