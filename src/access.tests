import calls { Edit, Seen }
import server/access_test { Customer }
import server/scenarios { anonymous, TestClient, wait }
import server/two_worlds
import ../share/closure { Closure }
import ../share/conflicts { Conflict }
import ../share/gaps { Gap }
import ../share/route { Route, route_of }
import ../share/season { Need, Rest }
import ./account { signed_in }
import ./fixtures { cancel, move, nights, seen_by, staffed_park, wish_for }
import ./main { play }
import ./people { id_of, invited }
import ./sample
import ./seasons
import ./trails
import ./places
import ./plans
import ./publishing { Card }
import ./history

// This fails if a user can see or change what's another's, or use what's only for officers. It
// finds each export by itself. What the app is meant to share is listed here.
test "each route keeps users apart" with scenarios {
  set_time_limit(5m)
  access_test.run(play, set_up_users, [
    :shared("/_calls/account/join"),
    :shared("/_calls/reset/*"),
    :shared("/_calls/places/park"),
    :shared("/_calls/calendar/*"),
    :shared("/_calls/history/*"),
    :shared("/_calls/seasons/propose"),  // Its dates come from the calendar that all staff see.

    // A warning names the trail and the other districts' closures.
    :shared_input("/_calls/plans/*", "trail_id"),
    :shared_input("/_calls/plans/*", "closure_ids"),
  ])
}

// The test above lets a `:shared` route send anything. The next ones play a scene twice, changing
// only a secret, and fail if any route then sends an outsider something different.
test "only an officer can tell what a ranger's email address is" with scenarios {
  set_time_limit(5m)
  two_worlds.run(play, worlds => {
    (park, ann, bo) = staffed_park()
    id = park.plan(ann, "Aspen", nights("07-01", "07-10"))
    _ = worlds.secretly_either(
      owner: park.officer,
      outsiders: [copy bo, anonymous()],
      () => park.officer.post_call(Server.people.invite("Cy", "cy@example.com", :ranger, none)),
      () => park.officer.post_call(Server.people.invite("Cy", "cyd@example.com", :ranger, none)),
    )

    for outsider in [bo, anonymous()] { try_to_change(outsider, seen_by(ann, id)) }
  })
}

test "a visitor can't tell that there's a plan, a comment or an unpublished change" with scenarios {
  set_time_limit(5m)
  two_worlds.run(play, worlds => {
    (park, ann, _) = staffed_park()
    outsiders: List<TestClient> = [invited("cy"), anonymous()]
    id = park.plan(ann, "Aspen", nights("07-01", "07-10"))
    park.publish(id)
    public = seen_by(ann, id)
    _ = worlds.secretly(owner: ann, outsiders: outsiders, () => {
      move(ann, id, nights("08-01", "08-10", "Secret"))
      ann.send(Server.history.comment(id, "Between us"))
      ann.post_call(Server.plans.add(park.id("Birch"), [], nights("09-01", "09-10")))
    })

    for outsider in outsiders { try_to_change(outsider, public) }
  })
}

test "a visitor can't tell that a closure is being canceled, or that a change was dropped"
    with scenarios {
  set_time_limit(5m)
  two_worlds.run(play, worlds => {
    (park, ann, _) = staffed_park()
    outsiders: List<TestClient> = [invited("cy"), anonymous()]
    canceled = park.plan(ann, "Aspen", nights("07-01", "07-10"))
    restored = park.plan(ann, "Birch", nights("08-01", "08-10"))
    for id in [canceled, restored] { park.publish(id) }
    public = [seen_by(ann, canceled), seen_by(ann, restored)]
    _ = worlds.secretly(owner: ann, outsiders: outsiders, () => {
      move(ann, restored, nights("09-01", "09-10", "Secret"))
      ann.send(Server.plans.restore(Seen.of(seen_by(ann, restored))))
      ann.post_call(Server.plans.cancel(Seen.of(seen_by(ann, canceled))))
    })

    for outsider in outsiders {
      for closure in public { try_to_change(outsider, closure) }
    }
  })
}

test "a visitor can't tell a closure that was taken down, and is still planned, from one that's gone"
    with scenarios {
  set_time_limit(5m)
  first_night = each("07-01", "03-01")  // With the second, it keeps a night.
  two_worlds.run(play, worlds => {
    (park, ann, _) = staffed_park()
    outsiders: List<TestClient> = [invited("cy"), anonymous()]
    id = park.plan(ann, "Aspen", nights(first_night, "07-10"))
    park.publish(id)
    wait(24h)
    public = seen_by(ann, id)
    _ = worlds.secretly_either(
      owner: park.officer,
      outsiders: outsiders,
      () => park.officer.post_call(Server.publishing.take_down(Seen.of(public))),
      () => {
        cancel(ann, id)
        park.officer.post_call(Server.publishing.publish(Seen.of(seen_by(ann, id)), []))
      },
    )

    for outsider in outsiders { try_to_change(outsider, public) }
  })
}

test "a published closure's id doesn't count the plans that came before it" with scenarios {
  set_time_limit(5m)
  two_worlds.run(play, worlds => {
    (park, ann, _) = staffed_park()
    outsiders: List<TestClient> = [invited("cy"), anonymous()]
    _ = worlds.secretly(owner: ann, outsiders: outsiders, () => {
      ann.post_call(Server.plans.add(park.id("Birch"), [], nights("09-01", "09-10")))
    })

    id = park.plan(ann, "Aspen", nights("07-01", "07-10"))
    park.publish(id)
    for outsider in outsiders { try_to_change(outsider, seen_by(ann, id)) }
  })
}

// two_worlds can't make up these calls by itself. It compares how they're refused.
fn try_to_change(outsider: TestClient, closure: Closure) {
  (seen, change) = (Seen.of(closure), Edit.of(closure.terms(), nights("10-01", "10-02")))
  expect outsider.send(Server.plans.to_edit(closure.id)) fails _
  expect outsider.send(Server.plans.change(closure.id, [], change)) fails _
  expect outsider.send(Server.plans.cancel(seen)) fails _
  expect outsider.send(Server.plans.restore(seen)) fails _
  expect outsider.send(Server.publishing.publish(seen, [])) fails _
  ticked: List<Card> = [Card { closure, camp_name: "Aspen" }]
  expect outsider.send(Server.publishing.publish_ticked(Seen.of(ticked), [])) fails _
  expect outsider.send(Server.publishing.take_down(seen)) fails _
  expect outsider.send(Server.sample.load()) fails _

  rest = Rest { camp_id: closure.camp_id, span: nights("08-01", "09-10").span() }
  expect outsider.send(Server.seasons.save([rest], "Prying")) fails _
  wish = wish_for("08-01", "09-10", [Need { camp_id: closure.camp_id, nights: 5 }])
  expect outsider.send(Server.seasons.propose(wish)) fails _
}

const only_for_staff =
  "/_calls/plans/* /_calls/seasons/* /_calls/history/* /_calls/calendar/staff_board"

const only_for_officers = "/_calls/people/* /_calls/park_settings/* /_calls/publishing/* /_calls/sample/* /_calls/trails/* /_calls/places/* except /_calls/places/park"

// This is called for each of two rangers, who have a district each. If the test can't make an
// export work, it prints a line to add here, and a release waits for that.
fn set_up_users(name: Str) -> Customer {
  officer = signed_in("admin")
  district = officer.send(Server.places.add_district("District of {name}"))
  camp = officer.send(Server.places.add_camp(district, "Camp of {name}"))
  spare = officer.send(Server.places.add_camp(district, "Spare camp of {name}"))
  route = route_of(12, [(3, camp), (3, camp)], 5)
  trail =
    officer.send(Server.trails.add(Route { ..route, name: "Trail of {name}", unit: :kilometers }))

  ranger = invited(name, :ranger, district)
  leaver = invited("left-{name}", :officer, district)
  leaver_id = id_of(officer, "left-{name}")
  (unposted, signed_out) = (invited("unposted-{name}"), invited("old-{name}"))
  expect signed_out.post("/_calls/sign_out", "").status() == 204
  use_a_closure(ranger, officer, camp, trail, "Reason of {name}")
  plan_a_season(ranger, [camp, spare], "Season of {name}")
  Customer {
    people: [ranger],
    staff: [copy officer],
    staff_only: [only_for_officers],
    refused: [(signed_out, only_for_staff), (unposted, only_for_staff)],
    leavers: [(leaver, officer.new_call(Server.people.set_disabled(leaver_id, true)))],
  }
}

// Sends each request that only works on a closure that's in the right state.
fn use_a_closure(ranger: TestClient, officer: TestClient, camp: Str, trail: Str, reason: Str) {
  other_id = ranger.send(Server.plans.add(camp, [], nights("07-01", "07-09", reason)))
  id = ranger.send(Server.plans.add(camp, [], nights("08-01", "08-09", reason)))
  officer.send(Server.publishing.publish(Seen.of(seen_by(ranger, id)), []))
  warning = Conflict {
    trail_id: trail,
    gap: Gap { from: 0, to: 3 },
    span: nights("08-01", "08-09").span(),
    closure_ids: [other_id, id],
  }

  later = Edit.of(nights("07-01", "07-09", reason), nights("07-02", "07-09", reason))
  _ = ranger.send(Server.plans.change(other_id, [warning, warning], later))
  move(ranger, id, nights("08-02", "08-09", reason))
  ranger.send(Server.plans.restore(Seen.of(seen_by(ranger, id)), [warning, warning]))
}

fn plan_a_season(ranger: TestClient, camps: [Text], reason: Str) {
  wish = wish_for("10-01", "10-31", camps.map(camp_id => Need { camp_id, nights: 5 }))
  rests = ranger.send(Server.seasons.propose(wish)).rests
  ranger.send(Server.seasons.save(rests, reason))
}
