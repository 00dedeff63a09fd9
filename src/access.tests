import server/access_test { Customer }
import server/scenarios { anonymous }
import server/two_worlds
import ../share/route { Route, route_of }
import ./account { joined, signed_in }
import ./main { play }
import ./people { invited }
import ./trails

// This fails if a user can see or change what's another's, or use what's only for officers. It
// finds each export by itself. What the app is meant to share is listed here.
test "each route keeps users apart" with scenarios {
  set_time_limit(5m)
  access_test.run(play, set_up_users, [
    :shared("/_calls/account/join"),
    :shared("/_calls/reset/*"),
    :shared("/_calls/places/park"),
  ])
}

// The test above lets a `:shared` route send anything. This one plays a scene twice, changing only
// a secret, and fails if any route then sends an outsider something different.
test "only an officer can tell what a ranger's email address is" with scenarios {
  set_time_limit(5m)
  two_worlds.run(play, worlds => {
    (admin, (bo, _)) = (signed_in("admin"), invited("bo"))
    _ = worlds.secretly_either(
      owner: admin,
      outsiders: [bo, anonymous()],
      () => admin.post_call(Server.people.invite("Ann", "ann@example.com", :ranger, none)),
      () => admin.post_call(Server.people.invite("Ann", "amy@example.com", :ranger, none)),
    )
  })
}

const only_for_officers = "/_calls/people/* /_calls/park_settings/* /_calls/trails/* /_calls/places/* except /_calls/places/park"

// This is called for each of two users, on one server. If the test can't make an export work, it
// prints a line to add here, and a release waits for that.
fn set_up_users(name: Str) -> Customer {
  (user, signed_out, officer) = (joined(name), joined("old-{name}"), signed_in("admin"))
  expect signed_out.post("/_calls/sign_out", "").status() == 204
  (leaver, leaver_id) = invited("left-{name}", :officer)
  _ = officer.send(Server.trails.add(Route { ..route_of(12, [], 5), name: "Trail of {name}" }))
  Customer {
    people: [user],
    staff: [copy officer],  // They may see every user's data.
    staff_only: [only_for_officers],
    refused: [(signed_out, "/_calls/account/change_password")],
    leavers: [(leaver, officer.new_call(Server.people.set_disabled(leaver_id, true)))],
  }
}
