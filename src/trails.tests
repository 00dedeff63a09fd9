// Trails on the server, and their list. The editor has its own tests, in trail_editor*.tests.
import test_tabs { css }
import server/scenarios
import ../share/route { route_of }
import ./fixtures { nights, park_with_trails, staffed_park }
import ./main { play }
import ./people { invited }
import ./plans
import ./races { race }

with scenarios

test "a trail needs its own name and camps that exist, which then can't be removed" {
  play(() => {
    park = park_with_trails()
    expect park.officer.send(Server.trails.add(route_of(12, [], 3))) fails e
      and e.message == "The name Crest is already in use."
    expect park.officer.send(Server.trails.add(route_of(12, [(3, "gone")], 3))) fails e
      and e.message == "That camp has been removed."

    expect park.remove_camp(park.id("Elm")) fails e
      and e.message == "That camp is on River. Take it off the trail first."
  })
}

test "neither a ranger nor an edit from an old screen can change a trail" {
  play(() => {
    park = park_with_trails()
    seen = park.crest()
    longer = Server.trails.change(park.id("Crest"), Edit.of(seen, Route { ..seen, day_limit: 20 }))
    expect invited("ann").send(longer) fails e and e.kind is :forbidden

    _ = park.officer.send(longer)
    shorter = Server.trails.change(park.id("Crest"), Edit.of(seen, Route { ..seen, day_limit: 9 }))
    expect park.officer.send(shorter) fails e and e.code == "changed_elsewhere"
  })
}

test "anyone sees each trail's stops and distances, and the camps that it can't do without"
    with test_tabs {
  play(() => {
    _ = park_with_trails()
    tab = scenarios.anonymous().open_tab("/trails")
    river = "[aria-label='Along River']"
    expect tab.texts(css("{river} .name")) == ["Bridge", "Cedar", "Elm", "Falls"]
    expect tab.texts(css("{river} .leg")) == ["4.0 mi", "5.0 mi", "6.0 mi"]
    expect tab.texts(css(".needed")) == ["Closing Elm would by itself make this trail unusable."]
    expect not tab.is_visible("Edit River") and not tab.is_visible("Add a trail")
  })
}

// ## Warnings (rule 14)

test "the server refuses a warning that misses a night, or that hid it from visitors" {
  play(() => {
    (park, ann, _) = staffed_park()
    park.publish(park.plan(ann, "Birch", nights("07-01", "07-10")))
    spur = Route { ..route_of(10, [(6, park.id("Birch"))], 6), name: "Spur" }
    (whole, short) = (nights("07-01", "07-10").span(), nights("07-01", "07-09").span())
    for warned in [
      Warned {},
      Warned { dates: [whole] },
      Warned { dates: [whole], for_visitors: [short] },
    ] {
      expect park.officer.send(Server.trails.add(spur, warned)) fails e
        and e.message.contains("would now make Spur unusable")
    }

    _ = park.officer.send(Server.trails.add(spur, Warned { dates: [whole], for_visitors: [whole] }))
  })
}

test "of a shorter day and a plan that arrive together and would leave a gap, just one is saved" {
  set_time_limit(5m)
  play(() => {
    (park, ann, _) = staffed_park()
    shorter = Edit.of(park.crest(), Route { ..park.crest(), day_limit: 10 })
    pair = [
      park.officer.new_call(Server.trails.change(park.id("Crest"), shorter)),
      ann.new_call(Server.plans.add(park.id("Birch"), [], nights("07-01", "07-10"))),
    ]
    race(
      if each(true, false) { pair[..] } else { pair.reversed()[..] },
      1ms * each(0..3),
      "would now make Crest unusable",
    )
  })
}
