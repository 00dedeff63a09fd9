// "To publish", where an officer publishes the cards one by one or with one press.
import calls { Seen }
import test_tabs { BrowserTab, css }
import server/scenarios { anonymous, becomes_true, TestClient, wait }
import ../share/closure { terms_of }
import ../share/days { day_of, Span }
import ../share/park { Name }
import ../share/route { Leg, Route, route_of }
import ../share/season { Rest }
import ../share/trail_warning { Warned }
import ./account { signed_in }
import ./fixtures {
  always, calendar_for_visitors, cancel, move, nights, seen_by, staffed_park, TestPark,
}
import ./main { play }
import ./people { invited }
import ./history
import ./plans
import ./seasons
import ./calendar
import ./places
import ./trails

with scenarios, test_tabs

fn listed(tab: BrowserTab) -> List<Text> { tab.texts(css("article h2")) }
fn ticked(tab: BrowserTab) -> List<Text> { tab.texts(css("article:has(:checked) h2")) }

fn authors(park: TestPark, id: Str) -> List<Text> {
  park.officer.send(Server.history.of_closure(id)).items.map(item => item.author)
}

// ## A card's own button

test "an officer works through what's waiting, and is told what each would do" {
  play(() => {
    (park, ann, bo) = staffed_park()
    _ = park.plan(ann, "Aspen", nights("03-01", "03-01"))  // This is over before anyone looks.
    _ = park.plan(ann, "Birch", nights("07-01", "07-10"))
    _ = park.plan(bo, "Cedar", nights("07-08", "07-20"))
    dune = park.plan(bo, "Dune", nights("09-01", "09-02"))
    park.publish(dune)
    cancel(bo, dune)
    wait(24h)

    tab = park.officer.open_tab("/review")
    not_yet = "This leaves no gap yet, but with other plans it would make Crest unusable."
    expect tab.texts(css("article h2")) == ["Birch", "Cedar", "Dune"]
    expect tab.texts(css(".verdict")) == [not_yet, not_yet, "Publishing this leaves no gap."]
    expect tab.texts(css(".waiting")) == ["3"]

    tab.click("Reopen Dune, Sep 1–2, 2027")
    tab.click("Publish Birch, Jul 1–10, 2027")
    expect tab.texts(css(".verdict")) == ["Publishing this makes Crest unusable on Jul 8–10, 2027."]
    tab.click("Publish Cedar, Jul 8–20, 2027")
    tab.click("Go back")
    expect calendar_for_visitors() == ["Birch Jul 1–10, 2027"]
    tab.click("Publish Cedar, Jul 8–20, 2027")
    tab.click("Publish anyway")
    expect calendar_for_visitors().size == 2
    expect tab.is_visible("Visitors are up to date.") and tab.count(css(".waiting")) == 0
  })
}

test "an officer whose list has just changed is stopped once" {
  play(() => {
    (park, ann, _) = staffed_park()
    id = park.plan(ann, "Birch", nights("07-01", "07-10"))
    tab = park.officer.open_tab("/review")
    move(ann, id, nights("07-01", "09-30"))
    button = "Publish Birch, Jul 1 – Sep 30, 2027"
    expect becomes_true(15s, () => tab.is_visible(button))
    tab.click(button)
    expect tab.has_text(css("body"), "has changed since") and calendar_for_visitors().is_empty()
    tab.click(button)
    expect calendar_for_visitors() == ["Birch Jul 1 – Sep 30, 2027"]
  })
}

// ## Ticking several (rule 19)

test "a season and another district's plan are published with one press" {
  play(() => {
    (park, ann, bo) = staffed_park()
    rests: List<Rest> = [
      Rest { camp_id: park.id("Aspen"), span: nights("07-01", "07-10").span() },
      Rest { camp_id: park.id("Birch"), span: nights("07-11", "07-20").span() },
    ]

    ann.send(Server.seasons.save(rests, "Meadow"))
    _ = park.plan(bo, "Dune", nights("08-01", "08-10"))
    tab = park.officer.open_tab("/review")
    expect ticked(tab).is_empty() and tab.is_disabled("Publish 0 ticked")
    tab.click("Tick all")
    tab.click("Publish 3 ticked")
    expect tab.texts(css(".toast")) == ["Published 3 new closures. ×"]
    expect calendar_for_visitors()
      == ["Aspen Jul 1–10, 2027 · Meadow", "Birch Jul 11–20, 2027 · Meadow", "Dune Aug 1–10, 2027"]
    expect tab.is_visible("Visitors are up to date.") and not tab.is_visible("Tick all")
    expect ann.send(Server.calendar.staff_board(none)).closures
        .map(it => authors(park, it.id).join(", "))
      == ["ann, Permit office", "ann, Permit office", "bo, Permit office"]
  })
}

test "a plan, a change and a cancellation are published, and a card that's cleared stays waiting" {
  play(() => {
    (park, ann, bo) = staffed_park()
    aspen = park.plan(ann, "Aspen", nights("07-01", "07-10"))
    birch = park.plan(ann, "Birch", nights("09-01", "09-10"))
    for id in [aspen, birch] { park.publish(id) }
    move(ann, aspen, nights("08-01", "08-10"))
    cancel(ann, birch)
    _ = park.plan(bo, "Dune", nights("10-01", "10-05"))
    _ = park.plan(bo, "Cedar", nights("11-01", "11-05"))

    tab = park.officer.open_tab("/review")
    tab.click("Tick all")
    tab.click("Tick Cedar, Nov 1–5, 2027")
    tab.click("Publish 3 ticked")
    expect tab.is_visible("Published 1 new closure, 1 change and 1 cancellation.")
    expect calendar_for_visitors() == ["Aspen Aug 1–10, 2027", "Dune Oct 1–5, 2027"]
    expect listed(tab) == ["Cedar"] and tab.is_disabled("Publish 0 ticked")
  })
}

test "a closure that was taken down is ticked with the rest, and counts as new" {
  play(() => {
    (park, ann, bo) = staffed_park()
    birch = park.plan(ann, "Birch", nights("07-01", "07-20"))
    dune = park.plan(bo, "Dune", nights("08-01", "08-10"))
    for id in [birch, dune] { park.publish(id) }
    park.take_down(birch)
    move(bo, dune, nights("08-02", "08-10"))

    tab = park.officer.open_tab("/review")
    expect tab.texts(css("article .badge")) == ["Not published", "Change not published"]
    tab.click("Tick all")
    tab.click("Publish 2 ticked")
    expect tab.is_visible("Published 1 new closure and 1 change.")
    expect calendar_for_visitors() == ["Birch Jul 1–20, 2027", "Dune Aug 2–10, 2027"]
  })
}

test "a cancellation that's published with others keeps the nights that were rested" {
  set_time_limit(120s)
  play(() => {
    (park, ann, bo) = staffed_park()
    dune = park.plan(bo, "Dune", nights("03-01", "03-20"))
    park.publish(dune)
    wait(24h * 10)
    cancel(bo, dune)
    aspen = park.plan(ann, "Aspen", nights("07-01", "07-10"))

    tab = park.officer.open_tab("/review")
    tab.click("Tick all")
    tab.click("Publish 2 ticked")
    expect tab.is_visible("Published 1 new closure and 1 cancellation.")
    expect calendar_for_visitors() == ["Dune Mar 1–10, 2027", "Aspen Jul 1–10, 2027"]
    expect bo.send(Server.history.of_closure(dune)).items.map(it => it.event)[2..]
      == [:canceled, :cancellation_published]
    expect bo.send(Server.history.of_closure(aspen)).items[1].event
      == :published(nights("07-01", "07-10"))
  })
}

// Returns the officer's tab, with both cards ticked, and the closures' ids.
fn tick_aspen_and_dune(
  park: TestPark,
  ann: TestClient,
  bo: TestClient,
) -> (BrowserTab, Text, Text) {
  aspen = park.plan(ann, "Aspen", nights("07-01", "07-10"))
  dune = park.plan(bo, "Dune", nights("08-01", "08-10"))
  tab = park.officer.open_tab("/review")
  if each(true, false) {
    tab.click("Tick all")
  } else {
    tab.click("Tick Dune, Aug 1–10, 2027")
    tab.click("Tick Aspen, Jul 1–10, 2027")
  }

  expect ticked(tab) == ["Aspen", "Dune"]
  (tab, aspen, dune)
}

test "a card that changes loses its tick, and one that arrives has none" {
  play(() => {
    (park, ann, bo) = staffed_park()
    (tab, aspen, dune) = tick_aspen_and_dune(park, ann, bo)
    ann.send(Server.history.comment(dune, "This changes nothing."))
    move(ann, aspen, nights("07-02", "07-11"))
    _ = park.plan(ann, "Birch", nights("09-01", "09-10"))
    expect becomes_true(15s, () => listed(tab) == ["Aspen", "Dune", "Birch"])
    expect ticked(tab) == ["Dune"]
    tab.click("Publish 1 ticked")
    expect calendar_for_visitors() == ["Dune Aug 1–10, 2027"] and listed(tab) == ["Aspen", "Birch"]
  })
}

test "a tick doesn't come back when a change is undone, or after a reload" {
  play(() => {
    (park, ann, bo) = staffed_park()
    (tab, aspen, _) = tick_aspen_and_dune(park, ann, bo)
    if each(true, false) {
      move(ann, aspen, nights("07-02", "07-11"))
      expect becomes_true(15s, () => ticked(tab) == ["Dune"])
      move(ann, aspen, nights("07-01", "07-10"))
    } else {
      tab.click("Publish Aspen, Jul 1–10, 2027")
      park.take_down(aspen)
    }

    expect becomes_true(15s, () => tab.is_visible("Tick Aspen, Jul 1–10, 2027"))
    expect ticked(tab) == ["Dune"] and tab.is_enabled("Publish 1 ticked")
    tab.reload()
    expect ticked(tab).is_empty() and tab.is_disabled("Publish 0 ticked")
  })
}

test "if a ticked closure changes or goes before the press arrives, none is published" {
  play(() => {
    (park, ann, bo) = staffed_park()
    (tab, aspen, _) = tick_aspen_and_dune(park, ann, bo)
    tab.set_network(:late_request(2s))
    tab.click("Publish 2 ticked")
    what = each("changed", "gone")
    if what == "gone" { cancel(ann, aspen) } else { move(ann, aspen, nights("07-02", "07-11")) }
    expect becomes_true(
      5s,
      () => tab.is_visible("Nothing was published. Aspen's closure has {what}."),
    )
    expect tab.screen().split_text("Nothing was published.").list().size == 2  // It's said once.
    expect calendar_for_visitors().is_empty() and ticked(tab) == ["Dune"]
    tab.click("Publish 1 ticked")
    expect calendar_for_visitors() == ["Dune Aug 1–10, 2027"]
    expect not tab.has_text(css("body"), "Nothing was published.")
  })
}

test "a plan that's made before the press arrives is left waiting" {
  play(() => {
    (park, ann, bo) = staffed_park()
    (tab, _, _) = tick_aspen_and_dune(park, ann, bo)
    tab.set_network(:late_request(2s))
    tab.click("Publish 2 ticked")
    _ = park.plan(ann, "Birch", nights("09-01", "09-10"))
    expect becomes_true(5s, () => tab.is_visible("Published 2 new closures."))
    expect calendar_for_visitors() == ["Aspen Jul 1–10, 2027", "Dune Aug 1–10, 2027"]
    expect listed(tab) == ["Birch"] and ticked(tab).is_empty()
  })
}

test "each is published once, after two presses or whatever the network does" {
  set_time_limit(120s)
  play(() => {
    (park, ann, bo) = staffed_park()
    (tab, aspen, dune) = tick_aspen_and_dune(park, ann, bo)
    is_outage = each(false, true)
    tab.set_network(
      if is_outage {
        :lost_reply(100)
      } else {
        each(:ok, :late_request(2s), :lost_request(1), :lost_reply(1), :repeat(5s))
      }
    )
    tab.double_click("Publish 2 ticked")
    news = if is_outage {
      "This may or may not have been saved. Please check."
    } else {
      "Published 2 new closures."
    }

    expect becomes_true(45s, () => tab.is_visible(news))
    tab.set_network(:ok)
    wait(10s)
    expect calendar_for_visitors() == ["Aspen Jul 1–10, 2027", "Dune Aug 1–10, 2027"]
    expect authors(park, aspen) == ["ann", "Permit office"]
      and authors(park, dune) == ["bo", "Permit office"]
    expect listed(tab).is_empty() and not tab.has_text(css("body"), "Nothing was published.")
  })
}

// ## Rule 8

test "the officer is shown the gaps that the ticked closures leave together, and can go back" {
  play(() => {
    (park, ann, bo) = staffed_park()
    _ = park.plan(ann, "Birch", nights("07-01", "07-10"))
    _ = park.plan(bo, "Cedar", nights("07-08", "07-20"))
    _ = park.plan(bo, "Elm", nights("09-01", "09-02"))
    tab = park.officer.open_tab("/review")
    tab.click("Tick all")
    tab.click("Publish 3 ticked")
    expect tab.texts(css("dialog :is(h2, h3, strong, p)")) == [
      "Publishing what's ticked makes Crest and River unusable",
      "Crest",
      "Jul 8–10, 2027",
      "Aspen to Dune is 17.0 mi with no open camp. A day's walk is 12.0 mi.",
      "Birch",
      "Cedar",
      "River",
      "Sep 1–2, 2027",
      "Cedar to Falls is 11.0 mi with no open camp. A day's walk is 10.0 mi.",
      "Elm",
    ]

    tab.click("Go back")
    expect calendar_for_visitors().is_empty()
    tab.click("Publish 3 ticked")
    tab.click("Publish anyway")
    expect tab.is_visible("Published 3 new closures.") and calendar_for_visitors().size == 3
  })
}

test "a yes covers just the closures and the gaps that the question showed" {
  play(() => {
    (park, ann, bo) = staffed_park()
    birch = park.plan(ann, "Birch", nights("07-01", "07-10"))
    _ = park.plan(bo, "Cedar", nights("07-08", "07-20"))
    tab = park.officer.open_tab("/review")
    tab.click("Tick all")
    tab.click("Publish 2 ticked")
    why = if each(true, false) {
      move(ann, birch, nights("06-01", "06-10"))
      "Birch's closure has changed."
    } else {
      park.publish(park.plan(bo, "Dune", nights("07-20", "07-25")))
      "This would now make Crest unusable on Jul 20, 2027. Look again, and then decide."
    }

    wait(15s)
    before = calendar_for_visitors()
    tab.click("Publish anyway")
    expect tab.is_visible("Nothing was published. {why}") and calendar_for_visitors() == before
    expect ticked(tab).has("Cedar")
  })
}

test "nothing is asked if one ticked card mends the gap that another would leave" {
  play(() => {
    (park, ann, bo) = staffed_park()
    birch = park.plan(ann, "Birch", nights("07-01", "07-10"))
    park.publish(birch)
    move(ann, birch, nights("08-01", "08-10"))
    _ = park.plan(bo, "Cedar", nights("07-08", "07-15"))
    tab = park.officer.open_tab("/review")
    expect tab.texts(css(".verdict"))[0]
      == "Publishing this makes Crest unusable on Jul 8–10, 2027."
    tab.click("Tick all")
    tab.click("Publish 2 ticked")
    expect calendar_for_visitors() == ["Cedar Jul 8–15, 2027", "Birch Aug 1–10, 2027"]
  })
}

// ## A long list

// These trails share 200 camps, each with a plan that starts a night after the one before. Returns
// the officer's tab.
fn long_list(trail_names: [Name], extra_nights: Int) -> BrowserTab {
  officer = signed_in("admin")
  district = officer.send(Server.places.add_district("Everywhere"))
  ranger = invited("ann", :ranger, district)
  var route = route_of(12, [], 5)
  for id in 0..200 {
    camp_id = officer.send(Server.places.add_camp(district, "Camp {id}"))
    route.legs.push(Leg { id, distance: 5, camp_id })
    first = day_of("2027-04-01") + id
    _ = ranger.send(Server.plans.add(camp_id, [], terms_of(first, first + extra_nights)))
  }

  for name in trail_names {
    _ = officer.send(Server.trails.add(Route { ..route, name }, Warned { dates: [always] }))
  }

  officer.open_tab("/review")
}

// test/large_park.py times the built server.
test "two hundred cards are ticked and published with one press" {
  set_time_limit(2m)
  play(() => {
    tab = long_list(["Crest"], 0)
    tab.click("Tick all")
    tab.click("Publish 200 ticked")
    expect tab.is_visible("Published 200 new closures.") and listed(tab).is_empty()
    expect calendar_for_visitors().size == 200
  })
}

test "two hundred that leave hundreds of gaps between them still fit in one request" {
  set_time_limit(5m)
  play(() => {
    tab = long_list(["Crest", "Ridge"], 1_000)
    tab.click("Tick all")
    tab.click("Publish 200 ticked")
    tab.click("Publish anyway")
    expect calendar_for_visitors().size == 200
  })
}
