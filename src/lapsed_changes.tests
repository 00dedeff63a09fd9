// Rule 21: a change that's still waiting when its last night has passed.
import calls { Seen }
import test_tabs { css }
import server/scenarios { TestClient, wait }
import ./fixtures { calendar_for_visitors, cancel, move, nights, seen_by, staffed_park, TestPark }
import ./main { play }
import ./plans
import ./publishing
import ./seasons

with scenarios, test_tabs

const has_passed = "This change's nights have passed, so it can't be published."
const refusal = "Nothing was published. The nights of Dune's change have passed."

// Dune is published for July, and moved to Mar 2–5. Aspen is planned for August. This also gives
// Bo, and the id of Dune's closure.
fn park_with_dune_moved() -> (TestPark, TestClient, Text) {
  (park, ann, bo) = staffed_park()
  dune = park.plan(bo, "Dune", nights("07-01", "07-10"))
  park.publish(dune)
  move(bo, dune, nights("03-02", "03-05"))
  _ = park.plan(ann, "Aspen", nights("08-01", "08-10"))
  (park, bo, dune)
}

test "a change whose nights have passed isn't offered for publishing, until it's changed again" {
  set_time_limit(120s)
  play(() => {
    (park, bo, dune) = park_with_dune_moved()
    wait(24h * 10)
    tab = park.officer.open_tab("/review")
    expect tab.texts(css("article h2")) == ["Aspen"] and tab.texts(css(".waiting")) == ["1"]
    tab.click("Tick all")
    tab.click("Publish 1 ticked")
    expect calendar_for_visitors() == ["Dune Jul 1–10, 2027", "Aspen Aug 1–10, 2027"]
    expect bo.send(Server.seasons.camps()).all(camp => camp.last_rested is none)

    buttons = css("main > header :is(a, button)")
    tab.visit("/closures/{dune}")
    expect tab.has_text(css("main"), has_passed) and tab.texts(buttons) == ["Take down"]
    south = bo.open_tab("/closures/{dune}")
    expect south.has_text(css("main"), has_passed)
    expect south.texts(buttons) == ["Go back to what's published", "Cancel closure", "Change"]

    move(bo, dune, nights("09-01", "09-10"))
    tab.visit("/review")
    tab.click("Publish Dune, Sep 1–10, 2027")
    expect calendar_for_visitors() == ["Aspen Aug 1–10, 2027", "Dune Sep 1–10, 2027"]
  })
}

test "such a change can still be canceled or dropped, and its closure taken down" {
  play(() => {
    (park, bo, dune) = park_with_dune_moved()
    wait(24h * 10)
    match each(0..3) {
      0 => {
        cancel(bo, dune)
        park.publish(dune)
        expect calendar_for_visitors().is_empty()
      }
      1 => {
        bo.send(Server.plans.restore(Seen.of(seen_by(bo, dune))))
        expect seen_by(bo, dune).planned == nights("07-01", "07-10")
      }
      else => {
        park.take_down(dune)
        expect calendar_for_visitors().is_empty()
      }
    }
  })
}

test "a press publishes a change on its last night, and nothing if it arrives the day after" {
  set_time_limit(120s)
  play(() => {
    (park, _, _) = park_with_dune_moved()
    wait(24h * 4 + 14h + 59m)
    tab = park.officer.open_tab("/review")
    tab.click("Tick all")
    (button, is_late) = each(
      ("Publish 2 ticked", false),
      ("Publish 2 ticked", true),
      ("Publish Dune, Mar 2–5, 2027", true),
    )

    // The page sends a press again after two seconds, so this one leaves just before midnight.
    wait((23h + 59m + 59s) - Duration.from_ms(Clock.now().ms() % 24h.ms()))
    if is_late { tab.set_network(:late_request(1.5s)) }
    tab.click(button)
    wait(5s)
    expect tab.has_text(css("body"), refusal) == is_late
    expect calendar_for_visitors().join("; ")
      == if is_late { "Dune Jul 1–10, 2027" } else { "Dune Mar 2–5, 2027; Aspen Aug 1–10, 2027" }
  })
}

test "a closure that's cut short can be published late, but not one that's moved earlier" {
  set_time_limit(120s)
  play(() => {
    (park, ann, bo) = staffed_park()
    dune = park.plan(bo, "Dune", nights("03-01", "03-20"))
    aspen = park.plan(ann, "Aspen", nights("03-05", "03-20"))
    for id in [dune, aspen] { park.publish(id) }
    move(bo, dune, nights("03-01", "03-08"))
    move(ann, aspen, nights("03-02", "03-08"))
    wait(24h * 10)

    expect park.publish(aspen) fails e and e.message.contains("Aspen's change")
    tab = park.officer.open_tab("/review")
    expect tab.texts(css("article h2")) == ["Dune"]
    tab.click("Publish Dune, Mar 1–8, 2027")
    visitor = scenarios.anonymous().open_tab("/closures?past=true")
    expect visitor.texts(css("td:is(:nth-child(1), :nth-child(3))"))
      == ["Dune", "Mar 1–8, 2027", "Aspen", "Mar 5–20, 2027", "Dune", "Mar 9–10, 2027"]
  })
}

test "if the closure is over as well, its screen says both, and each press gives its own reason" {
  set_time_limit(120s)
  play(() => {
    (park, _, bo) = staffed_park()
    dune = park.plan(bo, "Dune", nights("03-06", "03-09"))
    park.publish(dune)
    move(bo, dune, nights("03-02", "03-05"))
    wait(24h * 10)

    tab = park.officer.open_tab("/review")
    expect tab.is_visible("Visitors are up to date.")
    tab.visit("/closures/{dune}")
    expect tab.is_visible("Change not published")
      and tab.count(css("main > header :is(a, button)")) == 0
    expect tab.has_text(css("main"), has_passed) and tab.is_visible("This closure is over.")

    expect park.publish(dune) fails e and e.message == refusal
    expect park.officer.send(Server.publishing.publish_ticked(park.cards([dune]), [])) fails e
      and e.message == "Nothing was published. Dune's closure has ended."
    expect calendar_for_visitors() == ["Dune Mar 6–9, 2027"]
  })
}
