import test_tabs { css }
import server/scenarios { anonymous, kill, start, wait }
import ../share/closure { Terms }
import ./account { joined, signed_in }
import ./calendar
import ./fixtures { move, nights, seen_by, staffed_park }
import ./main { play }

with scenarios

fn shown_to_visitors() -> List<Terms> {
  anonymous().send(Server.calendar.board(none, false)).closures.map(closure => closure.terms())
}

test "visitors see a closure, a change and a cancellation only once each is published" {
  play(() => {
    (park, ann, _) = staffed_park()
    (july, august) = (nights("07-01", "07-10"), nights("08-01", "08-10", "Bears"))
    id = park.plan(ann, "Aspen", july)
    expect shown_to_visitors().is_empty()
    park.publish(id)
    expect shown_to_visitors() == [july]

    move(ann, id, august)
    kill()
    start([])
    expect shown_to_visitors() == [july]
    park.publish(id)
    expect shown_to_visitors() == [august]

    ann.send(Server.plans.cancel(Seen.of(seen_by(ann, id))))
    expect shown_to_visitors() == [august]
    park.publish(id)
    expect shown_to_visitors().is_empty()
    expect ann.send(Server.calendar.staff_board(none)).closures.is_empty()
  })
}

test "a closure that's taken down is hidden from visitors, and its plan stays" {
  play(() => {
    (park, ann, _) = staffed_park()
    id = park.plan(ann, "Aspen", nights("07-01", "07-10"))
    park.publish(id)
    park.officer.send(Server.publishing.take_down(Seen.of(seen_by(ann, id))))
    expect shown_to_visitors().is_empty() and seen_by(ann, id).status() is :planned
  })
}

test "a ranger can go back to what's published, unless the camp has since been planned then" {
  play(() => {
    (park, ann, _) = staffed_park()
    id = park.plan(ann, "Aspen", nights("03-01", "03-10"))
    restore = Server.plans.restore(Seen.of(seen_by(ann, id)))
    expect ann.send(restore) fails e and e.message == "That closure hasn't been published."
    park.publish(id)
    ann.send(Server.plans.cancel(Seen.of(seen_by(ann, id))))
    wait(48h)

    other = park.plan(ann, "Aspen", nights("03-05", "03-06"))
    expect ann.send(Server.plans.restore(Seen.of(seen_by(ann, id)))) fails e
      and e.message == "That camp already has a closure planned for Mar 5–6, 2027."
    ann.send(Server.plans.cancel(Seen.of(seen_by(ann, other))))
    ann.send(Server.plans.restore(Seen.of(seen_by(ann, id))))
    expect seen_by(ann, id).status() is :published
  })
}

test "a ranger can't publish or take down, and an account with no district sees no plans" {
  play(() => {
    (park, ann, bo) = staffed_park()
    id = park.plan(ann, "Aspen", nights("07-01", "07-10"))
    seen = Seen.of(seen_by(ann, id))
    expect ann.send(Server.publishing.publish(seen, [])) fails e and e.kind is :forbidden
    expect ann.send(Server.publishing.take_down(seen)) fails e and e.kind is :forbidden
    expect bo.send(Server.plans.restore(seen)) fails e and e.kind is :forbidden

    cy = joined("cy")
    expect cy.send(Server.calendar.board(none, false)).closures.is_empty()
    expect cy.send(Server.calendar.staff_board(none)) fails e and e.message.contains("posted you")
  })
}

test "an officer doesn't publish dates that changed after they looked" {
  play(() => {
    (park, ann, _) = staffed_park()
    id = park.plan(ann, "Aspen", nights("07-01", "07-10"))
    seen = Seen.of(seen_by(park.officer, id))
    move(ann, id, nights("07-01", "09-30"))
    expect park.officer.send(Server.publishing.publish(seen, [])) fails e
      and e.code == "changed_elsewhere"
    expect shown_to_visitors().is_empty()
  })
}

test "publishing is checked against what visitors see, even if the plans have moved on" {
  play(() => {
    (park, ann, bo) = staffed_park()
    birch = park.plan(ann, "Birch", nights("07-01", "07-10"))
    park.publish(birch)
    move(ann, birch, nights("08-01", "08-10"))
    cedar = park.plan(bo, "Cedar", nights("07-08", "07-15"))

    unwarned = Server.publishing.publish(Seen.of(seen_by(bo, cedar)), [])
    expect park.officer.send(unwarned) fails e
      and e.message.starts_with("This would now make Crest unusable on Jul 8–10, 2027.")
    park.publish(birch)
    park.officer.send(unwarned)
  })
}

test "a closure that's over can't be published or taken down" {
  play(() => {
    (park, ann, _) = staffed_park()
    seen = Seen.of(seen_by(ann, park.plan(ann, "Aspen", nights("03-01", "03-01"))))
    wait(24h)
    expect park.officer.send(Server.publishing.publish(seen, [])) fails e
      and e.message.contains("is over")
    expect park.officer.send(Server.publishing.take_down(seen)) fails e
      and e.message.contains("is over")
  })
}

// ## Through the page

test "a closure's screen offers each person just what they may do" with test_tabs {
  play(() => {
    (park, ann, bo) = staffed_park()
    id = park.plan(ann, "Aspen", nights("03-01", "03-01"))
    tabs = [ann, bo, copy park.officer].map(person => person.open_tab("/closures/{id}"))
    buttons = css("main > header :is(a, button)")
    expect tabs.map(tab => tab.texts(buttons).join(", "))
      == ["Cancel closure, Change", "", "Publish"]

    tabs[2].click("Publish Aspen, Mar 1, 2027")
    expect shown_to_visitors().size == 1 and tabs[2].texts(buttons) == ["Take down"]
    for tab in tabs { tab.close() }
    wait(24h)
    for person in [signed_in("ann"), copy park.officer] {
      tab = person.open_tab("/closures/{id}")
      expect tab.is_visible("This closure is over.") and tab.count(buttons) == 0
    }
  })
}

test "a ranger cancels a closure and thinks again, and an officer takes it down" with test_tabs {
  play(() => {
    (park, ann, _) = staffed_park()
    id = park.plan(ann, "Aspen", nights("07-01", "07-10"))
    park.publish(id)
    tab = ann.open_tab("/closures/{id}")
    tab.click("Cancel closure")
    tab.click("Cancel it")
    expect tab.is_visible("Cancellation not published") and tab.is_visible("No closure")
    tab.click("Go back to what's published")
    expect tab.is_visible("Published")

    office = park.officer.open_tab("/closures/{id}")
    office.click("Take down")
    office.click("Take it down")
    expect shown_to_visitors().is_empty()

    tab.reload()
    tab.click("Cancel closure")
    tab.click("Cancel it")
    expect tab.address() == "/" and ann.send(Server.calendar.staff_board(none)).closures.is_empty()
  })
}
