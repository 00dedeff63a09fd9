import test_tabs { css }
import server/scenarios { anonymous, kill, start, wait }
import ./account { joined, signed_in }
import ./calendar
import ./fixtures {
  calendar_for_visitors, calendar_of, cancel, move, nights, seen_by, staffed_park,
}
import ./main { play }
import ./races { race }

with scenarios

test "visitors see a closure, a change and a cancellation only once each is published" {
  play(() => {
    (park, ann, _) = staffed_park()
    (july, august) = ("Aspen Jul 1–10, 2027", "Aspen Aug 1–10, 2027 · Bears")
    id = park.plan(ann, "Aspen", nights("07-01", "07-10"))
    expect calendar_for_visitors().is_empty()
    park.publish(id)
    expect calendar_for_visitors() == [july]

    move(ann, id, nights("08-01", "08-10", "Bears"))
    kill()
    start([])
    expect calendar_for_visitors() == [july]
    park.publish(id)
    expect calendar_for_visitors() == [august]

    cancel(ann, id)
    expect calendar_for_visitors() == [august]
    park.publish(id)
    expect calendar_for_visitors().is_empty()
    expect calendar_of(ann).is_empty()
  })
}

test "a closure that's taken down is hidden from visitors, and its plan stays" {
  play(() => {
    (park, ann, _) = staffed_park()
    id = park.plan(ann, "Aspen", nights("07-01", "07-10"))
    park.publish(id)
    park.take_down(id)
    expect calendar_for_visitors().is_empty() and seen_by(ann, id).status() is :planned
  })
}

test "a ranger can go back to what's published, unless the camp has since been planned then" {
  play(() => {
    (park, ann, _) = staffed_park()
    id = park.plan(ann, "Aspen", nights("03-01", "03-10"))
    restore = Server.plans.restore(Seen.of(seen_by(ann, id)))
    expect ann.send(restore) fails e and e.message == "That closure hasn't been published."
    park.publish(id)
    cancel(ann, id)
    wait(48h)

    other = park.plan(ann, "Aspen", nights("03-05", "03-06"))
    expect ann.send(Server.plans.restore(Seen.of(seen_by(ann, id)))) fails e
      and e.message == "That camp already has a closure planned for Mar 5–6, 2027."
    cancel(ann, other)
    ann.send(Server.plans.restore(Seen.of(seen_by(ann, id))))
    expect seen_by(ann, id).status() is :published
  })
}

test "a ranger can't publish or take down, and an account with no district sees no plans" {
  play(() => {
    (park, ann, bo) = staffed_park()
    id = park.plan(ann, "Aspen", nights("07-01", "07-10"))
    seen = Seen.of(seen_by(ann, id))
    expect ann.send(Server.publishing.publish(seen, [])) fails e and e.kind is :forbidden
    expect ann.send(Server.publishing.take_down(seen)) fails e and e.kind is :forbidden
    expect bo.send(Server.plans.restore(seen)) fails e and e.kind is :forbidden

    cy = joined("cy")
    expect cy.send(Server.calendar.board(none, false)).closures.is_empty()
    expect cy.send(Server.calendar.staff_board(none)) fails e and e.message.contains("posted you")
  })
}

test "an officer doesn't publish dates that changed after they looked" {
  play(() => {
    (park, ann, _) = staffed_park()
    id = park.plan(ann, "Aspen", nights("07-01", "07-10"))
    seen = Seen.of(seen_by(park.officer, id))
    move(ann, id, nights("07-01", "09-30"))
    expect park.officer.send(Server.publishing.publish(seen, [])) fails e
      and e.code == "changed_elsewhere"
    expect calendar_for_visitors().is_empty()
  })
}

test "publishing is checked against what visitors see, even if the plans have moved on" {
  play(() => {
    (park, ann, bo) = staffed_park()
    birch = park.plan(ann, "Birch", nights("07-01", "07-10"))
    park.publish(birch)
    move(ann, birch, nights("08-01", "08-10"))
    cedar = park.plan(bo, "Cedar", nights("07-08", "07-15"))

    unwarned = Server.publishing.publish(Seen.of(seen_by(bo, cedar)), [])
    expect park.officer.send(unwarned) fails e
      and e.message.starts_with("This would now make Crest unusable on Jul 8–10, 2027.")
    park.publish(birch)
    park.officer.send(unwarned)
  })
}

test "a closure is published whole or not at all, even if the server crashes or its disk fails" {
  set_time_limit(5m)
  play(() => {
    (park, ann, _) = staffed_park()
    id = park.plan(ann, "Aspen", nights("07-01", "07-10"))
    same_call = park.officer.with_header("idempotency-key", "first-notice")
    publishing = Server.publishing.publish(Seen.of(seen_by(ann, id)), [])
    _ = simulate(() => same_call.post_call(publishing))
    same_call.send(publishing)
    expect calendar_for_visitors() == ["Aspen Jul 1–10, 2027"]
    expect ann.send(Server.history.of_closure(id)).items.size == 2
  })
}

test "a closure that's over can't be published or taken down" {
  play(() => {
    (park, ann, _) = staffed_park()
    seen = Seen.of(seen_by(ann, park.plan(ann, "Aspen", nights("03-01", "03-01"))))
    wait(24h)
    expect park.officer.send(Server.publishing.publish(seen, [])) fails e
      and e.message.contains("is over")
    expect park.officer.send(Server.publishing.take_down(seen)) fails e
      and e.message.contains("is over")
  })
}

// ## Through the page

test "a closure's screen offers each person just what they may do" with test_tabs {
  play(() => {
    (park, ann, bo) = staffed_park()
    id = park.plan(ann, "Aspen", nights("03-01", "03-01"))
    tabs = [ann, bo, copy park.officer].map(person => person.open_tab("/closures/{id}"))
    buttons = css("main > header :is(a, button)")
    expect tabs.map(tab => tab.texts(buttons).join(", "))
      == ["Cancel closure, Change", "", "Publish"]

    tabs[2].click("Publish Aspen, Mar 1, 2027")
    expect calendar_for_visitors().size == 1 and tabs[2].texts(buttons) == ["Take down"]
    for tab in tabs { tab.close() }
    wait(24h)
    for person in [signed_in("ann"), copy park.officer] {
      tab = person.open_tab("/closures/{id}")
      expect tab.is_visible("This closure is over.") and tab.count(buttons) == 0
    }
  })
}

test "a ranger cancels a closure and thinks again, and an officer takes it down" with test_tabs {
  play(() => {
    (park, ann, _) = staffed_park()
    id = park.plan(ann, "Aspen", nights("07-01", "07-10"))
    park.publish(id)
    tab = ann.open_tab("/closures/{id}")
    tab.click("Cancel closure")
    tab.click("Cancel it")
    expect tab.is_visible("Cancellation not published") and tab.is_visible("No closure")
    tab.click("Go back to what's published")
    expect tab.is_visible("Published")

    office = park.officer.open_tab("/closures/{id}")
    office.click("Take down")
    office.click("Take it down")
    expect calendar_for_visitors().is_empty()

    tab.reload()
    tab.click("Cancel closure")
    tab.click("Cancel it")
    expect tab.address() == "/" and calendar_of(ann).is_empty()
  })
}

test "going back to published dates that leave a gap takes a warning" with test_tabs {
  play(() => {
    (park, ann, bo) = staffed_park()
    id = park.plan(ann, "Birch", nights("07-01", "07-10"))
    park.publish(id)
    cancel(ann, id)
    _ = park.plan(bo, "Cedar", nights("07-08", "07-20"))
    expect ann.send(Server.plans.restore(Seen.of(seen_by(ann, id)))) fails e
      and e.message.starts_with("This would now make Crest unusable on Jul 8–10, 2027.")

    tab = ann.open_tab("/closures/{id}")
    tab.click("Go back to what's published")
    expect tab.is_visible("Save a plan that makes Crest unusable?")
    tab.click("Go back")
    expect seen_by(ann, id).status() is :canceled
    tab.click("Go back to what's published")
    tab.click("Save anyway")
    expect seen_by(ann, id).status() is :published
  })
}

test "an officer works through what's waiting, and is told what each would do" with test_tabs {
  play(() => {
    (park, ann, bo) = staffed_park()
    _ = park.plan(ann, "Aspen", nights("03-01", "03-01"))  // This is over before anyone looks.
    _ = park.plan(ann, "Birch", nights("07-01", "07-10"))
    _ = park.plan(bo, "Cedar", nights("07-08", "07-20"))
    dune = park.plan(bo, "Dune", nights("09-01", "09-02"))
    park.publish(dune)
    cancel(bo, dune)
    wait(24h)

    tab = park.officer.open_tab("/review")
    not_yet = "This leaves no gap yet, but with other plans it would make Crest unusable."
    expect tab.texts(css("article h2")) == ["Birch", "Cedar", "Dune"]
    expect tab.texts(css(".verdict")) == [not_yet, not_yet, "Publishing this leaves no gap."]
    expect tab.texts(css(".waiting")) == ["3"]

    tab.click("Reopen Dune, Sep 1–2, 2027")
    tab.click("Publish Birch, Jul 1–10, 2027")
    expect tab.texts(css(".verdict")) == ["Publishing this makes Crest unusable on Jul 8–10, 2027."]
    tab.click("Publish Cedar, Jul 8–20, 2027")
    tab.click("Go back")
    expect calendar_for_visitors() == ["Birch Jul 1–10, 2027"]
    tab.click("Publish Cedar, Jul 8–20, 2027")
    tab.click("Publish anyway")
    expect calendar_for_visitors().size == 2
    expect tab.is_visible("Visitors are up to date.") and tab.count(css(".waiting")) == 0
  })
}

test "an officer whose list has just changed is stopped once" with test_tabs {
  play(() => {
    (park, ann, _) = staffed_park()
    id = park.plan(ann, "Birch", nights("07-01", "07-10"))
    tab = park.officer.open_tab("/review")
    move(ann, id, nights("07-01", "09-30"))
    button = "Publish Birch, Jul 1 – Sep 30, 2027"
    expect scenarios.becomes_true(15s, () => tab.is_visible(button))
    tab.click(button)
    expect tab.has_text(css("body"), "has changed since") and calendar_for_visitors().is_empty()
    tab.click(button)
    expect calendar_for_visitors() == ["Birch Jul 1 – Sep 30, 2027"]
  })
}

test "of two neighbors that are published at once with no warning, only one gets through" {
  play(() => {
    (park, ann, bo) = staffed_park()
    ids = [
      park.plan(ann, "Birch", nights("07-01", "07-10")),
      park.plan(bo, "Cedar", nights("07-10", "07-20")),
    ]
    seen = ids.map(id => Seen.of(seen_by(ann, id)))
    pair = seen.map(it => park.officer.new_call(Server.publishing.publish(it, [])))
    race(pair, 1ms * each(0..6), "This would now make Crest unusable")
    expect calendar_for_visitors().size == 1
  })
}
