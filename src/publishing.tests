// Publishing or taking down one closure, on the server.
import server/scenarios { kill, start, wait }
import ./calendar
import ./fixtures {
  calendar_for_visitors, calendar_of, cancel, move, nights, seen_by, staffed_park,
}
import ./main { play }
import ./people { invited }
import ./races { race }

with scenarios

test "visitors see a closure, a change and a cancellation only once each is published" {
  play(() => {
    (park, ann, _) = staffed_park()
    (july, august) = ("Aspen Jul 1–10, 2027", "Aspen Aug 1–10, 2027 · Bears")
    id = park.plan(ann, "Aspen", nights("07-01", "07-10"))
    expect calendar_for_visitors().is_empty()
    park.publish(id)
    expect calendar_for_visitors() == [july]

    move(ann, id, nights("08-01", "08-10", "Bears"))
    kill()
    start([])
    expect calendar_for_visitors() == [july]
    park.publish(id)
    expect calendar_for_visitors() == [august]

    cancel(ann, id)
    expect calendar_for_visitors() == [august]
    park.publish(id)
    expect calendar_for_visitors().is_empty()
    expect calendar_of(ann).is_empty()
  })
}

test "a closure that's taken down is hidden from visitors, and its plan stays" {
  play(() => {
    (park, ann, _) = staffed_park()
    id = park.plan(ann, "Aspen", nights("07-01", "07-10"))
    park.publish(id)
    park.take_down(id)
    expect calendar_for_visitors().is_empty() and seen_by(ann, id).status() is :planned
  })
}

test "a ranger can go back to what's published, unless the camp has since been planned then" {
  play(() => {
    (park, ann, _) = staffed_park()
    id = park.plan(ann, "Aspen", nights("03-01", "03-10"))
    restore = Server.plans.restore(Seen.of(seen_by(ann, id)))
    expect ann.send(restore) fails e and e.message == "That closure hasn't been published."
    park.publish(id)
    cancel(ann, id)
    wait(48h)

    other = park.plan(ann, "Aspen", nights("03-05", "03-06"))
    expect ann.send(Server.plans.restore(Seen.of(seen_by(ann, id)))) fails e
      and e.message == "That camp already has a closure planned for Mar 5–6, 2027."
    cancel(ann, other)
    ann.send(Server.plans.restore(Seen.of(seen_by(ann, id))))
    expect seen_by(ann, id).status() is :published
  })
}

test "a ranger can't publish or take down, and an account with no district sees no plans" {
  play(() => {
    (park, ann, bo) = staffed_park()
    id = park.plan(ann, "Aspen", nights("07-01", "07-10"))
    seen = Seen.of(seen_by(ann, id))
    expect ann.send(Server.publishing.publish(seen, [])) fails e and e.kind is :forbidden
    expect ann.send(Server.publishing.take_down(seen)) fails e and e.kind is :forbidden
    expect bo.send(Server.plans.restore(seen)) fails e and e.kind is :forbidden

    cy = invited("cy")
    expect cy.send(Server.calendar.board(none, false)).closures.is_empty()
    expect cy.send(Server.calendar.staff_board(none)) fails e and e.message.contains("posted you")
  })
}

test "an officer doesn't publish dates that changed after they looked" {
  play(() => {
    (park, ann, _) = staffed_park()
    id = park.plan(ann, "Aspen", nights("07-01", "07-10"))
    seen = Seen.of(seen_by(park.officer, id))
    move(ann, id, nights("07-01", "09-30"))
    expect park.officer.send(Server.publishing.publish(seen, [])) fails e
      and e.code == "changed_elsewhere"
    expect calendar_for_visitors().is_empty()
  })
}

test "publishing is checked against what visitors see, even if the plans have moved on" {
  play(() => {
    (park, ann, bo) = staffed_park()
    birch = park.plan(ann, "Birch", nights("07-01", "07-10"))
    park.publish(birch)
    move(ann, birch, nights("08-01", "08-10"))
    cedar = park.plan(bo, "Cedar", nights("07-08", "07-15"))

    unwarned = Server.publishing.publish(Seen.of(seen_by(bo, cedar)), [])
    expect park.officer.send(unwarned) fails e
      and e.message.starts_with("This would now make Crest unusable on Jul 8–10, 2027.")
    park.publish(birch)
    park.officer.send(unwarned)
  })
}

test "a closure is published whole or not at all, even if the server crashes or its disk fails" {
  set_time_limit(5m)
  play(() => {
    (park, ann, _) = staffed_park()
    id = park.plan(ann, "Aspen", nights("07-01", "07-10"))
    same_call = park.officer.with_header("idempotency-key", "first-notice")
    publishing = Server.publishing.publish(Seen.of(seen_by(ann, id)), [])
    _ = simulate(() => same_call.post_call(publishing))
    same_call.send(publishing)
    expect calendar_for_visitors() == ["Aspen Jul 1–10, 2027"]
    expect ann.send(Server.history.of_closure(id)).items.size == 2
  })
}

test "a closure that's over can't be published or taken down" {
  play(() => {
    (park, ann, _) = staffed_park()
    seen = Seen.of(seen_by(ann, park.plan(ann, "Aspen", nights("03-01", "03-01"))))
    wait(24h)
    expect park.officer.send(Server.publishing.publish(seen, [])) fails e
      and e.message.contains("is over")
    expect park.officer.send(Server.publishing.take_down(seen)) fails e
      and e.message.contains("is over")
  })
}

test "of two neighbors that are published at once with no warning, only one gets through" {
  play(() => {
    (park, ann, bo) = staffed_park()
    ids = [
      park.plan(ann, "Birch", nights("07-01", "07-10")),
      park.plan(bo, "Cedar", nights("07-10", "07-20")),
    ]
    seen = ids.map(id => Seen.of(seen_by(ann, id)))
    pair = seen.map(it => park.officer.new_call(Server.publishing.publish(it, [])))
    race(pair, 1ms * each(0..6), "This would now make Crest unusable")
    expect calendar_for_visitors().size == 1
  })
}
