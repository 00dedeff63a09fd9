// Rules 8 and 19 on the server, when several closures are published with one call.
import calls { Seen }
import server/scenarios { anonymous, wait }
import ../share/batch
import ./fixtures { calendar_for_visitors, cancel, move, nights, seen_by, staffed_park, TestPark }
import ./history
import ./main { play }
import ./people { invited }
import ./places
import ./plans
import ./publishing { Card }
import ./races { race }
import ./calendar

with scenarios

fn refusal(park: TestPark, cards: Seen<List<Card>>) -> Text {
  before = park.officer.send(Server.calendar.board(none, true))
  park.officer.send(Server.publishing.publish_ticked(cards, [])) catch error {
    expect park.officer.send(Server.calendar.board(none, true)) == before
    return error.message
  }

  panic("it wasn't refused")
}

fn entries(park: TestPark, id: Str) -> Int {
  park.officer.send(Server.history.of_closure(id)).items.size
}

test "nothing is published if a ticked closure has changed, gone or ended, and each is named" {
  play(() => {
    (park, ann, bo) = staffed_park()
    fir = park.officer.send(Server.places.add_camp(park.id("North"), "Fir"))
    ids = [
      park.plan(bo, "Dune", nights("08-01", "08-10")),
      park.plan(ann, "Aspen", nights("07-01", "07-10")),
      ann.send(Server.plans.add(fir, [], nights("09-01", "09-10"))),
      park.plan(bo, "Cedar", nights("03-01", "03-01")),
    ]

    cards = park.cards(ids)
    move(ann, ids[1], nights("07-01", "07-10", "Another reason"))
    expect refusal(park, cards) == "Nothing was published. Aspen's closure has changed."

    cancel(ann, ids[2])
    park.remove_camp(fir)
    wait(24h)
    expect refusal(park, cards)
      == "Nothing was published. Aspen's closure has changed. Fir's closure has gone. Cedar's closure has ended."
    expect entries(park, ids[0]) == 1
  })
}

test "a call is refused if it has no closure, one twice, or one that isn't waiting" {
  play(() => {
    (park, ann, _) = staffed_park()
    id = park.plan(ann, "Aspen", nights("07-01", "07-10"))
    expect refusal(park, park.cards([])) == "Tick the closures to publish."
    expect refusal(park, park.cards([id, id])) == "A closure can only be ticked once."
    park.publish(id)
    expect refusal(park, park.cards([id]))
      == "Nothing was published. Aspen's closure is already published."
  })
}

test "only an officer publishes the ticked closures, and a second call adds nothing" {
  play(() => {
    (park, ann, bo) = staffed_park()
    ids = [
      park.plan(ann, "Aspen", nights("07-01", "07-10")),
      park.plan(bo, "Dune", nights("08-01", "08-10")),
    ]
    cards = park.cards(ids)
    press = Server.publishing.publish_ticked(cards, [])
    for person in [ann, invited("cy")] {
      expect person.send(press) fails e and e.kind is :forbidden
    }

    expect anonymous().send(press) fails e and e.kind is :signed_out
    expect calendar_for_visitors().is_empty()

    park.officer.send(press)
    expect refusal(park, cards).starts_with("Nothing was published.")
    expect calendar_for_visitors() == ["Aspen Jul 1–10, 2027", "Dune Aug 1–10, 2027"]
    expect ids.all(id => entries(park, id) == 2)
  })
}

test "a gap that the ticked closures only leave together takes a warning" {
  play(() => {
    (park, ann, bo) = staffed_park()
    ids = [
      park.plan(ann, "Birch", nights("07-01", "07-10")),
      park.plan(bo, "Cedar", nights("07-08", "07-20")),
    ]
    expect refusal(park, park.cards(ids))
      == "Nothing was published. This would now make Crest unusable on Jul 8–10, 2027. Look again, and then decide."

    board = park.officer.send(Server.calendar.staff_board(none))
    shown =
      batch.caused_by(board.park, batch.once_published(board.closures, ids, board.park.today), ids)
    park.officer.send(Server.publishing.publish_ticked(park.cards(ids), shown))
    expect calendar_for_visitors() == ["Birch Jul 1–10, 2027", "Cedar Jul 8–20, 2027"]
  })
}

test "the ticked closures are published together or not at all, even if the server crashes or its disk fails" {
  set_time_limit(5m)
  play(() => {
    (park, ann, bo) = staffed_park()
    ids = [
      park.plan(ann, "Aspen", nights("07-01", "07-10")),
      park.plan(bo, "Dune", nights("08-01", "08-10")),
    ]
    same_call = park.officer.with_header("idempotency-key", "both-notices")
    press = Server.publishing.publish_ticked(park.cards(ids), [])
    _ = simulate(() => same_call.post_call(press))
    expect calendar_for_visitors().size is 0 | 2
    same_call.send(press)
    expect calendar_for_visitors().size == 2 and ids.all(id => entries(park, id) == 2)
  })
}

test "of two presses that arrive together, and share a closure or would leave a gap, just one gets through" {
  set_time_limit(5m)
  play(() => {
    (park, ann, bo) = staffed_park()
    aspen = park.plan(ann, "Aspen", nights("06-01", "06-10"))
    birch = park.plan(ann, "Birch", nights("07-01", "07-10"))
    cedar = park.plan(bo, "Cedar", nights("07-10", "07-20"))
    dune = park.plan(bo, "Dune", nights("08-01", "08-10"))
    (rival, message) =
      each((birch, "Birch's closure has changed"), (cedar, "would now make Crest unusable"))
    pair = [[aspen, birch], [dune, rival]].map(
      ids => park.officer.new_call(Server.publishing.publish_ticked(park.cards(ids), []))
    )
    race(pair, each(0ms, 1ms, 2ms), message)
    expect calendar_for_visitors().size == 2
  })
}
