import calls { CallError, Edit }
import server/scenarios { anonymous, kill, start, TestClient, wait }
import ../share/days { Span }
import ./calendar
import ./fixtures { calendar_of, nights, staffed_park, TestPark }
import ./main { play }
import ./publishing

with scenarios

fn rest(park: TestPark, camp: Str, first: Str, last: Str) -> Rest {
  Rest { camp_id: park.id(camp), span: nights(first, last).span() }
}

fn aspen_then_birch(park: TestPark) -> List<Rest> {
  [rest(park, "Aspen", "07-01", "07-10"), rest(park, "Birch", "07-11", "07-20")]
}

// Saves these rests, and returns "" or else the refusal.
fn saving(ranger: TestClient, rests: [Rest]) -> Text {
  ranger.send(Server.seasons.save(rests, "Meadow")) catch refusal { return refusal.message }
  ""
}

test "each rest becomes an unpublished plan, with the reason and a history of its own" {
  play(() => {
    (park, ann, _) = staffed_park()
    expect saving(ann, aspen_then_birch(park)) == ""
    kill()
    start([])
    expect calendar_of(ann) == ["Aspen Jul 1–10, 2027", "Birch Jul 11–20, 2027"]
    saved = ann.send(Server.calendar.staff_board(none)).closures
    for closure in saved {
      expect closure.status() is :planned and closure.terms().reason == "Meadow"
      expect ann.send(Server.history.of_closure(closure.id)).items.map(it => (it.author, it.event))
        == [("ann", :planned(closure.terms()))]
    }

    expect park.officer.send(Server.publishing.waiting()).size == 2
    expect anonymous().send(Server.calendar.board(none, false)).closures.is_empty()

    park.publish(saved[0].id)
    fixtures.move(ann, saved[1].id, nights("08-01", "08-03"))
    expect anonymous().send(Server.calendar.board(none, false)).closures.map(it => it.id)
      == [saved[0].id]
    expect calendar_of(ann) == ["Aspen Jul 1–10, 2027", "Birch Aug 1–3, 2027"]
  })
}

test "no rest is saved if one would be inside a gap, but a closure elsewhere doesn't matter" {
  play(() => {
    (park, ann, bo) = staffed_park()
    if each(true, false) {
      _ = park.plan(bo, "Cedar", nights("07-20", "07-25"))
      expect saving(ann, aspen_then_birch(park))
        == "Nothing was saved. Birch would now be inside a gap on Crest on Jul 20, 2027."
      expect calendar_of(ann) == ["Cedar Jul 20–25, 2027"]
    } else {
      _ = park.plan(bo, "Dune", nights("07-20", "07-25"))
      _ = park.plan(bo, "Elm", nights("07-01", "07-31"))
      expect saving(ann, aspen_then_birch(park)) == ""
      expect saving(ann, aspen_then_birch(park))
        == "Nothing was saved. Aspen already has a closure planned for Jul 1–10, 2027."
      expect calendar_of(ann).size == 4
    }
  })
}

test "rests that leave a gap between them, or widen one, aren't saved" {
  play(() => {
    (park, ann, bo) = staffed_park()
    together = [rest(park, "Aspen", "07-01", "07-10"), rest(park, "Birch", "07-10", "07-20")]
    expect saving(ann, together).contains("Aspen would now be inside a gap on Crest on Jul 10")
    _ = park.plan(bo, "Elm", nights("07-01", "07-31"))
    expect saving(bo, [rest(park, "Cedar", "07-31", "08-04")]).contains("a gap on River on Jul 31")
    expect calendar_of(ann) == ["Elm Jul 1–31, 2027"]
  })
}

test "no rest is saved if one has begun, or isn't in the ranger's district" {
  play(() => {
    (park, ann, _) = staffed_park()
    (aspen, birch) = (rest(park, "Aspen", "03-11", "03-20"), rest(park, "Birch", "03-01", "03-10"))
    expect saving(ann, [aspen, rest(park, "Cedar", "07-01", "07-10")])
      == "Only the rangers of a camp's own district can plan its closures."
    expect saving(park.officer, [aspen])
      == "Only someone who is posted to a district can plan a season."
    expect anonymous().send(Server.seasons.save([aspen], "Meadow")) fails _
    wait(24h)
    expect saving(ann, [aspen, birch])
      == "Nothing was saved. The first night has already passed. Today is Mar 2, 2027."
    expect calendar_of(ann).is_empty()
  })
}

test "rests that no season could have aren't saved" {
  play(() => {
    (park, ann, _) = staffed_park()
    aspen = rest(park, "Aspen", "07-01", "07-10")
    expect saving(ann, []).contains("Choose from 1 to 8 camps.")
    expect saving(ann, [aspen, aspen]).contains("only one rest")
    expect saving(ann, [
      Rest { ..aspen, span: Span { ..aspen.span, last: aspen.span.first + 366 } },
    ]).contains("up to 366 nights")
    endless = Span { first: each(Int.min_value(), aspen.span.first), last: Int.max_value() }
    expect saving(ann, [Rest { ..aspen, span: endless }]).starts_with("Nothing was saved.")
    expect calendar_of(ann).is_empty()
  })
}
