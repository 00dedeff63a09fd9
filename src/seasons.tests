import time
import server/scenarios { anonymous, kill, start, TestClient, wait }
import ../share/days { Span }
import ../share/season { Need }
import ./calendar
import ./fixtures { calendar_of, nights, staffed_park, TestPark, wish_for }
import ./main { play }
import ./publishing

with scenarios

fn rest(park: TestPark, camp: Str, first: Str, last: Str) -> Rest {
  Rest { camp_id: park.id(camp), span: nights(first, last).span() }
}

fn aspen_then_birch(park: TestPark) -> List<Rest> {
  [rest(park, "Aspen", "07-01", "07-10"), rest(park, "Birch", "07-11", "07-20")]
}

// Saves these rests, and returns "" or else the refusal.
fn saving(ranger: TestClient, rests: [Rest]) -> Text {
  ranger.send(Server.seasons.save(rests, "Meadow")) catch refusal { return refusal.message }
  ""
}

test "each rest becomes an unpublished plan, with the reason and a history of its own" {
  play(() => {
    (park, ann, _) = staffed_park()
    expect saving(ann, aspen_then_birch(park)) == ""
    kill()
    start([])
    expect calendar_of(ann) == ["Aspen Jul 1–10, 2027 · Meadow", "Birch Jul 11–20, 2027 · Meadow"]
    saved = ann.send(Server.calendar.staff_board(none)).closures
    for closure in saved {
      expect closure.status() is :planned and closure.terms().reason == "Meadow"
      expect ann.send(Server.history.of_closure(closure.id)).items.map(it => (it.author, it.event))
        == [("ann", :planned(closure.terms()))]
    }

    expect park.officer.send(Server.publishing.waiting()).size == 2
    expect anonymous().send(Server.calendar.board(none, false)).closures.is_empty()

    park.publish(saved[0].id)
    fixtures.move(ann, saved[1].id, nights("08-01", "08-03"))
    expect anonymous().send(Server.calendar.board(none, false)).closures.map(it => it.id)
      == [saved[0].id]
    expect calendar_of(ann) == ["Aspen Jul 1–10, 2027 · Meadow", "Birch Aug 1–3, 2027"]
  })
}

test "no rest is saved if one would be inside a gap, but a closure elsewhere doesn't matter" {
  play(() => {
    (park, ann, bo) = staffed_park()
    if each(true, false) {
      _ = park.plan(bo, "Cedar", nights("07-20", "07-25"))
      expect saving(ann, aspen_then_birch(park))
        == "Nothing was saved. Birch would now be inside a gap on Crest on Jul 20, 2027."
      expect calendar_of(ann) == ["Cedar Jul 20–25, 2027"]
    } else {
      _ = park.plan(bo, "Dune", nights("07-20", "07-25"))
      _ = park.plan(bo, "Elm", nights("07-01", "07-31"))
      expect saving(ann, aspen_then_birch(park)) == ""
      expect saving(ann, aspen_then_birch(park))
        == "Nothing was saved. Aspen already has a closure planned for Jul 1–10, 2027."
      expect calendar_of(ann).size == 4
    }
  })
}

test "rests that leave a gap between them, or widen one, aren't saved" {
  play(() => {
    (park, ann, bo) = staffed_park()
    together = [rest(park, "Aspen", "07-01", "07-10"), rest(park, "Birch", "07-10", "07-20")]
    expect saving(ann, together).contains("Aspen would now be inside a gap on Crest on Jul 10")
    _ = park.plan(bo, "Elm", nights("07-01", "07-31"))
    expect saving(bo, [rest(park, "Cedar", "07-31", "08-04")]).contains("a gap on River on Jul 31")
    expect calendar_of(ann) == ["Elm Jul 1–31, 2027"]
  })
}

test "no rest is saved if one has begun, or isn't in the ranger's district" {
  play(() => {
    (park, ann, _) = staffed_park()
    (aspen, birch) = (rest(park, "Aspen", "03-11", "03-20"), rest(park, "Birch", "03-01", "03-10"))
    expect saving(ann, [aspen, rest(park, "Cedar", "07-01", "07-10")])
      == "Only the rangers of a camp's own district can plan its closures."
    expect saving(park.officer, [aspen])
      == "Only someone who is posted to a district can plan a season."
    expect anonymous().send(Server.seasons.save([aspen], "Meadow")) fails _
    wait(24h)
    expect saving(ann, [aspen, birch])
      == "Nothing was saved. The first night has already passed. Today is Mar 2, 2027."
    expect calendar_of(ann).is_empty()
  })
}

test "rests that no season could have aren't saved" {
  play(() => {
    (park, ann, _) = staffed_park()
    aspen = rest(park, "Aspen", "07-01", "07-10")
    expect saving(ann, []).contains("Choose from 1 to 8 camps.")
    expect saving(ann, [aspen, aspen]).contains("only one rest")
    expect saving(ann, [
      Rest { ..aspen, span: Span { ..aspen.span, last: aspen.span.first + 366 } },
    ]).contains("up to 366 nights")
    endless = Span { first: each(Int.min_value(), aspen.span.first), last: Int.max_value() }
    expect saving(ann, [Rest { ..aspen, span: endless }]).starts_with("Nothing was saved.")
    expect calendar_of(ann).is_empty()
  })
}

// ## Asking for dates

fn july(park: TestPark, needs: [(Str, Int)]) -> Wish {
  wish_for("07-01", "07-31", needs.map(((camp, nights)) => Need { camp_id: park.id(camp), nights }))
}

// The dates that are proposed, or else the refusal.
fn asking(ranger: TestClient, wish: Wish) -> Text {
  found = ranger.send(Server.seasons.propose(wish)) catch refusal { return refusal.message }
  found.rests.map(it => it.span.text()).join("; ")
}

fn date(written: Str) -> time.Date { time.Date.parse(written) else panic("not a date") }

test "a proposal goes by the staff's calendar, with both dates of a moved closure, and saves nothing" {
  play(() => {
    (park, ann, bo) = staffed_park()
    birch = park.plan(ann, "Birch", nights("07-01", "07-10"))
    park.publish(birch)
    fixtures.move(ann, birch, nights("08-01", "08-10"))
    expect asking(bo, july(park, [("Cedar", 5)])) == "Jul 11–15, 2027"
    expect asking(bo, Wish { ..july(park, [("Cedar", 22)]), last: date("2027-09-30") })
      == "Aug 11 – Sep 1, 2027"
    expect calendar_of(bo) == ["Birch Aug 1–10, 2027"]
  })
}

test "a season starts today or later, has up to 366 nights and ends within five years" {
  play(() => {
    (park, ann, _) = staffed_park()
    wish = july(park, [("Aspen", 1)])
    expect asking(ann, Wish { ..wish, first: date("2027-02-28") })
      == "The first night has already passed. Today is Mar 1, 2027."
    expect asking(ann, Wish { ..wish, first: date("2027-03-01") }) == "Mar 1, 2027"
    expect asking(ann, Wish { ..wish, last: date("2028-07-01") })
      == "A season has up to 366 nights, and this one has 367."
    expect asking(ann, Wish { ..wish, last: date("2028-06-30") }) == "Jul 1, 2027"
    last_night = Wish { ..wish, first: date("2032-02-29"), last: date("2032-02-29") }
    expect asking(ann, last_night) == "Feb 29, 2032"
    expect asking(ann, Wish { ..last_night, last: date("2032-03-01") })
      == "Closures can be planned up to Feb 29, 2032."
  })
}

test "a season has one to eight of the ranger's own camps, and each needs up to all of it" {
  play(() => {
    (park, ann, _) = staffed_park()
    expect asking(ann, july(park, [("Birch", 1), ("Aspen", each(0, 32))]))
      == "Give Aspen at least 1 night, and no more than the season's 31."
    expect asking(ann, july(park, [("Aspen", 31)])) == "Jul 1–31, 2027"
    expect asking(ann, july(park, [])) == "Choose from 1 to 8 camps."
    expect asking(ann, july(park, [("Aspen", 1), ("Aspen", 2)])).contains("only one rest")
    expect asking(ann, july(park, [("Aspen", 1), ("Cedar", 1)])).contains("own district")
    expect asking(park.officer, july(park, [])).contains("posted to a district")

    nine = List.filled_by(9, i => Need {
      camp_id: park.officer.send(Server.places.add_camp(park.id("North"), "Camp {i}")),
      nights: 5,
    })

    expect asking(ann, wish_for("07-01", "07-31", nine)) == "Choose from 1 to 8 camps."
    expect asking(ann, wish_for("07-01", "07-31", nine[..8]))
      == List.filled(8, "Jul 1–5, 2027").join("; ")
    expect saving(ann, nine.map(it => Rest { camp_id: it.camp_id, span: july(park, []).season() }))
      .contains("Choose from 1 to 8 camps.")
  })
}
