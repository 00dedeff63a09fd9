// The table of closures.
import test_tabs { css }
import server/scenarios { anonymous, wait }
import ./fixtures { move, nights, staffed_park }
import ./main { play }

with scenarios, test_tabs

test "the table lists every plan for staff, and what's published for visitors" {
  set_time_limit(120s)
  play(() => {
    (park, ann, bo) = staffed_park()
    park.publish(park.plan(ann, "Aspen", nights("03-01", "03-01", "Over")))
    park.publish(park.plan(bo, "Cedar", nights("07-08", "07-20", "Bears")))
    _ = park.plan(ann, "Birch", nights("07-01", "07-10", "Meadow"))
    wait(24h)

    ranger = ann.open_tab("/closures")
    expect ranger.texts(css("tbody td")) == [
      "Birch", "North", "Jul 1–10, 2027", "10", "Meadow", "Crest", "Not published",
      "Cedar", "South", "Jul 8–20, 2027", "13", "Bears", "Crest", "Published",
    ]

    visitor = anonymous().open_tab("/closures")
    expect visitor.texts(css("tbody td"))
      == ["Cedar", "South", "Jul 8–20, 2027", "13", "Bears", "No trail"]
    visitor.click("Include past closures")
    expect visitor.texts(css("tbody a")) == ["Aspen", "Cedar"]
  })
}

test "only kept nights are marked as over, and not a closure that has run its course" {
  set_time_limit(120s)
  play(() => {
    (park, ann, bo) = staffed_park()
    park.publish(park.plan(ann, "Aspen", nights("03-01", "03-03")))
    dune = park.plan(bo, "Dune", nights("03-02", "03-20"))
    park.publish(dune)
    wait(24h * 5)
    move(bo, dune, nights("03-25", "03-28"))
    park.publish(dune)

    (tab, cells) =
      (bo.open_tab("/closures"), css("td:is(:nth-child(1), :nth-child(3), :nth-child(7))"))
    expect tab.texts(cells) == ["Dune", "Mar 25–28, 2027", "Published"]
    tab.click("Include past closures")
    expect tab.texts(cells) == [
      "Aspen", "Mar 1–3, 2027", "Published",
      "Dune", "Mar 2–5, 2027", "Over",
      "Dune", "Mar 25–28, 2027", "Published",
    ]

    tab.type(css("input[type=search]"), "over")
    wait(1s)
    expect tab.texts(cells) == ["Dune", "Mar 2–5, 2027", "Over"]

    tab.visit("/")
    expect tab.count(css(".track .bar")) == 3
    for bar in [
      "Aspen, Mar 1–3, 2027: published",
      "Dune, Mar 2–5, 2027: over",
      "Dune, Mar 25–28, 2027: published",
    ] {
      expect tab.is_visible(bar)
    }
  })
}
