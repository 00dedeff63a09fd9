// The table of closures.
import test_tabs { css }
import server/scenarios { anonymous, wait }
import ./fixtures { nights, staffed_park }
import ./main { play }

with scenarios, test_tabs

test "the table lists every plan for staff, and what's published for visitors" {
  set_time_limit(120s)
  play(() => {
    (park, ann, bo) = staffed_park()
    park.publish(park.plan(ann, "Aspen", nights("03-01", "03-01", "Over")))
    park.publish(park.plan(bo, "Cedar", nights("07-08", "07-20", "Bears")))
    _ = park.plan(ann, "Birch", nights("07-01", "07-10", "Meadow"))
    wait(24h)

    ranger = ann.open_tab("/closures")
    expect ranger.texts(css("tbody td")) == [
      "Birch", "North", "Jul 1–10, 2027", "10", "Meadow", "Crest", "Not published",
      "Cedar", "South", "Jul 8–20, 2027", "13", "Bears", "Crest", "Published",
    ]

    visitor = anonymous().open_tab("/closures")
    expect visitor.texts(css("tbody td"))
      == ["Cedar", "South", "Jul 8–20, 2027", "13", "Bears", "No trail"]
    visitor.click("Include past closures")
    expect visitor.texts(css("tbody a")) == ["Aspen", "Cedar"]
  })
}
