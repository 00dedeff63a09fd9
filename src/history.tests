import calls { Seen }
import test_tabs { css }
import server/scenarios { anonymous, becomes_true }
import ./fixtures { cancel, move, nights, seen_by, staffed_park }
import ./main { play }
import ./people { invited }

with scenarios

test "two districts talk over a gap, and one of them moves its closure" with test_tabs {
  play(() => {
    (park, ann, bo) = staffed_park()
    _ = park.plan(bo, "Cedar", nights("07-08", "07-20"))
    id = park.plan(ann, "Birch", nights("07-01", "07-10", "Meadow"))
    park.publish(id)

    south = bo.open_tab("/?date=2027-07-08")
    south.click("Birch, Jul 1–10, 2027: published")
    expect south.texts(css(".gap-box strong")) == ["Birch", "Cedar"]
    find = "Find the nearest dates that keep every trail usable"
    expect not south.is_visible(find)
    south.type("Comment", "Could you start earlier?")
    south.click("Add comment")

    north = ann.open_tab("/closures/{id}")
    expect north.texts(css(".comment")) == ["Could you start earlier?"]
    north.click(find)
    north.click("Use Jun 28 – Jul 7, 2027")
    north.click("Save plan")
    expect north.texts(css(".versions dd"))
      == ["Jun 28 – Jul 7, 2027", "10 nights · Meadow", "Jul 1–10, 2027", "10 nights · Meadow"]

    park.publish(id)
    expect becomes_true(15s, () => south.is_visible("This closure leaves no gap in any trail."))
    expect south.texts(css(".deed")) == [
      "ann planned it for Jul 1–10, 2027",
      "Permit office published Jul 1–10, 2027",
      "bo wrote",
      "ann changed it to Jun 28 – Jul 7, 2027, “Meadow”",
      "Permit office published Jun 28 – Jul 7, 2027",
    ]
  })
}

test "only staff read or add to a history, even if the closure is published" {
  play(() => {
    (park, ann, _) = staffed_park()
    id = park.plan(ann, "Birch", nights("07-01", "07-10"))
    park.publish(id)
    for outsider in [invited("cy"), anonymous()] {
      expect outsider.send(Server.history.of_closure(id)) fails _
      expect outsider.send(Server.history.comment(id, "Hello")) fails _
    }
  })
}

test "a comment on a closure that has just been canceled is refused, and others keep theirs" {
  play(() => {
    (park, ann, bo) = staffed_park()
    (gone, kept) = (
      park.plan(ann, "Birch", nights("07-01", "07-10")),
      park.plan(ann, "Birch", nights("08-01", "08-10")),
    )
    move(ann, gone, nights("07-02", "07-10"))
    cancel(ann, gone)
    expect bo.send(Server.history.comment(gone, "Wait")) fails e
      and e.message == "That closure has been canceled."
    expect bo.send(Server.history.of_closure(kept)).items.size == 1
  })
}
