// A closure's own screen, and its buttons.
import calls { Seen }
import test_tabs { css }
import server/scenarios { wait }
import ./account { signed_in }
import ./fixtures { calendar_for_visitors, calendar_of, cancel, nights, seen_by, staffed_park }
import ./main { play }
import ./plans

with scenarios, test_tabs

test "a closure's screen offers each person just what they may do" {
  play(() => {
    (park, ann, bo) = staffed_park()
    id = park.plan(ann, "Aspen", nights("03-01", "03-01"))
    tabs = [ann, bo, copy park.officer].map(person => person.open_tab("/closures/{id}"))
    buttons = css("main > header :is(a, button)")
    expect tabs.map(tab => tab.texts(buttons).join(", "))
      == ["Cancel closure, Change", "", "Publish"]

    tabs[2].click("Publish Aspen, Mar 1, 2027")
    expect calendar_for_visitors().size == 1 and tabs[2].texts(buttons) == ["Take down"]
    for tab in tabs { tab.close() }
    wait(24h)
    for person in [signed_in("ann"), copy park.officer] {
      tab = person.open_tab("/closures/{id}")
      expect tab.is_visible("This closure is over.") and tab.count(buttons) == 0
    }
  })
}

test "a ranger cancels a closure and thinks again, and an officer takes it down" {
  play(() => {
    (park, ann, _) = staffed_park()
    id = park.plan(ann, "Aspen", nights("07-01", "07-10"))
    park.publish(id)
    tab = ann.open_tab("/closures/{id}")
    tab.click("Cancel closure")
    tab.click("Cancel it")
    expect tab.is_visible("Cancellation not published") and tab.is_visible("No closure")
    tab.click("Go back to what's published")
    expect tab.is_visible("Published")

    office = park.officer.open_tab("/closures/{id}")
    office.click("Take down")
    office.click("Take it down")
    expect calendar_for_visitors().is_empty()

    tab.reload()
    tab.click("Cancel closure")
    tab.click("Cancel it")
    expect tab.address() == "/" and calendar_of(ann).is_empty()
  })
}

test "going back to published dates that leave a gap takes a warning" {
  play(() => {
    (park, ann, bo) = staffed_park()
    id = park.plan(ann, "Birch", nights("07-01", "07-10"))
    park.publish(id)
    cancel(ann, id)
    _ = park.plan(bo, "Cedar", nights("07-08", "07-20"))
    expect ann.send(Server.plans.restore(Seen.of(seen_by(ann, id)))) fails e
      and e.message.starts_with("This would now make Crest unusable on Jul 8–10, 2027.")

    tab = ann.open_tab("/closures/{id}")
    tab.click("Go back to what's published")
    expect tab.is_visible("Save a plan that makes Crest unusable?")
    tab.click("Go back")
    expect seen_by(ann, id).status() is :canceled
    tab.click("Go back to what's published")
    tab.click("Save anyway")
    expect seen_by(ann, id).status() is :published
  })
}
