// Rule 15: the nights that a camp has already rested stay on the calendar.
import calls { Edit, Seen }
import test_tabs { BrowserTab, css }
import server/scenarios { anonymous, kill, start, TestClient, wait }
import ./fixtures { calendar_of, cancel, move, nights, seen_by, staffed_park }
import ./history
import ./main { play }
import ./plans
import ./publishing

with scenarios, test_tabs

// What a calendar lists as closed on a night such as "03-05".
fn closed_on(person: TestClient, night: Str) -> List<Text> {
  tab = person.open_tab("/?date=2027-{night}")
  lines = tab.texts(css("aside .closure-lines :is(small, .badge)"))
  tab.close()
  lines
}

fn asks(tab: BrowserTab, words: Str) -> Bool { tab.has_text(css("dialog"), words) }

test "a camp that's reopened early keeps the nights that it rested, and its history" {
  set_time_limit(120s)
  play(() => {
    (park, ann, bo) = staffed_park()
    id = park.plan(ann, "Aspen", nights("03-01", "03-20", "Meadow"))
    park.publish(id)
    bo.send(Server.history.comment(id, "The grass is back."))
    wait(24h * 10)
    tab = ann.open_tab("/closures/{id}")
    tab.click("Cancel closure")
    expect asks(tab, "The nights already rested will stay closed: Mar 1–10, 2027.")
    tab.click("Cancel it")
    tab.close()

    wait(48h)
    office = park.officer.open_tab("/closures/{id}")
    office.click("Reopen Aspen, Mar 1–20, 2027")
    expect office.is_visible("This closure is over.")
      and office.count(css("main > header button")) == 0
    expect office.texts(css(".versions :is(dt, dd)"))
      == ["Already rested", "Mar 1–12, 2027", "12 nights · Meadow"]
    office.close()

    kill()
    start([])
    rested = "North · Mar 1–12, 2027 · Meadow"
    expect closed_on(anonymous(), "03-12") == [rested]
      and closed_on(bo, "03-01") == [rested, "Over"]
    expect closed_on(anonymous(), "03-13").is_empty() and closed_on(bo, "03-13").is_empty()
    expect park.officer.send(Server.publishing.waiting()).is_empty()

    north = ann.open_tab("/")
    north.click("Aspen, Mar 1–12, 2027: over")
    expect north.texts(css(".comment")) == ["The grass is back."]
    expect north.texts(css(".deed"))[3..]
      == ["ann canceled it", "Permit office published the cancellation"]
    expect north.count(css("main > header :is(a, button)")) == 0

    saved = seen_by(ann, id)
    (seen, over) = (Seen.of(saved), "That closure is over, so it can't be changed.")
    later = Edit.of(saved.terms(), nights("04-01", "04-10"))
    expect ann.send(Server.plans.change(id, [], later)) fails e and e.message == over
    expect ann.send(Server.plans.cancel(seen)) fails e and e.message == over
    expect ann.send(Server.plans.restore(seen)) fails e and e.message == over
    expect park.officer.send(Server.publishing.take_down(seen)) fails e and e.message == over
    expect park.officer.send(Server.publishing.publish(seen, [])) fails e and e.message == over
  })
}

test "a closure that's canceled on its first day goes entirely" {
  play(() => {
    (park, ann, _) = staffed_park()
    id = park.plan(ann, "Aspen", nights("03-01", "03-20"))
    park.publish(id)
    tab = ann.open_tab("/closures/{id}")
    tab.click("Cancel closure")
    expect asks(tab, "None of its published nights has passed yet.")
    tab.click("Cancel it")
    office = park.officer.open_tab("/closures/{id}")
    office.click("Reopen Aspen, Mar 1–20, 2027")
    expect office.address() == "/" and calendar_of(ann).is_empty()
    expect ann.send(Server.history.of_closure(id)) fails e and e.kind is :not_found
  })
}

test "a closure that's moved keeps its rested nights with their own reason, even once it's canceled" {
  set_time_limit(120s)
  play(() => {
    (park, ann, _) = staffed_park()
    id = park.plan(ann, "Aspen", nights("03-01", "03-20", "Meadow"))
    park.publish(id)
    wait(24h * 10)
    move(ann, id, nights("04-01", "04-10", "Bears"))
    park.publish(id)

    (visitor, cells) =
      (anonymous().open_tab("/closures"), css("td:is(:nth-child(3), :nth-child(5))"))
    expect visitor.texts(cells) == ["Apr 1–10, 2027", "Bears"]
    visitor.click("Include past closures")
    expect visitor.texts(cells) == ["Mar 1–10, 2027", "Meadow", "Apr 1–10, 2027", "Bears"]

    cancel(ann, id)
    park.publish(id)
    visitor.reload()
    expect visitor.texts(cells) == ["Mar 1–10, 2027", "Meadow"]
  })
}

test "a closure that's taken down keeps its past gaps, and is listed once if it's published again" {
  set_time_limit(120s)
  play(() => {
    (park, _, bo) = staffed_park()
    id = park.plan(bo, "Elm", nights("03-01", "03-20", "Flood"))
    park.publish(id)
    wait(24h * 10)
    office = park.officer.open_tab("/closures/{id}")
    office.click("Take down")
    expect asks(office, "The nights already rested will stay closed: Mar 1–10, 2027.")
    office.click("Take it down")

    visitor = anonymous().open_tab("/")
    expect visitor.count(css(".track .unusable")) == 10
      and visitor.is_visible("Elm, Mar 1–10, 2027: over")
    expect visitor.is_visible("River, Mar 10: unusable")
      and visitor.is_visible("River, Mar 11: usable")
    office.visit("/closures?past=true")
    expect office.texts(css("td:is(:nth-child(3), :nth-child(7))"))
      == ["Mar 1–10, 2027", "Over", "Mar 1–20, 2027", "Not published"]
    for tab in [office, visitor] { tab.close() }

    wait(48h)
    park.publish(id)
    for night in ["03-05", "03-12", "03-20"] {
      expect closed_on(anonymous(), night) == ["South · Mar 1–20, 2027 · Flood"]
    }
  })
}

test "canceling the plan of a closure that was taken down leaves its rested nights and history" {
  play(() => {
    (park, ann, _) = staffed_park()
    id = park.plan(ann, "Aspen", nights("03-01", "03-20"))
    park.publish(id)
    wait(48h)
    park.take_down(id)
    wait(48h)
    tab = ann.open_tab("/closures/{id}")
    tab.click("Cancel closure")
    expect asks(tab, "will stay closed: Mar 1–2, 2027.") and not asks(tab, "will go too")
    tab.click("Cancel it")
    expect tab.is_visible("This closure is over.") and tab.count(css(".deed")) == 4
  })
}
