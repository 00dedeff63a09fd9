// Rule 22: what an officer has entered in the trail editor isn't lost without their say-so.
import calls { Seen }
import test_tabs { BrowserTab, css }
import server/scenarios { wait }
import ../share/park { Trail }
import ../share/route { Route, route_of }
import ./fixtures { open_editor, park_with_trails, TestPark }
import ./main { play }
import ./places
import ./trails

with scenarios, test_tabs

const question = "Leave without saving this trail?"

pub fn was_asked(tab: BrowserTab) -> Bool {
  tab.is_visible(question) or not tab.browser_messages().is_empty()
}

test "an officer who has taken out a camp is asked before they leave, and can stay" {
  play(() => {
    tab = open_editor(park_with_trails().officer)
    tab.click("Take out camp 2")
    if each(true, false) { tab.click("Calendar") } else { tab.back() }
    expect tab.is_visible(question)
    tab.click("Stay")
    expect tab.count(css(".itinerary select")) == 3 and tab.value("Distance to camp 2") == "11.0"

    tab.reload()
    expect tab.browser_messages() == ["Leave site?"]
  })
}

// ## Any entry, and any way out

// The new trail's form has no camp at first, and Crest's has four.
table Entry | is_new_trail: Bool | control: Str                | typed: Str? {
  new_name  | true               | "Trail name"                | "Ridge"
  new_row   | true               | "Add a camp before the end" | none
  new_unit  | true               | "Distances are in"          | "kilometers"
  limit     | false              | "Longest day's walk"        | "13"
  mistyped  | false              | "Distance to camp 1"        | "five"
  swapped   | false              | "Camp 2"                    | "Elm"
  added     | false              | "Add a camp before camp 2"  | none
  taken_out | false              | "Take out camp 2"           | none
}

type Exit = link | back | reload | sign_out | session_ends

fn leave(park: TestPark, tab: BrowserTab, exit: Exit) {
  match exit {
    :link => tab.click("Park")
    :back => tab.back()
    :reload => tab.reload()
    :sign_out => tab.click("Sign out")
    :session_ends => {
      expect park.officer.post("/_calls/sign_out", "").status() == 204
      wait(1m)
    }
  }
}

// A test's tab says no to a sign-out's question, and yes to a reload's.
fn stay_or_come_back(tab: BrowserTab, exit: Exit) {
  match exit {
    :link | :back if tab.is_visible(question) => tab.click("Stay")
    :link => tab.back()
    :back => tab.forward()
    :reload | :sign_out => {}
    :session_ends => {
      tab.type("Email", "admin@example.com")
      tab.type("Password", "a-password")
      tab.click("Sign in")
    }
  }
}

test "whatever an officer has entered, each way of leaving keeps it all or lets them stay" {
  set_time_limit(5m)
  (entry, exit) = (Entry.all[each(0..Entry.all.size)], Exit.all[each(0..Exit.all.size)])
  play(() => {
    park = park_with_trails()
    tab = open_editor(park.officer, if entry.is_new_trail { "Add a trail" } else { "Edit Crest" })
    if entry.typed is some(text) { tab.type(entry.control, text) } else { tab.click(entry.control) }
    before = tab.screen()
    leave(park, tab, exit)
    if exit is :reload and was_asked(tab) { return }
    stay_or_come_back(tab, exit)
    expect tab.screen() == before
  })
}

test "an officer is still asked after a press that didn't save the trail" {
  set_time_limit(5m)
  play(() => {
    park = park_with_trails()
    tab = open_editor(park.officer)
    tab.type("Trail name", "River")  // This is refused.
    match each(0..3) {
      0 => tab.click("Save")
      1 => {
        tab.click("Add a camp before the end")
        tab.click("New camp for camp 5")
        tab.type("Name", "Fir")
        tab.type("District", "South")
        tab.click("Add camp")
      }
      else => {
        tab.click("Take out camp 2")
        park.colleague_saves(it => Route { ..it, last_leg: 4 })
        tab.click("Save")
        tab.click(each("Keep my route", "Take the saved route"))
      }
    }

    tab.click("Park")
    tab.click("Stay")
    expect tab.value("Trail name") == "River"
  })
}

test "nothing is asked if the officer has changed nothing, even if a colleague has" {
  set_time_limit(5m)
  play(() => {
    park = park_with_trails()
    tab = open_editor(park.officer, each("Add a trail", "Edit Crest"))
    park.colleague_saves(it => Route { ..it, name: "Divide", day_limit: 14, last_leg: 4 })
    _ = park.officer.send(Server.trails.add(route_of(9, [], 3)))  // A new trail takes its limit.
    wait(5s)
    leave(park, tab, each(Exit.link, :back, :reload, :sign_out))
    expect not was_asked(tab)
  })
}

test "Cancel asks nothing, and what an officer has given up doesn't come back" {
  play(() => {
    tab = open_editor(park_with_trails().officer, each("Add a trail", "Edit Crest"))
    before = tab.screen()
    tab.type("Trail name", "Ridge")
    tab.click("Add a camp before the end")

    // In Chromium, the page quotes a field that goes within half a second of its last key.
    wait(1s)
    if each(true, false) {
      tab.click("Cancel")
    } else {
      for control in ["Trails", "Leave"] { tab.click(control) }
    }

    expect tab.address() == "/trails" and not was_asked(tab)
    tab.back()
    expect tab.screen() == before
  })
}

test "Cancel leaves the trail as it was, but a camp that was added stays in the park" {
  play(() => {
    park = park_with_trails()
    (tab, before) = (open_editor(park.officer), park.crest())
    tab.click("Add a camp before camp 2")
    tab.click("New camp for camp 2")
    tab.type("Name", "Fir")
    tab.type("District", "North")
    tab.click("Add camp")
    north = park.officer.send(Server.places.park()).camps_in(park.id("North"))
    expect north.map(camp => Text(camp.name)) == ["Aspen", "Birch", "Fir"]
    expect ["Camp 2", "Distance to camp 2", "Distance to camp 3"].map(field => tab.value(field))
      == [north[2].id, "", ""]

    tab.click("Cancel")
    expect tab.address() == "/trails" and not was_asked(tab) and park.crest() == before
    expect park.officer.send(Server.places.park()).camps_in(park.id("North")) == north
  })
}

test "the editor closes without asking if someone else removes its trail" {
  play(() => {
    park = park_with_trails()
    tab = open_editor(park.officer)
    tab.click("Take out camp 2")
    park.officer.send(Server.trails.remove(Seen.of(Trail {
      id: park.id("Crest"),
      route: park.crest(),
    })))

    wait(5s)
    expect tab.texts(css("h1")) == ["That trail has been removed."] and not was_asked(tab)
    expect tab.count(css("#notices > *, .form-error")) == 0
  })
}
