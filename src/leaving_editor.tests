// Rule 23: what an officer has entered in the trail editor isn't lost without their say-so.
import test_tabs { BrowserTab, css }
import server/scenarios
import ./fixtures { park_with_trails }
import ./main { play }
import ./places

with scenarios, test_tabs

const question = "Leave without saving this trail?"

fn was_asked(tab: BrowserTab) -> Bool {
  tab.is_visible(question) or not tab.browser_messages().is_empty()
}

fn add_row(tab: BrowserTab, number: Int, miles: Int) {
  tab.click("Add a camp before the end")
  tab.type("Distance to camp {number}", "{miles}")
}

test "an officer adds a missing camp from the editor, and carries on with the trail" {
  play(() => {
    park = park_with_trails()
    tab = park.officer.open_tab("/new-trail")
    tab.type("Trail name", "Ridge")
    tab.type("Longest day's walk", "10")
    tab.type("Starts at", "Gate")
    for i, camp in ["Aspen", "Elm", "Dune"] {
      add_row(tab, i + 1, i + 2)
      tab.type("Camp {i + 1}", camp)
    }

    add_row(tab, 4, 5)
    expect tab.has_text(css("form"), "If a camp isn't listed, press “New camp” in its row.")
    tab.click("New camp for camp 4")
    tab.type("District", "South")
    tab.type("Name", "elm")
    tab.click("Add camp")
    expect tab.has_text(css("dialog"), "The name Elm is already in use.")
    tab.type("Name", "Fir")
    tab.click("Add camp")
    expect tab.is_focused("Camp 4")

    tab.type("Distance to the end", "1")
    tab.type("Ends at", "Lake")
    tab.click("Add trail")
    expect tab.address() == "/trails" and not was_asked(tab)
    expect tab.texts(css("article hgroup p"))[1] == "15.0 mi · 4 camps · up to 10.0 mi a day"
    expect tab.texts(css("[aria-label='Along Ridge'] .name"))
      == ["Gate", "Aspen", "Elm", "Dune", "Fir", "Lake"]
    expect park.officer.send(Server.places.park())
        .camps_in(park.id("South"))
        .map(it => Text(it.name))
      == ["Cedar", "Dune", "Elm", "Fir"]
  })
}

test "an officer who has taken out a camp is asked before they leave, and can stay" {
  play(() => {
    tab = park_with_trails().officer.open_tab("/trails")
    tab.click("Edit Crest")
    tab.click("Take out camp 2")
    if each(true, false) { tab.click("Calendar") } else { tab.back() }
    expect tab.is_visible(question)
    tab.click("Stay")
    expect tab.count(css(".itinerary select")) == 3 and tab.value("Distance to camp 2") == "11.0"

    tab.reload()
    expect tab.browser_messages() == ["Leave site?"]
  })
}
