import test_tabs { css }
import server/scenarios
import ./account { signed_in }
import ./main { play }

test "an officer loads the sample park, but only into an empty one" with scenarios, test_tabs {
  play(() => {
    officer = signed_in("admin")
    tab = officer.open_tab("/park")
    tab.click("Load a sample park")
    expect tab.texts(css("article h2")) == ["Cascade", "High Divide", "Sage Valley"]
    expect officer.send(Server.sample.load()) fails e and e.message.contains("empty park")
    tab.click("Trails")
    expect tab.texts(css("article h2")) == ["Glacier Loop", "Otter River Trail", "Skyline Traverse"]
  })
}
