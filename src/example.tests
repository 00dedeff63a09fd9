// The worked example in README.md, step by step. Keep the two alike.
import test_tabs { BrowserTab, css, open_tab }
import server/scenarios { wait }
import ./account { sign_in_by_form }
import ./main { play }

with scenarios, test_tabs

fn post_self(tab: BrowserTab, district: Str) {
  for control in ["People", "Change admin@example.com", "Post to {district}"] { tab.click(control) }
}

fn enter_plan(tab: BrowserTab, camp: Str, first: Str, last: Str) {
  for link in ["Calendar", "Plan a closure"] { tab.click(link) }
  tab.type("Camp", camp)
  tab.type("First night", first)
  tab.type("Last night", last)
  tab.type("Reason", "Reseeding")
}

test "the README's example runs as it's shown, in any year" {
  set_time_limit(5m)
  years_on = each(0, 1)  // Next year is a leap year, and then it isn't.
  play(() => {
    wait(24h * 365 * years_on)
    (tab, year) = (open_tab("/"), 2028 + years_on)
    tab.click("Staff sign-in")
    sign_in_by_form(tab, "admin", "a-password")
    for control in ["Park", "Load a sample park"] { tab.click(control) }

    post_self(tab, "Cascade")
    enter_plan(tab, "Hidden Tarn", "{year}-07-01", "{year}-07-10")
    expect tab.is_visible("Every trail stays usable on these dates.")
    tab.click("Save plan")

    post_self(tab, "High Divide")
    enter_plan(tab, "Ptarmigan Pass", "{year}-07-08", "{year}-07-20")
    expect tab.is_visible("These dates would make Skyline Traverse unusable.")
    for button in ["Save plan", "Save anyway"] { tab.click(button) }
    expect tab.is_visible("Unusable Jul 8–10, {year}")
    expect tab.texts(css(".gap-box :is(p, strong)")) == [
      "Marmot Basin to Larch Lake is 17.6 mi with no open camp. A day's walk is 14.0 mi.",
      "Hidden Tarn",
      "Ptarmigan Pass",
    ]

    tab.click("Find the nearest dates that keep every trail usable")
    expect tab.texts(css(".suggestion > :not(button)"))
      == ["Jul 11–23, {year}", "3 days later", "Jun 18–30, {year}", "20 days earlier"]
    for button in ["Use Jul 11–23, {year}", "Save plan"] { tab.click(button) }
    expect tab.is_visible("This closure leaves no gap in any trail.")

    visitor = open_tab("/closures", browser: "private")
    expect visitor.is_visible("No camp is due to be closed.")
    tab.click(css("nav [href='/review']"))
    for button in ["Tick all", "Publish 2 ticked"] { tab.click(button) }
    expect tab.is_visible("Published 2 new closures.")

    wait(5s)
    expect visitor.texts(css("tbody td")) == [
      "Hidden Tarn", "Cascade", "Jul 1–10, {year}", "10", "Reseeding", "No trail",
      "Ptarmigan Pass", "High Divide", "Jul 11–23, {year}", "13", "Reseeding", "No trail",
    ]
    visitor.click("Hidden Tarn")
    expect visitor.texts(css("aside .closure-lines strong")) == ["Hidden Tarn"]
    expect visitor.texts(css(".trail-report .status")) == ["Usable", "Usable", "Usable"]
    expect visitor.is_visible("No closure makes a trail unusable.")
  })
}
