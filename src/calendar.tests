// The calendar's screen, and the board that it draws.
import test_tabs { BrowserTab, css }
import server/scenarios { anonymous, becomes_true, wait }
import ../share/closure { Terms }
import ../share/days { day_of }
import ./fixtures { move, nights, staffed_park }
import ./main { play }
import ./people { id_of, invited }

with scenarios, test_tabs

fn verdicts(tab: BrowserTab) -> List<Text> { tab.texts(css(".trail-report header > *")) }

const all_usable: List<Text> = ["Crest", "Usable", "River", "Usable"]

test "a date shows the gap that two districts' closures leave, and names just those" {
  play(() => {
    (park, ann, bo) = staffed_park()
    _ = park.plan(ann, "Birch", nights("07-01", "07-10", "Meadow"))
    park.publish(park.plan(bo, "Cedar", nights("07-08", "07-20", "Bears")))
    _ = park.plan(bo, "Dune", nights("07-11", "07-11"))

    tab = ann.open_tab("/?date=2027-07-07")
    expect verdicts(tab) == all_usable
    tab.click("Day after")
    expect tab.is_visible("Thursday, July 8, 2027")
    expect verdicts(tab) == ["Crest", "Unusable", "River", "Usable"]
    expect tab.texts(css(".gap-text"))
      == ["Aspen to Dune is 17.0 mi with no open camp. A day's walk is 12.0 mi."]
    expect tab.texts(css(".gap-box strong")) == ["Birch", "Cedar"]
    expect tab.texts(css(".gap-box small"))
      == ["North · Jul 1–10, 2027 · Meadow", "South · Jul 8–20, 2027 · Bears"]
    expect tab.texts(css(".gap-box .badge")) == ["Not published", "Published"]
    expect tab.texts(css(".in-gap .leg")) == ["6.0 mi", "5.0 mi", "6.0 mi"]
    expect tab.texts(css(".route .closed .name"))
      == ["Birch (closed)", "Cedar (closed)", "Cedar (closed)"]
    expect tab.texts(css("aside .closure-lines strong")) == ["Birch", "Cedar"]

    expect tab.texts(css(".gaps-ahead small"))
      == ["Birch and Cedar closed", "Cedar and Dune closed"]
    tab.click("Crest, Jul 11, 2027")
    expect tab.texts(css(".gap-text"))
      == ["Birch to East is 16.0 mi with no open camp. A day's walk is 12.0 mi."]
    tab.click("Today")
    expect verdicts(tab) == all_usable and tab.is_visible("Every camp is open.")
  })
}

test "a visitor's calendar has only published closures, and follows the permit office" {
  play(() => {
    (park, ann, bo) = staffed_park()
    birch = park.plan(ann, "Birch", nights("07-01", "07-10"))
    park.publish(park.plan(bo, "Cedar", nights("07-08", "07-20")))

    (visitor, ranger) =
      (anonymous().open_tab("/?date=2027-07-08"), ann.open_tab("/?date=2027-07-08"))
    ranger.click("What visitors see")
    for tab in [copy visitor, copy ranger] {
      expect verdicts(tab) == all_usable and tab.is_visible("No closure makes a trail unusable.")
      expect tab.texts(css("aside .closure-lines strong")) == ["Cedar"]
    }

    park.publish(birch)
    expect becomes_true(15s, () => verdicts(visitor)[1] == "Unusable")
    expect visitor.texts(css(".gap-box strong")) == ["Birch", "Cedar"]
  })
}

test "staff still see a gap that a change would mend, until the change is published" {
  play(() => {
    (park, ann, bo) = staffed_park()
    birch = park.plan(ann, "Birch", nights("07-01", "07-10", "Meadow"))
    park.publish(birch)
    _ = park.plan(bo, "Cedar", nights("07-08", "07-20"))
    move(ann, birch, nights("08-01", "08-10", "Meadow"))

    tab = bo.open_tab("/?date=2027-07-08")
    expect tab.texts(css(".gap-box small"))[0] == "North · Jul 1–10, 2027 · Meadow"
    expect tab.texts(css(".gap-box .badge"))[0] == "Change not published"
    park.publish(birch)
    expect becomes_true(15s, () => verdicts(tab) == all_usable)
  })
}

test "staff aren't told that a new reason is published while visitors still see the old one" {
  play(() => {
    (park, ann, _) = staffed_park()
    id = park.plan(ann, "Birch", nights("07-01", "07-10", "Meadow"))
    park.publish(id)
    move(ann, id, nights("07-01", "07-10", "Bears"))
    expect ann.open_tab("/?date=2027-07-08").texts(css(".track .bar.published")) == ["Meadow"]
  })
}

test "whatever change is waiting, each set of dates is shown with its own reason" {
  set_time_limit(120s)
  play(() => {
    (park, ann, _) = staffed_park()
    published = nights("07-05", "07-10", "Meadow")
    (first, last) = each(("07-05", "07-10"), ("07-08", "07-15"), ("07-20", "07-25"))
    planned = nights(first, last, each("Meadow", "Bears"))
    id = park.plan(ann, "Birch", published)
    park.publish(id)
    move(ann, id, planned)

    tab = ann.open_tab("/?date=2027-07-01")
    unpublished: List<Terms> = if planned == published { [] } else { [planned] }
    expect tab.texts(css(".track .bar.published")) == ["Meadow"]
    expect tab.texts(css(".track .bar:not(.published)")) == unpublished.map(it => Text(it.reason))
    for day in [5, 8, 15, 20].map(it => day_of("2027-07-{it.zero_pad(2)}")) {
      tab.click(days.text(day))
      line = tab.texts(css("aside .closure-lines small")).join("")
      for dates in [copy planned, copy published] {
        for reason in ["Meadow", "Bears"] {
          terms = Terms { ..dates, reason }
          is_true = (terms == planned or terms == published) and terms.span().has(day)
          expect line.contains("{terms.span().text()} · {reason}") == is_true
        }
      }
    }
  })
}

test "a gap that has passed can be looked back at, but isn't listed as ahead" {
  play(() => {
    (park, _, bo) = staffed_park()
    for terms in [nights("03-01", "03-01"), nights("03-02", "03-09")] {
      park.publish(park.plan(bo, "Elm", terms))
    }

    wait(72h)
    tab = anonymous().open_tab("/?date=2027-03-01")
    expect verdicts(tab) == ["River", "Unusable", "Crest", "Usable"]
    expect tab.texts(css(".gap-box strong")) == ["Elm"]
    expect tab.texts(css(".gaps-ahead span")) == ["Mar 4–9, 2027"]
  })
}

test "a new park's calendar says that it has no trails" {
  play(() => {
    expect anonymous().open_tab("/").is_visible("The permit office hasn't entered any trails yet.")
  })
}

test "the month marks each trail's unusable days, and draws each closure over its nights" {
  set_time_limit(120s)
  play(() => {
    (park, ann, bo) = staffed_park()
    park.publish(park.plan(ann, "Birch", nights("06-20", "07-10")))
    _ = park.plan(bo, "Cedar", nights("07-08", "07-20"))
    _ = park.plan(bo, "Elm", nights("07-31", "08-02"))
    aspen = park.plan(ann, "Aspen", nights("07-12", "07-13"))
    park.publish(aspen)
    move(ann, aspen, nights("07-15", "07-18"))

    tab = ann.open_tab("/")
    expect tab.is_visible("No camp is closed this month.")
    expect tab.texts(css(".month .count")) == ["4", "2"]
    tab.click("July: gaps on 4 days")
    expect tab.count(css(".track .cell")) == 2 * 31 and tab.count(css(".track .unusable")) == 4
    for cell in ["Crest, Jul 8", "Crest, Jul 9", "Crest, Jul 10", "River, Jul 31"] {
      expect tab.is_visible("{cell}: unusable")
    }

    expect tab.texts(css(".grid h3")) == ["North", "South"]
    expect columns(tab, "Birch, Jun 20 – Jul 10, 2027: published") == "1 / span 10"
    expect columns(tab, "Cedar, Jul 8–20, 2027: not published") == "8 / span 13"
    expect columns(tab, "Elm, Jul 31 – Aug 2, 2027: not published") == "31 / span 1"
    expect columns(tab, "Aspen, Jul 15–18, 2027: not published") == "15 / span 4"
    expect columns(tab, "Aspen, Jul 12–13, 2027: published, but no longer planned") == "12 / span 2"
    expect tab.count(css(".track .bar")) == 5 and tab.count(css(".track .blamed")) == 3

    tab.click("River, Jul 31: unusable")
    expect tab.address() == "/?date=2027-07-31"
    expect (tab.attribute(css(".grid"), "style") else "").contains("--chosen: 30")
    expect verdicts(tab) == ["River", "Unusable", "Crest", "Usable"]
  })
}

fn columns(tab: BrowserTab, bar: Str) -> Text {
  (tab.attribute(css("[aria-label='{bar}']"), "style") else "")
    .replace("grid-column:", "")
    .replace(";", "")
    .trim()
}

test "the calendar works at either end of time" {
  play(() => {
    _ = staffed_park()
    (date, button) = each(("0000-01-01", "before"), ("9999-12-31", "after"))
    tab = anonymous().open_tab("/?date={date}")
    for unit in ["Day", "Year"] { tab.click("{unit} {button}") }
    expect verdicts(tab) == all_usable and tab.address() == "/?date={date}"
  })
}

test "a board goes back to an earlier year only if it's asked to" {
  play(() => {
    (park, ann, _) = staffed_park()
    park.publish(park.plan(ann, "Aspen", nights("12-01", "12-31")))
    wait(24h * 310)
    expect anonymous()
      .send(Server.calendar.board(each(none, some(2028), some(2030)), false)).closures
      .is_empty()
    expect anonymous().send(Server.calendar.board(2027, false)).closures.size == 1
  })
}

test "a ranger who is taken off their district stops seeing plans, and is told why" {
  play(() => {
    (park, ann, _) = staffed_park()
    _ = park.plan(ann, "Birch", nights("03-01", "03-10"))
    cy = invited("cy", :ranger, park.id("South"))
    cy_id = id_of(park.officer, "cy")
    tab = cy.open_tab("/")
    expect tab.count(css(".track .bar")) == 1 and tab.is_visible("Plan a closure")
    park.officer.send(Server.people.post(cy_id, none))
    notice = "You'll see the plans once the permit office has posted you to a district."
    expect becomes_true(15s, () => tab.is_visible(notice))
    expect tab.count(css(".track .bar")) == 0 and not tab.is_visible("Plan a closure")
  })
}
