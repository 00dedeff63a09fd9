// What has to hold on several screens. catching_up.tests also tries each of them.
import test_tabs { BrowserTab, css }
import server/scenarios { anonymous }
import ./fixtures { move, nights, staffed_park }
import ./main { play }

with scenarios, test_tabs

test "only the closures and the dates that are part of a gap are blamed for it" {
  set_time_limit(120s)
  play(() => {
    (park, ann, bo) = staffed_park()
    birch = park.plan(ann, "Birch", nights("07-01", "07-05"))
    park.publish(birch)
    _ = park.plan(bo, "Cedar", nights("07-05", "07-06"))
    move(ann, birch, nights("07-20", "07-25"))
    aspen = park.plan(ann, "Aspen", nights("07-06", "07-09"))

    tab = ann.open_tab("/?date=2027-07-05")
    expect tab.count(css(".track .blamed")) == 2 and tab.count(css(".track .blamed.dropped")) == 1
    tab.visit("/closures/{aspen}")
    expect tab.is_visible("This closure leaves no gap in any trail.")
    tab.visit("/closures")
    expect tab.texts(css("tbody td:nth-child(6)")) == ["Crest", "No trail", "Crest"]
  })
}

fn fits_a_phone(tab: BrowserTab, path: Str) -> Bool {
  tab.resize(360, 740)
  tab.visit(path)
  not tab.overflows_horizontally(css("html"))
}

test "each screen fits a phone" {
  set_time_limit(120s)
  play(() => {
    (park, ann, bo) = staffed_park()
    id = park.plan(ann, "Birch", nights("07-01", "07-10", "W".repeat(200)))
    park.publish(park.plan(bo, "Cedar", nights("07-08", "07-20")))
    (ranger, office) = (ann.open_tab("/"), park.officer.open_tab("/"))
    for path in [
      "/?date=2027-07-08",
      "/closures",
      "/closures/{id}",
      "/closures/{id}/edit",
      "/trails",
    ] {
      expect fits_a_phone(ranger, path)
    }

    for path in ["/review", "/park", "/people", "/trails/{park.id("Crest")}/edit"] {
      expect fits_a_phone(office, path)
    }
  })
}

test "no run of clicks and typing breaks a screen" {
  set_time_limit(5m)
  play(() => {
    (park, ann, bo) = staffed_park()
    id = park.plan(ann, "Birch", nights("03-01", "03-10"))
    park.publish(park.plan(bo, "Cedar", nights("03-08", "03-20")))
    match each(0..5) {
      0 => anonymous().open_tab("/").run_random_steps(30)
      1 => ann.open_tab("/closures/{id}/edit").run_random_steps(30)
      2 => park.officer.open_tab("/review").run_random_steps(30)
      3 => bo.open_tab("/season").run_random_steps(30)
      else => park.officer.open_tab("/trails/{park.id("Crest")}/edit").run_random_steps(30)
    }
  })
}
