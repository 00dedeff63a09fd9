// Rules 8, 9, 16 and 17 when calls arrive together. A simulation of the whole server has time for
// only a dozen orders, so these run one for each pair of calls, and for each head start.
import calls { Edit }
import tasks
import server/scenarios { Call, TestClient }
import ../share/route { route_of }
import ../share/season { Rest }
import ./account { signed_in }
import ./calendar
import ./fixtures { nights }
import ./main { play }
import ./people
import ./places
import ./plans
import ./seasons
import ./trails

with scenarios

// An officer who is posted to two camps. Either can close, but not both.
fn two_camps() -> (TestClient, Text, Text) {
  officer = signed_in("admin")
  district = officer.send(Server.places.add_district("North"))
  officer.send(Server.people.post(officer.send(Server.people.list())[0].id, district))
  aspen = officer.send(Server.places.add_camp(district, "Aspen"))
  birch = officer.send(Server.places.add_camp(district, "Birch"))
  _ = officer.send(Server.trails.add(route_of(12, [(5, aspen), (5, birch)], 5)))
  (officer, aspen, birch)
}

// Sends two calls together, and expects just one to work, and the other to be told this.
pub fn race(pair: [Call], head_start: Duration, refusal: Str) {
  replies = simulate(only: [], () => tasks.map_index(2, i => {
    _ = tasks.sleep(head_start * i)
    pair[i].send()
  }))

  expect replies.count(reply => reply.status() == 200) == 1
  expect replies.count(reply => reply.contains(refusal)) == 1
}

type Way = add | change

// Gets ready to plan July at this camp, and returns the call that does. It accepts no gap.
fn planning(officer: TestClient, camp: Text, way: Way, month: Str) -> Call {
  (july, before) = (nights("07-01", "07-10"), nights("{month}-01", "{month}-10"))
  if way is :add { return officer.new_call(Server.plans.add(camp, [], july)) }
  id = officer.send(Server.plans.add(camp, [], before))
  officer.new_call(Server.plans.change(id, [], Edit.of(before, july)))
}

test "of two plans that arrive together, and clash or would leave a gap, just one is saved" {
  set_time_limit(5m)
  play(() => {
    (officer, aspen, birch) = two_camps()
    (camp, refusal) =
      each((birch, "would now make Crest unusable"), (copy aspen, "already has a closure"))
    first = planning(officer, aspen, each(:add, :change), "08")
    second = planning(officer, camp, each(:add, :change), "09")
    race([first, second], each(0ms, 1ms, 2ms), refusal)
    closures = officer.send(Server.calendar.staff_board(none)).closures
    expect closures.count(it => it.planned == nights("07-01", "07-10")) == 1
  })
}

test "a season that arrives together with another, or with a plan in its way, is saved whole or not at all" {
  set_time_limit(5m)
  play(() => {
    (officer, aspen, birch) = two_camps()
    rests: List<Rest> = [
      Rest { camp_id: aspen, span: nights("07-01", "07-10").span() },
      Rest { camp_id: birch, span: nights("07-11", "07-20").span() },
    ]

    season = officer.new_call(Server.seasons.save(rests, "Season"))
    (rival, refusal) = if each(true, false) {
      (officer.new_call(Server.seasons.save(rests, "Season")), "already has a closure")
    } else {
      (officer.new_call(Server.plans.add(aspen, [], nights("07-20", "07-25"))), "would now")
    }

    race(if each(true, false) { [season, rival] } else { [rival, season] }, each(0ms, 1ms), refusal)
    saved = officer.send(Server.calendar.staff_board(none)).closures.map(it => it.terms())
    expect saved == rests.map(rest => rest.terms("Season")) or saved == [nights("07-20", "07-25")]
  })
}
