// The server against a plain model, which is written from NOTES.md and shares no rule with it. The
// proofs say what's never saved, and this says that each call saves just what it should.
import calls { Edit, Seen }
import random
import server/scenarios { anonymous, TestClient, wait }
import ../share/closure { Closure, Terms, terms_of }
import ../share/conflicts { Conflict }
import ../share/days { Day, day_of }
import ../share/gaps
import ./account { signed_in }
import ./calendar
import ./fixtures { always, seen_by, staffed_park, TestPark }
import ./main { play }
import ./plans
import ./publishing

// These are next to each other on Crest, so Birch can't close along with either of the others.
table Site | label: Str {
  aspen    | "Aspen"
  birch    | "Birch"
  cedar    | "Cedar"
}

type Few = Int where 0 <= it <= 3
type Deed = add | change | cancel | restore | publish | publish_ticked | take_down | let_a_day_pass

// Where a step's dates begin. Those that are new begin yesterday, today or in the next few days.
type Start = new(Few) | as_planned | as_published

// `pick` chooses one of the latest closures. The site's name also serves as a reason.
data Step { deed: Deed, site: Site, pick: Few, start: Start, extra: Few, is_warned: Bool }

// `rested` has each night that has passed and that visitors were shown, with the last reason shown.
data Row {
  id: Text,
  site: Site,
  planned: Terms?,
  published: Terms?,
  rested: Map<Day, Text> = Map(),
}

fn covers(version: Terms?, day: Day) -> Bool {
  version is some(terms) and terms.first <= days.date(day) <= terms.last
}

fn lasts_until(version: Terms?, day: Day) -> Bool {
  version is some(terms) and terms.last >= days.date(day)
}

fn Row.is_over(self, today: Day) -> Bool {
  not lasts_until(@planned, today) and not lasts_until(@published, today)
}

fn nights_in(terms: Terms) -> List<Day> {
  terms.first.through(terms.last).map(it => it.day_number())
}

// Once a plan's last night has passed, all of its nights have to be published ones.
fn Row.may_publish(self, today: Day) -> Bool {
  plan = @planned else return true
  lasts_until(plan, today) or nights_in(plan).all(night => covers(@published, night))
}

fn Row.is_waiting(self, today: Day) -> Bool {
  @planned != @published and not @is_over(today) and @may_publish(today)
}

fn leaves_gap(row: Row, terms: Terms, others: [Row], today: Day, counts_plans: Bool) -> Bool {
  neighbors = others.filter(other => (other.site is :birch) != (row.site is :birch))
  nights_in(terms).any(day => {
    day >= today
      and neighbors.any(
        it => covers(it.published, day) or (counts_plans and covers(it.planned, day))
      )
  })
}

fn may_plan(row: Row, terms: Terms, others: [Row], today: Day, is_warned: Bool) -> Bool {
  has_run = [copy row.planned, copy row.published].any(
    it => it?.first == terms.first and lasts_until(it, today - 1)
  )
  is_taken =
    others.any(it => it.site == row.site and nights_in(terms).any(day => covers(it.planned, day)))
  lasts_until(terms, today)
    and (terms.first >= days.date(today) or has_run)
    and not is_taken
    and (is_warned or not leaves_gap(row, terms, others, today, true))
}

// The row as a step leaves it, or none if the step should be refused.
fn expected(step: Step, row: Row, terms: Terms, others: [Row], today: Day) -> Row? {
  if step.deed is not :add and row.is_over(today) { return none }
  match step.deed {
    :change if row.planned is none => none
    :change if row.planned == terms => row
    :add | :change => if may_plan(row, terms, others, today, step.is_warned) {
      Row { ..row, planned: terms }
    } else {
      none
    }
    :cancel => Row { ..row, planned: none }
    :restore => if may_plan(row, try row.published, others, today, step.is_warned) {
      Row { ..row, planned: row.published }
    } else {
      none
    }
    :publish if not row.may_publish(today) => none
    :publish
      if row.planned is some(plan)
        and not step.is_warned
        and leaves_gap(row, plan, others, today, false) => none
    :publish => Row { ..row, published: row.planned }
    :take_down => Row { ..row, published: none }
    :publish_ticked | :let_a_day_pass => row
  }
}

fn Row.note_rest(edit self, today: Day) {
  terms = @published else return
  for night in nights_in(terms).filter(it => it < today) { @rested[night] = terms.reason }
}

// What a calendar has of a closure, with its kept nights one by one.
data Listing {
  id: Text,
  camp_id: Text,
  planned: Terms?,
  published: Terms?,
  kept: List<(Day, Text)>,
}

fn Row.listing(self, park: TestPark) -> Listing {
  nights = @rested.keys().filter(night => not covers(@published, night)).sorted()
  Listing {
    id: @id,
    camp_id: park.id(@site.label),
    planned: @planned,
    published: @published,
    kept: nights.map(night => (night, copy @rested[night])),
  }
}

fn listings(closures: [Closure]) -> List<Listing> {
  closures.sorted_by(it => it.id[..]).map(closure => {
    Closure { id, camp_id, planned, published, kept } = closure
    nights = kept.flat_map(run => nights_in(run).map(night => (night, Text(run.reason))))
    Listing { id, camp_id, planned, published, kept: nights.sorted() }
  })
}

// Every gap that Crest could have, on every day.
fn every_warning(park: TestPark) -> List<Conflict> {
  [(0, 3), (0, 4), (1, 4)].map(((from, to)) => Conflict {
    trail_id: park.id("Crest"),
    gap: gaps.Gap { from, to },
    span: always,
    closure_ids: [],
  })
}

// Returns the closure's id.
fn send(park: TestPark, ranger: TestClient, step: Step, row: Row, terms: Terms) -> Text {
  warned_of = if step.is_warned { every_warning(park) } else { [] }
  if step.deed is :add {
    return ranger.send(Server.plans.add(park.id(row.site.label), warned_of, terms))
  }

  saved = seen_by(ranger, row.id)
  seen = Seen.of(saved)
  match step.deed {
    :change =>
      _ = ranger.send(Server.plans.change(row.id, warned_of, Edit.of(saved.terms(), terms)))
    :cancel => ranger.send(Server.plans.cancel(seen))
    :restore => ranger.send(Server.plans.restore(seen, warned_of))
    :publish => park.officer.send(Server.publishing.publish(seen, warned_of))
    :take_down => park.officer.send(Server.publishing.take_down(seen))
    :add | :publish_ticked | :let_a_day_pass => {}
  }

  row.id
}

// Ticks all that's waiting but the one at `pick`, if there is one, and presses. Returns the rows as
// that should leave them.
fn press(park: TestPark, step: Step, rows: [Row], today: Day) -> List<Row> {
  var ids = rows.filter(it => it.is_waiting(today)).map(it => it.id)
  if step.pick < ids.size { _ = ids.remove(step.pick) }
  var after = List<Row>(), has_gap = false
  for row in rows {
    var next = if ids.has(row.id) { Row { ..row, published: row.planned } } else { row }
    next.note_rest(today)
    if next.planned is not none or next.published is not none or next.rested.size > 0 {
      after.push(next)
    }
  }

  for row in after {
    if ids.has(row.id)
        and row.planned is some(plan)
        and leaves_gap(row, plan, after, today, false) {
      has_gap = true
    }
  }

  warned_of = if step.is_warned { every_warning(park) } else { [] }
  call = Server.publishing.publish_ticked(park.cards(ids), warned_of)
  if ids.is_empty() or (has_gap and not step.is_warned) {
    expect park.officer.send(call) fails e and e.kind is :invalid
    return rows
  }

  park.officer.send(call)
  after
}

fn check_calendars(park: TestPark, rows: [Row], today: Day) {
  in_order = rows.sorted_by(row => row.id[..])
  expect listings(park.officer.send(Server.calendar.staff_board(none)).closures)
    == in_order.map(row => row.listing(park))
  expect listings(anonymous().send(Server.calendar.board(none, false)).closures)
    == in_order
      .filter(row => row.published is not none or row.rested.size > 0)
      .map(row => Row { ..row, planned: row.published }.listing(park))
  expect park.officer.send(Server.publishing.waiting()).sorted()
    == in_order.filter(row => row.is_waiting(today)).map(row => row.id)
}

fn Step.terms(self, row: Row, today: Day) -> Terms {
  first = match @start {
    :new(days_on) => today - 1 + days_on * days_on
    :as_planned => row.planned?.first.day_number() else today
    :as_published => row.published?.first.day_number() else today
  }

  Terms { ..terms_of(first, max(first, today - 1) + @extra), reason: @site.label }
}

fn check_steps(steps: [Step]) {
  var (park, ann, bo) = staffed_park()
  var rows = List<Row>(), today = day_of("2027-03-01")
  for step in steps {
    if step.deed is :let_a_day_pass {
      wait(24h)
      today += 1
      for edit row in rows { row.note_rest(today) }

      // A run can outlast a session.
      (park.officer, ann, bo) = (signed_in("admin"), signed_in("ann"), signed_in("bo"))
      continue
    }

    if step.deed is :publish_ticked {
      rows = press(park, step, rows, today)
      check_calendars(park, rows, today)
      continue
    }

    row = if step.deed is :add {
      Row { id: "", site: step.site, planned: none, published: none }
    } else {
      if rows.is_empty() { continue }
      copy rows[rows.size - 1 - step.pick % rows.size]
    }

    terms = step.terms(row, today)
    others = rows.filter(other => other.id != row.id)
    ranger = if row.site is :cedar { bo } else { ann }
    if expected(step, row, terms, others, today) is some(next) {
      id = send(park, ranger, step, row, terms)
      rows = others
      if next.planned is not none or next.published is not none or next.rested.size > 0 {
        rows.push(Row { ..next, id })
      }

      for edit each_row in rows { each_row.note_rest(today) }
    } else {
      expect send(park, ranger, step, row, terms) fails e and e.kind is :invalid
    }

    check_calendars(park, rows, today)
  }
}

// Generated lists are mostly too short to take a closure through its life, so a seed draws the
// steps.
test "the server agrees with a plain list of closures" with scenarios {
  set_time_limit(5m)
  var rng = random.new(each(0..24))
  deeds = Deed.all[..]
    + [Deed.add, :change, :change, :publish, :publish, :let_a_day_pass, :let_a_day_pass]
  var steps = List<Step>()
  for _ in 0..130 {
    steps.push(Step {
      deed: deeds[rng.below(deeds.size)],
      site: Site.all[rng.below(3)],
      pick: rng.below(3),
      start: [:new(rng.below(4)), :new(rng.below(4)), Start.as_planned, :as_published][rng.below(
        4
      )],
      extra: rng.below(4),
      is_warned: rng.below(2) == 0,
    })
  }

  play(() => check_steps(steps))
}

// Those steps seldom leave a change waiting until its nights have passed, and these always may.
test "the server agrees with it when the permit office is slow" with scenarios {
  set_time_limit(5m)
  var rng = random.new(each(0..12))
  var steps = List<Step>()
  for round in 0..8 {
    step = Step {
      deed: :add,
      site: Site.all[round % 3],
      pick: 0,
      start: :new(1 + rng.below(3)),
      extra: 3,
      is_warned: true,
    }

    start = [Start.as_published, :new(1), :new(2)][rng.below(3)]
    steps += [step, Step { ..step, deed: :publish }]
    steps.push(Step { ..step, deed: :change, start, extra: rng.below(2) })
    for _ in 0..rng.below(4) { steps.push(Step { ..step, deed: :let_a_day_pass }) }
    for _ in 0..2 {
      steps.push(Step { ..step, deed: Deed.all[1 + rng.below(6)] })
    }
  }

  play(() => check_steps(steps))
}
