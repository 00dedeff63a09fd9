// The first screen, which shows date by date where closures make a trail unusable.
import icons { Icon }
import locale
import time
import ../../share/conflicts { Conflict }
import ../../share/days { Day }
import ../../share/park { Park }
import ../../src/account
import ../../src/calendar
import ./day_report { ClosedCamps, DayReport }
import ./layout { Shell }
import ./month_grid { Legend, MonthGrid, YearStrip }

// With no `date`, it shows the park's today.
view CalendarScreen(edit date: time.Date? = none, edit as_visitor: Bool = false) at "/" in Shell {
  live board = await Server.calendar.board(@date?.year, @as_visitor)
  live me = await Server.account.me()
  live park = @board.park
  live is_staff = @me?.sees_plans == true and not @as_visitor
  live day: Day = @date?.day_number() else @park.today
  live found = conflicts.in_park(@park, @board.closures, @board.since)

  <title>{@park.name}</title>
  <header>
    <hgroup>
      <h1>{@park.name}</h1>
      <p>
        if @is_staff {
          "Every district's plans, whether or not they've been published."
        } else {
          "Which backcountry camps are closed, and which long trails can still be walked."
        }
      </p>
    </hgroup>
    if @me?.sees_plans == true {
      <div class="segmented" role="group" aria-label="Closures to show">
        <button aria-pressed={not @as_visitor} on.click={@as_visitor = false}>"All plans"</button>
        <button aria-pressed={@as_visitor} on.click={@as_visitor = true}>
          "What visitors see"
        </button>
      </div>
    }
    if @me?.camp_ids.is_empty() == false {
      <a class="button" href="/season"><Icon name={icons.sprout}/>"Plan a season"</a>
      <a class="button primary" href="/plan?from={days.date(max(@day, @park.today))}">
        <Icon name={icons.plus}/>"Plan a closure"
      </a>
    }
  </header>
  if @me?.sees_plans == false {
    <p class="alert">"You'll see the plans once the permit office has posted you to a district."</p>
  }
  if @park.trails.is_empty() { <NoTrails is_officer={@me?.is_officer == true}/> }
  if @park.camps.is_empty() and @park.trails.is_empty() { return }

  <section class="card stack" aria-label="Month">
    <YearStrip
      conflicts={@found}
      day={@day}
      today={@park.today}
      on.pick={@date = days.date(value)}
    />
    <MonthGrid
      is_staff={@is_staff}
      park={@park}
      closures={@board.closures}
      conflicts={@found}
      day={@day}
      on.pick={@date = days.date(value)}
    />
    <Legend is_staff={@is_staff}/>
  </section>
  <div class="report">
    <div class="stack">
      <DayHeading day={@day} today={@park.today} on.pick={@date = days.date(value)}/>
      <DayReport
        park={@park}
        closures={@board.closures}
        conflicts={@found}
        day={@day}
        is_staff={@is_staff}
      />
    </div>
    <aside class="stack">
      <h2>"Closed that night"</h2>
      <ClosedCamps park={@park} closures={@board.closures} day={@day} is_staff={@is_staff}/>
      <h2>"Gaps ahead"</h2>
      <GapsAhead park={@park} found={@found} on.pick={@date = days.date(value)}/>
    </aside>
  </div>
}

view NoTrails(is_officer: Bool) {
  <div class="empty">
    <Icon name={icons.mountain}/>
    <p>"The permit office hasn't entered any trails yet."</p>
    if is_officer { <a class="button primary" href="/park">"Set up the park"</a> }
  </div>
}

view DayHeading(day: Day, today: Day, on.pick: Day) {
  live date = days.date(day)

  <header class="row">
    <h2>{locale.date(@date, :full)}</h2>
    <div class="row end day-controls">
      <button class="ghost small" disabled={day == today} on.click={on.pick(today)}>"Today"</button>
      <button
        class="ghost icon small"
        aria-label="Day before"
        on.click={if @date.plus_days(-1) is not none { on.pick(day - 1) }}
      >
        <Icon name={icons.chevron_left}/>
      </button>
      <input type="date" aria-label="Date" value={@date} on.change={on.pick(value.day_number())}/>
      <button
        class="ghost icon small"
        aria-label="Day after"
        on.click={if @date.plus_days(1) is not none { on.pick(day + 1) }}
      >
        <Icon name={icons.chevron_right}/>
      </button>
    </div>
  </header>
}

view GapsAhead(park: Park, found: [Conflict], on.pick: Day) {
  live ahead = found.filter(conflict => conflict.span.last >= park.today)

  if @ahead.is_empty() { <p class="muted">"No closure makes a trail unusable."</p> }
  <ul class="gaps-ahead" aria-label="Gaps ahead">
    for i, conflict in @ahead key i {
      route = park.trail(conflict.trail_id).route
      span = days.Span { first: max(conflict.span.first, park.today), last: conflict.span.last }
      camps = route.camps_inside(conflict.gap).map(id => Text(park.camp(id).name))
      <li>
        <button
          class="plain"
          aria-label="{route.name}, {span.text()}"
          on.click={on.pick(span.first)}
        >
          <strong>{route.name}</strong>
          <span>{span.text()}</span>
          <small>"{locale.list(camps)} closed"</small>
        </button>
      </li>
    }
  </ul>
}
