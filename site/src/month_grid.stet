// A month as a timeline, with a row for each trail and one for each camp that's closed in it.
import icons { Icon }
import locale
import time
import ../../share/closure { Closure }
import ../../share/closure_part { parts_of, Version }
import ../../share/conflicts { Conflict }
import ../../share/days { Day, Span }
import ../../share/park { Camp, Park, Trail }

// Chooses a month, and counts the days in each that have an unusable trail.
pub view YearStrip(conflicts: [Conflict], day: Day, today: Day, on.pick: Day) {
  live shown = days.date(day).year_month()

  fn pick(month: time.YearMonth?) {
    span = Span.of_month(month else return)
    on.pick(if span.has(today) { today } else { span.first })
  }

  <div class="year" role="group" aria-label="Months">
    <div class="year-name">
      <button
        class="ghost icon small"
        aria-label="Year before"
        on.click={pick(@shown.plus_months(-12))}
      >
        <Icon name={icons.chevron_left}/>
      </button>
      <strong>"{@shown.year}"</strong>
      <button
        class="ghost icon small"
        aria-label="Year after"
        on.click={pick(@shown.plus_months(12))}
      >
        <Icon name={icons.chevron_right}/>
      </button>
    </div>
    for number in 1..=12 {
      month = time.YearMonth { year: @shown.year, month: number }
      bad_days =
        Span.of_month(month).days().count(it => conflicts.any(conflict => conflict.span.has(it)))
      summary = if bad_days == 0 {
        "no gaps"
      } else {
        "gaps on {bad_days.with_noun("day", "days")}"
      }
      <button
        class="plain month"
        aria-label="{locale.month_name(number)}: {summary}"
        data-tip={summary}
        aria-pressed={month == @shown}
        on.click={pick(month)}
      >
        {locale.month_name(number, short: true)}
        if bad_days > 0 { <span class="count">"{bad_days}"</span> }
      </button>
    }
  </div>
}

pub view MonthGrid(
  park: Park,
  closures: [Closure],
  conflicts: [Conflict],
  day: Day,
  is_staff: Bool,
  on.pick: Day,
) {
  live month = Span.of_month(days.date(day).year_month())
  live current = closures.filter(closure => closure.touches(@month))
  live closed_camps = park.camps.filter(camp => @current.any(closure => closure.camp_id == camp.id))

  <div class="grid" style.--days="{@month.nights()}" style.--chosen="{day - @month.first}">
    <div class="line">
      <h2>{locale.date(days.date(day), :month_and_year)}</h2>
      <div class="track">
        for each_day in @month.days() {
          <DayButton
            day={each_day}
            is_today={each_day == park.today}
            aria-pressed={each_day == day}
            on.click={on.pick(each_day)}
          />
        }
      </div>
    </div>
    for trail in park.trails {
      <TrailLine
        trail={trail}
        conflicts={conflicts}
        month={@month}
        today={park.today}
        on.pick={on.pick(value)}
      />
    }
    for district in park.districts {
      camps = @closed_camps.filter(camp => camp.district_id == district.id)
      if camps.is_empty() { continue }
      <h3>{district.name}</h3>
      for camp in camps {
        <CampLine
          is_staff={is_staff}
          camp={camp}
          closures={@current}
          conflicts={conflicts}
          month={@month}
        />
      }
    }
  </div>
  if @closed_camps.is_empty() { <p class="muted">"No camp is closed this month."</p> }
}

view DayButton(day: Day, is_today: Bool, ...button) {
  live date = days.date(day)

  <button
    class="plain day"
    class.monday={@date.weekday() == 1}
    aria-label={days.text(day)}
    aria-current={if is_today { "date" }}
    ...
  >
    <small>{locale.weekday_name(@date.weekday(), short: true).first_bytes(2)}</small>
    <span>"{@date.day}"</span>
  </button>
}

view TrailLine(trail: Trail, conflicts: [Conflict], month: Span, today: Day, on.pick: Day) {
  live own =
    conflicts.filter(conflict => conflict.trail_id == trail.id and conflict.span.overlaps(month))

  <div class="line">
    <strong class="label">{trail.route.name}</strong>
    <div class="track">
      for day in month.days() {
        is_unusable = @own.any(conflict => conflict.span.has(day))
        label = "{trail.route.name}, {days.month_and_day(day)}: {if is_unusable { "unusable" } else { "usable" }}"

        // The row of dates above does the same job for the keyboard.
        <button
          class="plain cell"
          class.unusable={is_unusable}
          class.past={day < today}
          tabindex="-1"
          aria-label={label}
          data-tip={label}
          on.click={on.pick(day)}
        >
          if is_unusable { <Icon name={icons.x}/> }
        </button>
      }
    </div>
  </div>
}

view CampLine(camp: Camp, closures: [Closure], conflicts: [Conflict], month: Span, is_staff: Bool) {
  <div class="line">
    <span class="label">{camp.name}</span>
    <div class="track bars">
      parts = closures.filter(it => it.camp_id == camp.id).flat_map(it => parts_of(it))
      for part in parts {
        for i, version in part.versions if version.terms.span().overlaps(month) key i {
          <Bar
            is_staff={is_staff}
            camp={camp}
            closure_id={part.closure_id}
            version={version}
            month={month}
            is_blamed={is_blamed(part.closure_id, version.terms.span(), conflicts)}
          />
        }
      }
    </div>
  </div>
}

fn is_blamed(closure_id: Str, span: Span, conflicts: [Conflict]) -> Bool {
  conflicts.any(conflict => conflict.span.overlaps(span) and conflict.closure_ids.has(closure_id))
}

view Bar(
  camp: Camp,
  closure_id: Str,
  version: Version,
  month: Span,
  is_blamed: Bool,
  is_staff: Bool,
) {
  live span = version.terms.span()
  live column = max(@span.first, month.first) - month.first + 1
  live width = min(@span.last, month.last) - max(@span.first, month.first) + 1
  live label = "{camp.name}, {@span.text()}: {version.standing.label}"

  // A visitor has no closure's own screen, so their link shows its first night in this month.
  live link: Href = if is_staff {
    "/closures/{closure_id}"
  } else {
    "/?date={days.date(max(@span.first, month.first))}"
  }

  <a
    href={@link}
    class="bar"
    class.published={version.standing is not :planned}
    class.dropped={version.standing is :dropped}
    class.blamed={is_blamed}
    class.begun={@span.first < month.first}
    class.goes-on={@span.last > month.last}
    style.grid-column="{@column} / span {@width}"
    aria-label={@label}
    data-tip={@label}
  >
    if is_blamed { <Icon name={icons.triangle_alert}/> }
    <span>{version.terms.reason}</span>
  </a>
}

pub view Legend(is_staff: Bool) {
  <ul class="legend" aria-label="Key">
    <li><span class="cell"></span>"Trail usable"</li>
    <li><span class="cell unusable"><Icon name={icons.x}/></span>"Trail unusable"</li>
    <li>
      <span class="bar published"></span>if is_staff { "Published" } else { "Camp closed" }
    </li>
    if is_staff {
      <li><span class="bar"></span>"Not published"</li>
      <li><span class="bar published dropped"></span>"Published, but no longer planned"</li>
    }
    <li>
      <span class="bar published blamed"><Icon name={icons.triangle_alert}/></span>
      "Helps cause a gap"
    </li>
  </ul>
}
