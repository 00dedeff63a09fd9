// Every closure in a table. Visitors get just the published ones.
import fields
import icons { Icon }
import time
import extra/data_table { DataTable }
import ../../share/closure { Status }
import ../../share/closure_part { ClosurePart, parts_of }
import ../../share/conflicts { Conflict }
import ../../share/park { Park }
import ../../src/account
import ../../src/calendar
import ./closure_views { StatusBadge }
import ./gap_views { trail_names }
import ./layout { Shell }

data Row {
  part_id: Text,
  closure_id: Text,
  camp: Text,
  district: Text,
  first: time.Date,
  nights: Int,
  dates: Text,
  reason: Text,
  breaks: Text,
  status: Status,
}

Row is fields.Fields

fn row_of(park: Park, found: [Conflict], part: ClosurePart) -> Row {
  (camp, terms) = (park.camp(part.camp_id), part.terms())
  Row {
    part_id: part.part_id,
    closure_id: part.closure_id,
    camp: camp.name,
    district: park.district_name(camp.district_id),
    first: terms.first,
    nights: terms.span().nights(),
    dates: terms.span().text(),
    reason: terms.reason,
    breaks: trail_names(
      park,
      found.filter(it => it.closure_ids.has(part.closure_id) and part.touches(it.span)),
    ),
    status: part.status,
  }
}

fn columns_for(is_staff: Bool) -> List<data_table.Column> {
  var columns: List<data_table.Column> = [
    data_table.column("camp", "Camp"),
    data_table.column("district", "District", filter: true),
    data_table.column("first", "Dates", also_shows: ["dates"]),
    data_table.column("nights", "Nights"),
    data_table.column("reason", "Reason", cell_class: "wrap"),
    data_table.column("breaks", "Leaves a gap in", cell_class: "wrap"),
  ]

  statuses =
    Status.all.map(status => data_table.FilterOption { value: status.name, label: status.label })
  if is_staff {
    columns.push(data_table.column("status", "Status", options: statuses))
  }

  columns
}

view ClosuresScreen(edit past: Bool = false) at "/closures" in Shell {
  live board = await Server.calendar.board(if @past { 0 } else { none }, false)
  live me = await Server.account.me()
  live is_staff = @me?.sees_plans == true
  live from = if @past { @board.since } else { @board.park.today }
  live found = conflicts.in_park(@board.park, @board.closures, @from)
  live rows = @board.closures
    .flat_map(closure => parts_of(closure))
    .filter(part => not part.ends_before(@from))
    .map(part => row_of(@board.park, @found, part))
  live table =
    data_table.table(@rows, row => row.part_id, columns_for(@is_staff), default_sort: "first")

  <title>"Closures"</title>
  <header>
    <h1>"Closures"</h1>
    if @me?.camp_ids.is_empty() == false {
      <a class="button" href="/season"><Icon name={icons.sprout}/>"Plan a season"</a>
      <a class="button primary" href="/plan"><Icon name={icons.plus}/>"Plan a closure"</a>
    }
  </header>
  <DataTable table={@table} label="Closures" empty="No camp is due to be closed.">
    view filters() {
      <label><input type="checkbox" checked={edit @past}/>"Include past closures"</label>
    }
    view cell(row, field) {
      match field {
        "camp" if @is_staff => <a class="row-link" href="/closures/{row.closure_id}">{row.camp}</a>
        "camp" => <a class="row-link" href="/?date={row.first}">{row.camp}</a>
        "first" => "{row.dates}"
        "breaks" if row.breaks.is_empty() => <span class="muted">"No trail"</span>
        "breaks" => <span class="danger">{row.breaks}</span>
        "status" => <StatusBadge status={row.status}/>
        else => "{@table.cell_text(row, field)}"
      }
    }
  </DataTable>
}
