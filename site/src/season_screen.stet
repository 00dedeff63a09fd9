// Where a ranger chooses the camps to rest in a season, and asks for their dates.
import editing { Draft }
import fields
import icons { Icon }
import extra/data_table
import extra/sortable { Sortable }
import ../../share/closure { Closure }
import ../../share/days { Span }
import ../../share/park { Park }
import ../../share/season { Need, Wish }
import ../../src/calendar
import ../../src/proposal { Proposal }
import ../../src/seasons { RestedCamp }
import ./layout { Shell }
import ./season_proposal { ProposalCard }
import ./terms_fields { entered_span, NightFields, ReasonField }

// A proposal, and the entries that it was made for.
data Answer { wish: Wish, proposal: Proposal }

view SeasonScreen() at "/season" in Shell {
  live camps = await Server.seasons.camps()
  live board = await Server.calendar.staff_board(none)
  var draft = Draft<Wish>.blank()
  var answer: Answer? = none
  live entered = @draft.value()
  live span = entered_span(@draft.first, @draft.last)

  task forget_old_dates {
    restart on @entered

    @answer = none
  }

  fn ask(wish: Wish) {
    @answer = none
    @answer = Answer { wish, proposal: await Server.seasons.propose(wish) }
  }

  <title>"Plan a season"</title>
  <hgroup>
    <h1>"Plan a season"</h1>
    <p>"Choose the camps to rest, and get dates for them all that leave no gap in any trail."</p>
  </hgroup>
  <form id="season" edits={edit @draft} key={1} on.submit={await ask(form)}>
    <div class="terms">
      <NightFields first={edit @draft.first} last={edit @draft.last}/>
      <ReasonField reason={edit @draft.reason}/>
    </div>
    <div class="choosing">
      <div class="stack">
        <h2>"Your camps, longest without rest first"</h2>
        <CampTable
          camps={@camps}
          closures={@board.closures}
          span={if @span is some(it) and it.first >= @board.park.today { it } else { none }}
          wish={edit @draft}
        />
      </div>
      <div class="card stack">
        <h2>"Chosen, in order of priority"</h2>
        <Priorities park={@board.park} camps={@camps} wish={edit @draft}/>
        if @span is some(it) {
          <p class="muted">"The season has {it.nights().with_noun("night", "nights")}."</p>
        }
        <button class.primary={@answer is none}>"Find dates"</button>
      </div>
    </div>
  </form>

  // The entries may have changed while the dates were on their way.
  if @answer is some(answer) and answer.wish == @entered {
    <ProposalCard board={@board} wish={answer.wish} proposal={answer.proposal}/>
  }
}

fn chosen_ids(wish: Draft<Wish>) -> List<Text> { wish.needs.map(need => need.camp_id.text()) }

// The camp goes above the first of those chosen that's below it in the list.
fn choose(edit wish: Draft<Wish>, camps: [RestedCamp], id: Text) {
  listed = camps.map(camp => camp.id)
  below = listed[listed.find(id) else 0..]
  var need = Draft<Need>.blank()
  need.camp_id.set(id)
  position = chosen_ids(wish).find_where(other => below.has(other)) else wish.needs.size
  wish.needs.insert(position, need)
}

fn drop(edit wish: Draft<Wish>, id: Str) { wish.needs.retain(need => need.camp_id.text() != id) }

data Row { id: Text, name: Text, last_rested: Text, planned: Text }

Row is fields.Fields

// The list's order is a priority, so its columns can't be sorted.
view CampTable(camps: [RestedCamp], closures: [Closure], span: Span?, edit wish: Draft<Wish>) {
  live chosen = chosen_ids(@wish)
  live rows = camps.map(camp => Row {
    id: camp.id,
    name: camp.name,
    last_rested: camp.last_rested.map(day => days.text(day)) else "Never",
    planned: span.map(
      it => season.planned_nights(closures, camp.id, it).with_noun("night", "nights")
    ) else "",
  })

  live columns = [
    data_table.column("name", "Camp", sortable: false, cell_class: "wrap"),
    data_table.column("last_rested", "Last rested", sortable: false),
    data_table.column("planned", "Already planned", sortable: false),
  ]

  live table = data_table.table(@rows, row => row.id, @columns)

  <data_table.Table table={@table} label="Camps" empty="Your district has no camps.">
    view cell(row, field) {
      match field {
        "name" => <label>
          <input
            type="checkbox"
            checked={@chosen.has(row.id)}
            on.change={
              if checked { choose(edit @wish, camps, row.id) } else { drop(edit @wish, row.id) }
            }
          />
          {row.name}
        </label>
        else => "{@table.cell_text(row, field)}"
      }
    }
  </data_table.Table>
  if @table.page_count > 1 { <data_table.Footer table={@table}/> }
}

view Priorities(park: Park, camps: [RestedCamp], edit wish: Draft<Wish>) {
  live chosen = chosen_ids(@wish)

  fn move(moved: sortable.Move<Text>) {
    need = @wish.needs.remove(moved.from.index)
    @wish.needs.insert(moved.to.index, need)
  }

  if @chosen.is_empty() { <p class="empty">"Tick up to {season.max_camps} camps."</p> }
  <Sortable
    items={@chosen}
    id={id => id}
    name={id => park.camp_name(id)}
    label="Chosen camps"
    by_handle_only
    on.move={move(value)}
  >
    view row(id) {
      i = @chosen.find(id) else return
      name = park.camp_name(id)
      <div class="need">
        <span class="camp">
          {name}
          if not camps.any(camp => camp.id == id) {
            <small class="danger">"No longer in your district"</small>
          }
        </span>
        <div>
          <span class="input">
            <input
              aria-label="Nights for {name}"
              inputmode="numeric"
              value={edit @wish.needs[i].nights}
              required
            />
            <span>"nights"</span>
          </span>
        </div>
        <button
          type="button"
          class="ghost icon"
          aria-label="Take out {name}"
          on.click={drop(edit @wish, id)}
        >
          <Icon name={icons.x}/>
        </button>
      </div>
    }
  </Sortable>
}
