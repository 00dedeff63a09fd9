// Where a ranger chooses the camps to rest in a season.
import fields
import extra/data_table { DataTable }
import ../../share/days
import ../../src/seasons { RestedCamp }
import ./layout { Shell }

view SeasonScreen() at "/season" in Shell {
  live camps = await Server.seasons.camps()

  <title>"Plan a season"</title>
  <hgroup>
    <h1>"Plan a season"</h1>
    <p>"Your district's camps, with the longest without rest first."</p>
  </hgroup>
  <CampTable camps={@camps}/>
}

data Row { id: Text, name: Text, last_rested: Text }

Row is fields.Fields

// The list's order is a priority, so its columns can't be sorted.
view CampTable(camps: [RestedCamp]) {
  live rows = camps.map(camp => Row {
    id: camp.id,
    name: camp.name,
    last_rested: camp.last_rested.map(day => days.text(day)) else "Never",
  })

  live columns = [
    data_table.column("name", "Camp", sortable: false),
    data_table.column("last_rested", "Last rested", sortable: false),
  ]

  live table = data_table.table(@rows, row => row.id, @columns)

  <DataTable table={@table} label="Camps" empty="Your district has no camps."/>
}
