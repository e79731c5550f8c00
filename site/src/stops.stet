// The list of the journey's stops.
import fields
import extra/data_table
import ./figures
import ./playback

data Row { name: Text, arrives: Int, leaves: Int }

Row is fields.Fields

const columns = [
  data_table.column("name", "Floor", sortable: false),
  data_table.column("arrives", "Arrives (s)", sortable: false),
  data_table.column("leaves", "Leaves (s)", sortable: false),
]

// A long list is cut into tables, which go side by side where there's room.
const rows_per_table = 13

live floors = playback.direct.building.floors

live rows = playback.stops.map(stop => Row {
  name: @floors[stop.floor].name,
  arrives: stop.arrives,
  leaves: stop.leaves,
})

pub view Stops() {
  if @rows.is_empty() { return }

  <section class="panel sheet stops">
    <header>
      <h2>"Stops"</h2>
      <p class="muted">
        "{@rows.size.with_noun("stop")} on the way from {@floors[playback.direct.from].name} "
        "to {@floors[playback.direct.to].name}"
      </p>
    </header>
    <div class="tables">
      for index, part in @rows.chunks(rows_per_table) key index { <StopTable rows={part.list()}/> }
    </div>
  </section>
}

view StopTable(rows: List<Row>) {
  live table = data_table.table(rows, row => row.name, columns, is_paged: false)

  <data_table.Table table={@table} label="Stops" cards={false}>
    view cell(row, field) {
      match field {
        "name" => <b>{row.name}</b>
        "arrives" => "{figures.seconds(row.arrives)}"
        else => "{figures.seconds(row.leaves)}"
      }
    }
  </data_table.Table>
}
