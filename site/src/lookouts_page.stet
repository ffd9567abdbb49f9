// The notebook's page that compares her kept lookouts.
import fields
import extra/data_table
import ./globe/atlas
import ./globe/census { Census }
import ./fieldwork
import ./flocks_page { FlockList }
import ./keeping
import ./roster

pub view LookoutsPage() {
  live counted = Census(keeping.places, atlas.flights)

  if keeping.places.is_empty() {
    <p>
      "Click the map to post a lookout, and choose "
      <b>"Keep"</b>
      " on its card. You can keep {roster.capacity} on each planet, and compare them here."
    </p>
  } else {
    <p class="census">
      "Together they see "
      <b>"{@counted.seen_hawks.with_commas()} of {@counted.all_hawks.with_commas()}"</b>
      " hawks, in {@counted.seen_flocks} of {atlas.flights.size} flocks."
    </p>
    <Comparison counts={@counted.rows}/>
    <Unseen flights={@counted.unseen}/>
  }
}

data Row { lookout: Int, name: Text, hawks: Int, only_here: Int }
Row is fields.Fields

view Comparison(counts: [census.Row]) {
  live rows = counts.map(count => Row {
    lookout: count.lookout,
    name: keeping.kept.lookouts[count.lookout].name,
    hawks: count.hawks,
    only_here: count.only_here,
  })

  live columns = [
    data_table.column("name", "Lookout", sortable: false, cell_class: "wrap"),
    data_table.column("hawks", "Hawks", sortable: false, numeric: true),
    data_table.column("only_here", "Only here", sortable: false, numeric: true),
  ]
  live table = data_table.table(@rows, row => "{row.lookout}", @columns)

  <data_table.Table table={@table} class="comparison" label="Kept lookouts" cards={false}>
    view cell(row, field) {
      match field {
        "name" => <button class="link row-link" on.click={visit(row)}>{row.name}</button>
        "hawks" => "{row.hawks.with_commas()}"
        else => "{row.only_here.with_commas()}"
      }
    }
  </data_table.Table>
}

fn visit(row: Row) { fieldwork.visit(keeping.places[row.lookout]) }

view Unseen(flights: [Size]) {
  if flights.is_empty() {
    <p class="alert success">"Well done! Every flock on {atlas.world.name} is in sight."</p>
  } else {
    <h4>"Flocks that none of them sees"</h4>
    <FlockList class="unseen" flights={flights}/>
  }
}
