// The notebook's page on how the map swells and shrinks each land.
import fields
import extra/data_table
import ./globe/atlas
import ./camera
import ./true_size

data Row { name: Text, area: F64, swelling: F64 }
Row is fields.Fields

pub view LandsPage() {
  live rows = atlas.world.lands.map(land => Row {
    name: land.name,
    area: land.area_km2 / 1e6,
    swelling: true_size.swelling_of(land, camera.through),
  })

  live columns = [
    data_table.column("name", "Land"),
    data_table.column("area", "Million km²", numeric: true),
    data_table.column("swelling", "Drawn at", numeric: true),
  ]
  live table = data_table.table(@rows, row => row.name, @columns, default_sort: "-area")

  <p>
    "No flat map is fair to every land. Choose one to roll it to the center, where it’s drawn near its true size."
  </p>
  <data_table.Table table={@table} label="Lands" cards={false}>
    view cell(row, field) {
      match field {
        "name" => <button class="link" on.click={center_on(row.name)}>{row.name}</button>
        "area" => "{row.area.to_fixed(1)}"
        else => "×{row.swelling.to_fixed(1)}"
      }
    }
  </data_table.Table>
}

fn center_on(name: Str) {
  if atlas.world.lands.first_where(land => land.name == name) is some(land) {
    camera.glide_to(true_size.turn_to_show(land))
  }
}
