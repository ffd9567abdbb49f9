// The notebook's table and lists of flocks, and the card that explains one flock's detour.
import fields
import icons { Icon }
import extra/data_table
import ./globe/airways
import ./globe/atlas
import ./camera
import ./following
import ./lens
import ./globe/migration { Flight }

data Row { name: Text, hawks: Int, detour: Int }
Row is fields.Fields

pub view FlocksPage() {
  live rows = atlas.flights.map(flight => {
    Row { name: flight.flock.name, hawks: flight.flock.hawks, detour: flight.detour_km() }
  })

  live columns = [
    data_table.column("name", "Flock"),
    data_table.column("hawks", "Hawks", numeric: true),
    data_table.column("detour", "Detour", numeric: true),
  ]
  live table = data_table.table(@rows, row => row.name, @columns, default_sort: "-detour")

  <p>"Choose a flock to see why it goes the long way round."</p>
  <data_table.Table table={@table} label="Flocks" cards={false}>
    view cell(row, field) {
      match field {
        "name" => <button class="link" on.click={follow(row.name)}>{row.name}</button>
        "hawks" => "{row.hawks.with_commas()}"
        else => "{row.detour.with_commas()} km"
      }
    }
  </data_table.Table>
}

fn follow(name: Str) {
  following.start(atlas.world.flocks.first_where(flock => flock.name == name) else return)
}

// Some flocks and their sizes, each of which can be followed. They're given by their positions
// among the planet's flights.
pub view FlockList(flights: [Size], ...ul) {
  <ul ...>
    for i in flights {
      flock = atlas.flights[i].flock
      <li>
        <button class="link name" on.click={following.start(flock)}>{flock.name}</button>
        <span class="number">{flock.hawks.with_commas()}</span>
      </li>
    }
  </ul>
}

pub view FlockCard(flight: Flight) {
  flock = flight.flock
  (_, water_km) =
    airways.measure(atlas.world.terrain.height, flock.summer.place, flock.winter.place)
  straight_km = flight.beeline_km()
  longest_km = max(flight.km(), straight_km)

  <section class="flock" aria-label="Flock">
    <header>
      <hgroup>
        <h3>{flock.name}</h3>
        <p class="muted">
          "{flock.hawks.with_commas()} birds, from {flock.summer.land} to {flock.winter.land}"
        </p>
      </hgroup>
      <button class="ghost icon small" aria-label="Stop following" on.click={following.stop()}>
        <Icon name={icons.x}/>
      </button>
    </header>
    <Journey
      title="Their route"
      km={flight.km()}
      water_km={flight.water_km()}
      longest_km={longest_km}
    />
    <Journey title="Dashed beeline" km={straight_km} water_km={water_km} longest_km={longest_km}/>
    <div class="row">
      <button class="primary" on.click={camera.glide_to(lens.along(flight.track))}>
        <Icon name={icons.move_horizontal}/>"Straighten it out"
      </button>
    </div>
  </section>
}

view Journey(title: Str, km: Int, water_km: Int, longest_km: Int) {
  whole = F64(max(longest_km, 1))

  <div class="journey">
    <b>{title}</b>
    <span>"{km.with_commas()} km, {water_km.with_commas()} over water"</span>
    <div class="bar">
      <div class="dry" style.width="{F64(km - water_km) * 100.0 / whole}%"></div>
      <div class="wet" style.width="{F64(water_km) * 100.0 / whole}%"></div>
    </div>
  </div>
}
