// The table of last moments, for each floor that the direct trip passes.
import fields
import extra/data_table
import ./figures
import ./flight { Flight, LastMoment }
import ./journey
import ./motion
import ./playback
import ./studio

data Row { floor: Size, name: Text, time: Int, away: Int, speed: F64, arrives: Int, costs: Int }

Row is fields.Fields

const columns = [
  data_table.column("name", "Floor", sortable: false),
  data_table.column("time", "Call by (s)", sortable: false),
  data_table.column("away", "To go (mm)", sortable: false),
  data_table.column("speed", "Speed (m/s)", sortable: false),
  data_table.column("arrives", "Arrives (s)", sortable: false),
  data_table.column("costs", "Costs (s)", sortable: false),
]

live floors = playback.direct.building.floors

fn row_for(moment: LastMoment) -> Row {
  car = motion.car_at(moment.flight, moment.time)
  Row {
    floor: moment.floor,
    name: @floors[moment.floor].name,
    time: moment.time,
    away: moment.flight.ride.trip.distance - (car.distance * 1000.0).round().to_int_clamped(),
    speed: car.speed,
    arrives: moment.flight.arrives,
    costs: journey.cost_of_stop(playback.direct, studio.door_times, moment.floor),
  }
}

fn try_call(row: Row) {
  playback.try_call(row.floor, row.time)
  Window.scroll_into_view("trip")
}

pub view LateCalls() {
  live rows = Flight(playback.direct, 0).last_moments().map(moment => row_for(moment))
  live table = data_table.table(@rows, row => "{row.floor}", columns, is_paged: false)

  <section class="panel sheet late-calls">
    <header>
      <h2>"Late calls"</h2>
      <p class="muted">
        "From {@floors[playback.direct.from].name} to {@floors[playback.direct.to].name}"
      </p>
    </header>
    <data_table.Table
      table={@table}
      label="Late calls"
      empty="This trip passes no floors. Choose a longer one."
      cards={false}
    >
      view cell(row, field) {
        match field {
          "name" => <b>{row.name}</b>
          "time" => {
            <button
              class="link"
              aria-label="Call {row.name} at the last moment"
              on.click={try_call(row)}
            >
              {figures.seconds(row.time)}
            </button>
          }
          "away" => "{row.away.with_commas()}"
          "speed" => "{row.speed.to_fixed(2)}"
          "arrives" => "{figures.seconds(row.arrives)}"
          else => "{figures.seconds(row.costs)}"
        }
      }
    </data_table.Table>
    <p class="muted note">
      "Times are from setting off. The distance to go and the speed are the car's at the last moment. "
      "The cost is how much later the car gets to its destination, if that's its only stop. "
      "Choose a time to make that call."
    </p>
  </section>
}
