// The table of trip times, with a row and a column for each floor.
import fields
import extra/data_table
import ./figures
import ./playback
import ./studio
import ./timetable
import ./trip

data Origin { floor: Size, name: Text }

Origin is fields.Fields

// A larger table takes so long to redraw that a drag would stutter, so it waits for the drag to
// end.
const max_live_floors = 16

live timed_shape = if studio.building.floors.size <= max_live_floors {
  studio.shape
} else {
  studio.kept.shape
}

live times = timetable.of(@timed_shape, studio.building)
live totals = @times.totals()

live origins = List.filled_by(studio.building.floors.size, floor => {
  Origin { floor, name: studio.building.floors[floor].name }
})

// A destination's column is known by its floor's place in the list.
live columns = [data_table.column("name", "From \\ to", sortable: false, width: 76)].list()
  + @origins.map(to => data_table.column("{to.floor}", to.name, width: 54, has_data: false))

fn show(from: Size, to: Size) {
  playback.choose(from, to)
  Window.scroll_into_view("trip")
}

pub view TripTimes() {
  live table =
    data_table.table(@origins.reversed(), from => "{from.floor}", @columns, is_paged: false)

  <section class="panel matrix">
    <header>
      <h2>"Trip times"</h2>
      <p class="muted">"In seconds. Choose one to see its curves."</p>
      <dl class="summary">
        <div><dt>"Average"</dt><dd>"{figures.seconds(@totals.average)} s"</dd></div>
        <div><dt>"Longest"</dt><dd>"{figures.seconds(@totals.longest)} s"</dd></div>
        <div>
          <dt>"Never reach full speed"</dt>
          <dd>"{@totals.trimmed} of {@totals.pairs.with_noun("pair")}"</dd>
        </div>
      </dl>
    </header>
    <data_table.Table
      table={@table}
      label="Trip times"
      class="pin-first"
      style.max-height="max(80vh, 30rem)"
      cards={false}
    >
      view cell(from, field) {
        if field.to_int() is some(to) {
          <Time from={from.floor} to={Size(to)}/>
        } else {
          {from.name}
        }
      }
    </data_table.Table>
    <p class="key">
      for kind in trip.Kind.all { <span class={kind.name}>{kind.label}</span> }
    </p>
  </section>
}

view Time(from: Size, to: Size) {
  live is_chosen = playback.route == (from, to)

  entry = @times.between(from, to) else return
  seconds = figures.brief_seconds(entry.duration)

  // The From and To fields reach the same trips, so the Tab key needn't stop at every cell.
  <button
    class="plain {entry.kind.name}"
    tabindex={if @is_chosen { 0 } else { -1 }}
    aria-label="{@origins[from].name} to {@origins[to].name}"
    aria-description="{seconds} s. {entry.kind.label}."
    aria-pressed={@is_chosen}
    style.--share="{100 * entry.duration / @totals.longest}%"
    on.click={show(from, to)}
  >
    {seconds}
  </button>
}
