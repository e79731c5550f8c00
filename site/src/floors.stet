// The table in which the floors are entered.
import fields
import icons { Icon }
import extra/data_table
import widgets/toasts
import ./building { Building, Refusal }
import ./entries { MillimetersField }
import ./studio

data Story { floor: Size, name: Text, rise: Int?, height: Int }

Story is fields.Fields

const columns = [
  data_table.column("name", "Floor", sortable: false),
  data_table.column("rise", "Rise (mm)", sortable: false),
  data_table.column("height", "Height (mm)", sortable: false),
  data_table.column("remove", "Remove", has_data: false),
]

live stories = List.filled_by(studio.building.floors.size, floor => {
  building.Floor { name, height } = studio.building.floors[floor]
  Story { floor, name, rise: studio.building.rise(floor), height }
})

// A change that's refused leaves the building as it was, and says why.
fn change(make: fn(Building) -> Building fails Refusal) {
  changed = make(studio.building) catch refusal {
    toasts.show(refusal.message, kind: :warning)
    return
  }

  studio.set_building(changed)
}

pub view Floors() {
  live table =
    data_table.table(@stories.reversed(), story => "{story.floor}", columns, is_paged: false)

  <section id="floors" class="panel sheet floors" tabindex="-1">
    <header>
      <h2>"Floors"</h2>
      <button class="small end" on.click={change(it => it.with_new_top())}>
        <Icon name={icons.plus}/>
        "Add a floor on top"
      </button>
    </header>
    <data_table.Table table={@table} label="Floors" cards={false}>
      view cell(story, field) { <Entry story={story} field={field}/> }
    </data_table.Table>
    <p class="muted note">
      "A rise is measured from the floor below, and changing it moves every floor above. "
      "Changing a height moves just that floor."
    </p>
  </section>
}

view Entry(story: Story, field: Str) {
  match field {
    "name" => <input
      aria-label="Name of {story.name}"
      value={story.name}
      on.change={change(it => it.with_name(story.floor, value))}
    />
    "remove" => <button
      class="ghost icon small"
      aria-label="Remove {story.name}"
      on.click={change(it => it.without(story.floor))}
    >
      <Icon name={icons.x}/>
    </button>
    "rise" => if story.rise is some(rise) {
      <MillimetersField
        aria-label="Rise to {story.name} in mm"
        amount={rise}
        on.enter={change(it => it.with_rise(story.floor, value))}
      />
    }
    else => <MillimetersField
      aria-label="Height of {story.name} in mm"
      disabled={story.floor == 0}
      amount={story.height}
      on.enter={change(it => it.with_height(story.floor, value))}
    />
  }
}
