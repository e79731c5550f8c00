// The building in section, to scale, with a button for each floor.
import ./axis { Axis }
import ./drawing { Stretched }
import ./figures
import ./journey { Stop }
import ./playback
import ./studio
import ./wording

const car_millimeters = 2300.0

live floors = studio.building.floors
live top_height = F64(@floors[@floors.size - 1].height)

// There's room above the top floor for the car and its pulley, and below the lowest for a pit.
live heights = Axis {
  from: @top_height * 1.05 + car_millimeters * 1.4,
  to: -0.03 * (@top_height + car_millimeters),
}

// Each button is level with its floor, unless that would crowd its neighbors. These are in percent.
live slabs = @floors.map(floor => @heights.percent(F64(floor.height)))
live button_size = min(5.5, 100.0 / F64(@floors.size))
live buttons = axis.spread(@slabs.reversed(), @button_size).reversed()

fn edit_floors() {
  Window.scroll_to("floors")
  Window.focus("floors")
}

pub view Shaft() {
  <section
    class="panel shaft"
    class.with-stops={not playback.stops.is_empty()}
    aria-label="Building"
  >
    <header>
      <h2>"Building"</h2>
      <button class="link end" on.click={edit_floors()}>"Edit floors"</button>
    </header>
    <div class="hoistway">
      <div class="section" style.min-height="{@floors.size * 16}px">
        <Drawing/>
        <Leaders/>
        <ol class="landings">
          for index, floor in reverse @floors key index {
            <Landing floor={index} name={floor.name}/>
          }
        </ol>
      </div>
    </div>
    <Advice/>
  </section>
}

view Advice() {
  live latest = playback.verdicts.last()

  <p
    class="advice"
    role="status"
    class.accepted={@latest?.answer.changes_stops == true}
    class.refused={@latest?.answer.is_too_late == true}
  >
    if @latest is some(verdict) {
      has_left =
        playback.stops.any(it => it.floor == verdict.press.floor and it.leaves < playback.now)
      {wording.advice(verdict, has_left)}
    } else if playback.is_under_way {
      "Press a floor to make a late call, and again to cancel it. The car can't stop inside the orange stretch."
    } else {
      "Press a floor to send the car. On the way, press another to make a late call, and again to cancel it."
    }
  </p>
}

view Drawing() {
  live car_at = @heights.percent(playback.car_height)
  live weight_at = @heights.percent(@top_height - playback.car_height)
  live car_size = @heights.percent(0.0) - @heights.percent(car_millimeters)

  <div class="tower" role="img" aria-label="The car in its shaft">
    for index, slab in @slabs key index { <div class="slab" style.top="{slab}%"></div> }
    <div class="well">
      if playback.is_moving {
        stop_at = @heights.percent(playback.nearest_stop)
        <div
          class="committed"
          style.top="{min(@car_at, stop_at)}%"
          style.height="{(@car_at - stop_at).abs()}%"
        ></div>
      }
      <div class="rope" style.height="{@car_at}%"></div>
      <div class="rope behind" style.height="{@weight_at}%"></div>
      <div class="pulley"></div>
      <div class="weight" style.top="{@weight_at}%" style.height="{@car_size * 0.7}%"></div>
      <div
        class="car"
        style.--open="{(playback.door_gap * 100.0).round_to(3)}%"
        style.top="{@car_at}%"
        style.height="{@car_size}%"
      >
        <svg viewBox="0 0 10 20" aria-hidden="true">
          <circle cx="5" cy="5.5" r="2"/>
          <path d="M2.4 10.5a2.6 2.6 0 0 1 5.2 0V14H6.8V20H3.2V14H2.4Z"/>
        </svg>
      </div>
    </div>
  </div>
}

// Joins each floor to its button.
view Leaders() {
  <div class="plot leaders">
    <svg aria-hidden="true">
      <Stretched>
        for index, slab in @slabs key index {
          button = @buttons[index]
          <path d="M0,{slab} C50,{slab} 50,{button} 100,{button}"/>
        }
      </Stretched>
    </svg>
  </div>
}

fn progress(stop: Stop) -> Text {
  if playback.now < stop.arrives { return "will stop" }
  if playback.now > stop.leaves { return "stopped" }
  "doors {playback.current.doors_at(playback.now)?.state else "shut"}"
}

view Landing(floor: Size, name: Str) {
  live is_destination = floor == playback.direct.to
  live stop = playback.stops.first_where(it => it.floor == floor)
  live last_moment = playback.last_moments.first_where(it => it.floor == floor)?.time

  <li
    class.destination={@is_destination}
    class.stop={@stop is not none}
    class.callable={@last_moment is some(time) and playback.now <= time}
    style.top="{@buttons.get(floor) else 0.0}%"
    style.height="{@button_size}%"
  >
    <button aria-label="Call at {name}" on.click={playback.press(floor)}>{name}</button>
    <span>
      if floor == playback.flight.ride.to {
        if playback.has_arrived { "arrived" } else { "next stop" }
      } else if @is_destination {
        "destination"
      } else if @stop is some(stop) {
        {progress(stop)}
      } else if floor == playback.direct.from {
        "start"
      } else if @last_moment is some(time) {
        if playback.now <= time { "call by {figures.seconds(time)} s" } else { "too late" }
      }
    </span>
  </li>
}
