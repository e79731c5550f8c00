// Choosing a trip and playing it.
import icons { Icon }
import ./figures
import ./motion
import ./playback { Rate }
import ./studio

pub view Controls() {
  <header class="controls">
    <h2>"Trip"</h2>
    <FloorChoice label="From" floor={playback.direct.from} on.choose={playback.choose_from(value)}/>
    <FloorChoice label="To" floor={playback.direct.to} on.choose={playback.choose_to(value)}/>
    <button class="primary run" on.click={playback.toggle()}>
      if playback.is_playing {
        <Icon name={icons.pause}/>
        "Pause"
      } else if playback.has_arrived {
        <Icon name={icons.rotate_ccw}/>
        "Replay"
      } else {
        <Icon name={icons.play}/>
        "Run"
      }
    </button>
    <div class="segmented" role="group" aria-label="Playback speed">
      for rate in Rate.all {
        <button aria-pressed={rate == playback.rate} on.click={playback.set_rate(rate)}>
          {rate.label}
        </button>
      }
    </div>
    <Summary/>
  </header>
}

view FloorChoice(label: Str, floor: Size, on.choose: Size) {
  <label>
    {label}
    <select aria-label={label} value={floor} on.change={on.choose(value)}>
      for index, choice in reverse studio.building.floors key index {
        <option value="{index}">{choice.name}</option>
      }
    </select>
  </label>
}

view Summary() {
  live trip = playback.direct.trip
  live top_speed = playback.current.flights.map(it => motion.top_speed(it.ride.trip)).max()
    else panic("a journey has a flight")

  <dl class="summary">
    <div><dt>"Time"</dt><dd>"{figures.seconds(playback.current.duration())} s"</dd></div>
    <div><dt>"Distance"</dt><dd>"{@trip.distance.with_commas()} mm"</dd></div>
    <div><dt>"Top speed"</dt><dd>"{@top_speed.to_fixed(2)} m/s"</dd></div>
    if playback.stops.is_empty() {
      <div><dt>"Fit"</dt><dd class="kind {@trip.kind().name}">{@trip.kind().label}</dd></div>
    } else {
      <div><dt>"Stops cost"</dt><dd>"{figures.seconds(playback.current.cost())} s"</dd></div>
    }
  </dl>
}
