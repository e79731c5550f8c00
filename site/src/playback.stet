// The journey that's on show, and how far through it the car is.
import ./journey { Journey }
import ./motion
import ./presses { Press }
import ./ride { Ride }
import ./studio

pub table Rate | label: Str | factor: F64 {
  slow         | "¼×"       | 0.25
  real         | "1×"       | 1.0
  fast         | "4×"       | 4.0
}

// An end of the trip is remembered both ways, so it outlasts a new name or a new place in the list.
data End { name: Text, floor: Size }

var chosen = (End { name: "G", floor: 2 }, End { name: "6", floor: 9 })
var clock: Size = 0
var presses_made = List<Press>()
pub var is_playing = false
pub var rate = Rate.real

pub live route: (Size, Size) = {
  (from, to) = (locate(@chosen.0), locate(@chosen.1))
  if from == to { (0, studio.building.top()) } else { (from, to) }
}

fn locate(end: End) -> Size {
  named = studio.building.floors.find_where(floor => floor.name == end.name)
  named else min(end.floor, studio.building.top())
}

fn end_at(floor: Size) -> End { End { name: studio.building.floors[floor].name, floor } }

// The ride between the two ends, with no stop on the way.
pub live direct = Ride(studio.shape, studio.building, @route.0, @route.1)

live nonstop = Journey(@direct, studio.door_times)

// Winding the clock back to before a press takes it back, until the clock gets there again.
live heard_count = @presses_made.count(it => it.time <= @clock)
live outcome = presses.replay(@nonstop, @presses_made[..@heard_count])
pub live verdicts = @outcome.verdicts
pub live current = @outcome.journey
pub live stops = @current.stops()
pub live last_moments = @current.last_moments()

// The clock has room for every journey that winding it can show, or its scale would jump in a drag.
pub live span = presses.replay(@nonstop, @presses_made).longest()

// All times are in milliseconds since the car first set off.
pub live now: Size = min(@clock, @span)
pub live has_arrived = @now >= @current.duration()
pub live is_under_way = @now > 0 and not @has_arrived

live flight_index = @current.flight_at(@now)
pub live flight = @current.flights[@flight_index]
pub live is_moving = @flight.sets_off < @now < @flight.arrives

live path = motion.of(@flight.ride.trip)
pub live car = @path.at(F64(@now - @flight.sets_off) / 1000.0)
pub live car_height = @flight.ride.height_after(@car.distance * 1000.0)
pub live nearest_stop = @flight.ride.height_after(F64(@flight.nearest_stop(@now)))

// The doors take no time at either end, where the car waits with them open.
pub live door_gap = if @is_under_way { motion.door_gap(@current, @now) } else { 1.0 }

fn is_at_rest_at(floor: Size) -> Bool {
  (@car.speed, @car.acceleration, @car.jerk) == (0.0, 0.0, 0.0)
    and @car_height.is_near(F64(studio.building.floors[floor].height), 1e-6)
}

// These are checked after every event of every page test, since no proof covers the handlers.
tested claim @flight.ride.trip.shape == studio.shape
  and @flight.ride.building == studio.building
  and @current.doors == studio.door_times

tested claim @door_gap == 0.0 or is_at_rest_at(@flight.ride.from) or @has_arrived
tested claim if @has_arrived { is_at_rest_at(@route.1) }

tested claim every stop in @stops {
  if stop.arrives <= @now <= stop.leaves { is_at_rest_at(stop.floor) }
}

// A press that came before an earlier one would change what the car had already done.
tested claim every later in 1..@presses_made.size {
  @presses_made[later - 1].time <= @presses_made[later].time
}

tested claim @current.duration() <= @span
tested claim every verdict in @verdicts { verdict.press.time <= @clock }
tested claim every verdict in @verdicts { verdict.press.time < @current.duration() }

// Nothing else forgets all the presses. It happens on a replay, when a late call is tried, when the
// lineup of floors changes, and when a trip is chosen, as one is whenever a design is opened.
fn start_over() {
  @presses_made.clear()
  seek(0)
}

// A press knows its floor by its place in the list, so in a new lineup it could be at another.
task follow_lineup {
  restart on studio.lineup

  start_over()
}

pub fn choose(from: Size, to: Size) {
  @chosen = (end_at(from), end_at(to))
  start_over()
}

pub fn choose_bottom_to_top() { choose(0, studio.building.top()) }

// Choosing the floor that's at the other end turns the trip around.
pub fn choose_from(floor: Size) {
  choose(floor, if floor == @route.1 { @route.0 } else { @route.1 })
}

pub fn choose_to(floor: Size) {
  choose(if floor == @route.0 { @route.1 } else { @route.0 }, floor)
}

// A floor's button makes a late call or cancels one during a journey, and otherwise sends the car
// there.
pub fn press(floor: Size) {
  if @is_under_way {
    @presses_made = presses.with_press(@presses_made, Press { floor, time: @now }, @current)
    return
  }

  standing_at = if @has_arrived { @direct.to } else { @direct.from }
  if floor == standing_at { return }
  choose(standing_at, floor)
  @is_playing = true
}

// Makes this call and no other.
pub fn try_call(floor: Size, time: Int) {
  start_over()
  seek(time)
  press(floor)
}

pub fn seek(time: Int) {
  @is_playing = false
  @clock = time.clamp(0, @span)
}

pub fn toggle() {
  if @has_arrived { start_over() }
  @is_playing = not @is_playing
}

pub fn set_rate(choice: Rate) { @rate = choice }

// An end outlasts a change to its name or its place but not to both, so each edit refreshes it.
task follow_ends {
  restart on studio.building

  @chosen = (end_at(@route.0), end_at(@route.1))
}

task play {
  run while @is_playing

  var last_frame = await Window.next_frame(), owed = 0.0
  while not @has_arrived {
    frame = await Window.next_frame()

    // A change may have just ended the trip. Winding the clock back to its end would lose presses.
    if @has_arrived { break }

    // A hidden tab gets no frames, so a long gap counts as a short one.
    owed += min(frame - last_frame, 250.0) * @rate.factor
    last_frame = frame
    @clock = min(@now + owed.floor().to_int_clamped(0), @current.duration())
    owed -= owed.floor()
  }

  @is_playing = false
}
