// A made-up tower, with residents who ride its cars. It writes the lines that its controllers would
// send, and keeps its own account of each wait. It shares no code with the server, which it checks.
import random

pub const controllers: List<Text> = ["hall", "a", "b"]

const top_floor = 25
const max_riders = 8  // Each is 10% of a car's load.

// How many residents set out, and how many come home, in each hour of the day.
const leaving = [
  2, 1, 1, 1, 3, 15, 70, 280, 300, 80, 50, 40, 45, 40, 35, 35, 40, 45, 50, 45, 30, 15, 8, 4,
]

const returning = [
  12, 5, 2, 1, 1, 3, 8, 12, 25, 35, 35, 40, 45, 50, 65, 80, 100, 150, 220, 170, 110, 80, 50, 25,
]

// A wait as the people on the landing would tell it. `going` is 1 for up and -1 for down.
pub data TrueWait {
  floor: Int,
  going: Int,
  pressed_at: Moment,
  answered_at: Moment,
  car: Text,
  times_left_behind: Int,
}

data Call { pressed_at: Moment, car_index: Int, times_left_behind: Int = 0 }

data Landing {
  destinations: List<Int> = [],  // One for each person, in the order that they came.
  call: Call? = none,
  open_until: Int = -1,
  // For a while after a full car has taken everyone, nobody comes. No record could tell them from
  // someone who was left behind.
  quiet_until: Int = -1,
}

data Car {
  name: Text,
  floor: Int = 1,
  going: Int = 1,
  destinations: List<Int> = [],
  opened_at: Moment? = none,
  is_moving: Bool = false,
  busy_until: Int = 0,
}

pub type Traffic {
  pub lines: List<Text> = [],
  pub readonly waits: List<TrueWait> = [],
  start: Moment,
  second: Int = 0,
  rng: random.Rng,
  numbers: Map<Text, Int> = Map(),
  cars: List<Car> = [Car { name: "a" }, Car { name: "b" }],
  landings: Map<(Int, Int), Landing> = Map(),
}

pub fn Traffic.new(start: Moment, seed: u64) -> Traffic { Traffic { start, rng: random.new(seed) } }

// Nobody comes in the first three minutes, so that the first waits have records before them.
pub fn Traffic.run(edit self, length: Duration) {
  for _ in 0..length.seconds() { @tick(has_arrivals: @second > 180) }
}

// Lets everyone get where they're going.
pub fn Traffic.wind_down(edit self) {
  while @landings.any((_, landing) => landing.call is not none) { @tick(has_arrivals: false) }
  for _ in 0..300 { @tick(has_arrivals: false) }
}

fn Traffic.now(self) -> Moment { @start + @second * 1s }

fn Traffic.tick(edit self, has_arrivals: Bool) {
  if @second % 30 == 0 {
    for controller in controllers { @report(controller, @now(), "BEAT") }
  }

  for index in 0..@cars.size { @step(index) }

  hour = (@now().seconds() / 3_600 + 9) % 24
  home = 2 + @rng.below(top_floor - 1)
  if has_arrivals and @rng.below(3_600) < leaving[hour] { @arrive(home, 1) }
  if has_arrivals and @rng.below(3_600) < returning[hour] { @arrive(1, home) }
  @second += 1
}

fn Traffic.report(edit self, controller: Str, at: Moment, event: Str) {
  edit number = @numbers.get_or_insert(controller, 0)
  number += 1
  @lines.push("{controller} {number} {at} {event}")
}

fn way(going: Int) -> Str {
  if going > 0 { "up" } else { "down" }
}

// ## People

fn Traffic.landing(edit self, floor: Int, going: Int) -> edit Landing {
  @landings.get_or_insert((floor, going), Landing {})
}

fn Traffic.arrive(edit self, floor: Int, destination: Int) {
  (going, second) = ((destination - floor).sign(), @second)
  edit landing = @landing(floor, going)
  if second <= landing.quiet_until { return }
  landing.destinations.push(destination)
  if second < landing.open_until { return }
  was_lit = landing.call is not none
  if not was_lit or @rng.below(3) == 0 { @press(floor, going, was_lit) }
}

// Each press gives the call to the car that seems nearest.
fn Traffic.press(edit self, floor: Int, going: Int, was_lit: Bool) {
  at = @now() + 500ms
  @report("hall", at, "PRESS {floor} {way(going)}{if was_lit { " lit" } else { "" }}")
  car_index = @cars.find_min_by(car => {
    is_on_the_way = car.going == going and (floor - car.floor) * going > 0
    (floor - car.floor).abs() + 2 * car.destinations.size + if is_on_the_way { 0 } else { 10 }
  }) else panic("the tower has cars")

  edit landing = @landing(floor, going)
  landing.call = Call { ..(landing.call else Call { pressed_at: at, car_index }), car_index }
}

// ## Cars

fn Traffic.step(edit self, index: Int) {
  var car = copy @cars[index]
  if @second < car.busy_until { return }
  if car.opened_at is some(opened_at) { return @close(index, opened_at) }

  calls = @landings.filter_map((key, landing) => if landing.call?.car_index == index {
    key
  } else {
    none
  })

  targets = car.destinations + calls.map(call => call.0)
  has_more_ahead = targets.any(floor => (floor - car.floor) * car.going > 0)
  if not has_more_ahead and not calls.has((car.floor, car.going)) { car.going = -car.going }

  is_called = calls.has((car.floor, car.going)) and car.destinations.size < max_riders
  if is_called or car.destinations.has(car.floor) {
    @open(edit car)
  } else if targets.is_empty() {
    car.is_moving = false
  } else {
    if car.is_moving {
      @report(car.name, @now(), "PASS {car.floor} {way(car.going)} {car.load()}")
    }

    car = Car { ..car, floor: car.floor + car.going, is_moving: true, busy_until: @second + 2 }
  }

  @cars[index] = car
}

fn Car.load(self) -> Int { 10 * @destinations.size }

// A car waits its turn if the other is open at that landing.
fn Traffic.open(edit self, edit car: Car) {
  if @second <= @landing(car.floor, car.going).open_until { return }
  held_for = if @rng.below(60) == 0 { 20 + @rng.below(70) } else { 0 }
  floor = car.floor
  car.destinations.retain(destination => destination != floor)
  car = Car { ..car, opened_at: @now(), is_moving: false, busy_until: @second + 9 + held_for }
  @landing(car.floor, car.going).open_until = car.busy_until
  @report(car.name, @now(), "OPEN {car.floor} {way(car.going)}")
}

fn Traffic.close(edit self, index: Int, opened_at: Moment) {
  var car = Car { ..@cars[index], opened_at: none, busy_until: @second + 2 }
  var landing = copy @landing(car.floor, car.going)
  while car.destinations.size < max_riders and not landing.destinations.is_empty() {
    car.destinations.push(landing.destinations.remove(0))
  }

  is_anyone_left = not landing.destinations.is_empty()
  if is_anyone_left {
    if edit landing.call is some(call) { call.times_left_behind += 1 }
  } else if landing.call.take() is some(call) {
    @waits.push(TrueWait {
      floor: car.floor,
      going: car.going,
      pressed_at: call.pressed_at,
      answered_at: opened_at,
      car: car.name,
      times_left_behind: call.times_left_behind,
    })

    if car.destinations.size >= max_riders { landing.quiet_until = @second + 30 }
  }

  @report(car.name, @now(), "CLOSE {car.floor} {car.load()}")
  @landings[(car.floor, car.going)] = landing
  @cars[index] = car
  if is_anyone_left { @press(car.floor, car.going, was_lit: false) }
}
