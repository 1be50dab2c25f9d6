// Draws stories at random, for the tests that take a seed.
import random

// Three cars bunch around floor 12, mostly full and mostly going down, and often stand open there
// together. If they take turns, they open for the down button one at a time, never the same one
// twice running, and don't turn round. Apart from beats, no two records have the same time.
pub fn bunched_story(seed: u64, takes_turns: Bool = false) -> List<Text> {
  cars: List<Text> = ["a", "b", "c"]
  places: List<Text> = ["12 down", "12 down", "12 down", "12 down", "12 up", "12 idle", "3 up"]
  var rng = random.new(seed), story = List<Text>(), open_at = Map<Text, Text>(), now = 0
  var last_car = "", lit = Set<Text>()
  for step in 0..400 {
    if step % 3 == 0 { story += (cars + ["hall"]).map(name => "{now} {name} BEAT") }
    now += 1 + rng.below(if rng.below(4) == 0 { 20 } else { 6 })
    (car, place) = (cars[rng.below(cars.size)], places[rng.below(places.size)])
    (way, load) =
      (if rng.below(5) == 0 { "up" } else { "down" }, [30, 79, 80, 90, 90][rng.below(5)])
    is_out_of_turn = place == "12 down" and (car == last_car or open_at.get(last_car) == place)
    if rng.below(6) == 0 {
      story.push("{now} hall PRESS 12 {way}{if lit.add("12 {way}") { "" } else { " lit" }}")
    } else if open_at.get(car) == "12 down" and rng.below(12) == 0 and not takes_turns {
      story.push("{now} {car} OPEN 12 up")
      open_at[car] = "12 up"
      lit.swap_remove("12 up")
    } else if open_at.swap_remove(car) is some(stop) {
      story.push("{now} {car} CLOSE {stop.cut(' ').0} {load}")
      if load < 80 { lit.swap_remove(stop) }
    } else if rng.below(2) == 0 or (takes_turns and is_out_of_turn) {
      story.push("{now} {car} PASS 12 {way} {load}")
    } else {
      story.push("{now} {car} OPEN {place}")
      open_at[car] = place
      lit.swap_remove(place)
      if place == "12 down" { last_car = car }
    }
  }

  for car, stop in open_at {
    now += 1
    story.push("{now} {car} CLOSE {stop.cut(' ').0} 0")
  }

  story + (cars + ["hall"]).map(name => "{now + 60} {name} BEAT")
}

// Three cars serve floor 12 at a quiet time, so that nothing may happen there for 30 seconds, or
// for just about that long. They often turn round or go idle, and any press may be marked lit. If
// they take turns, they open for the down button one at a time, and a full one doesn't come
// straight back. If it's troubled, calls are canceled, and cars go out of service, where they
// repeat that or fall silent, and may restart.
pub fn quiet_story(seed: u64, takes_turns: Bool = false, is_troubled: Bool = false) -> List<Text> {
  (cars, ways): (List<Text>, List<Text>) = (["a", "b", "c"], ["down", "down", "up", "idle"])
  var rng = random.new(seed), story = List<Text>(), open_at = Map<Text, Text>(), now = 0
  var last_full = "", out = Set<Text>()
  for _ in 0..300 {
    for name in cars + ["hall"] {
      if not out.has(name) {
        story.push("{now} {name} BEAT")
      } else if rng.below(3) == 0 {
        story.push("{now} {name} OUT")
      }
    }

    now += [1 + rng.below(5), 1 + rng.below(5), 29 + rng.below(3), 1 + rng.below(90)][rng.below(4)]
    (car, way, load) = (cars[rng.below(3)], ways[rng.below(4)], [30, 90, 90][rng.below(3)])
    place = if open_at.get(car)?.cut(' ').0 == "3" { "3 {way}" } else { "12 {way}" }
    is_out_of_turn =
      place == "12 down" and (car == last_full or open_at.any((_, it) => it == place))
    if is_troubled and rng.below(7) == 0 {
      story.push("{now} {[car, "hall"][rng.below(2)]} CANCEL 12 down")
    } else if is_troubled and rng.below(12) == 0 {
      story.push("{now} {car} OUT")
      out.add(car)
      open_at.swap_remove(car)
    } else if out.swap_remove(car) {
      event = ["BEAT", "CLOSE 12 {load}", "PASS 12 down {load}"][rng.below(3)]
      story.push("{now} {car} {event}{["", " FIRST"][rng.below(2)]}")
    } else if rng.below(4) == 0 {
      story.push("{now} hall PRESS 12 down{if rng.below(3) == 0 { " lit" } else { "" }}")
    } else if open_at.get(car) is some(stop) and (stop == place or rng.below(2) == 0) {
      story.push("{now} {car} CLOSE {stop.cut(' ').0} {load}")
      if stop == "12 down" {
        last_full = if load >= 80 { car } else { "" }
      }

      open_at.swap_remove(car)
    } else if not open_at.has(car) and way != "down" {
      story.push("{now} {car} {if way == "up" { "PASS 12 down {load}" } else { "OPEN 3 up" }}")
      if way != "up" { open_at[car] = "3 up" }
    } else if not (takes_turns and is_out_of_turn) {
      story.push("{now} {car} OPEN {place}")
      open_at[car] = place
    }
  }

  for car, stop in open_at {
    now += 1
    story.push("{now} {car} CLOSE {stop.cut(' ').0} 0")
  }

  story + (cars + ["hall"]).filter(name => not out.has(name)).map(name => "{now + 60} {name} BEAT")
}

// Also marks each press that follows another with no opening between them, as a controller would.
pub fn with_every_lit_mark(story: [Text]) -> List<Text> {
  var marked = List<Text>(), is_lit = false
  for line in story {
    marked.push(if is_lit and line.ends_with("PRESS 12 down") { "{line} lit" } else { line })
    if line.contains("PRESS 12 down") { is_lit = true }
    if line.ends_with("OPEN 12 down") { is_lit = false }
  }

  marked
}

// Two cars stop at floors 3 and 12, and often change their direction while their doors are open.
pub fn turning_story(seed: u64) -> List<Text> {
  (cars, ways): (List<Text>, List<Text>) = (["a", "b"], ["up", "down", "idle"])
  var rng = random.new(seed), story = List<Text>(), open_at = Map<Text, (Int, Int)>(), now = 0
  for _ in 0..200 {
    story += cars.map(name => "{now} {name} BEAT")
    now += 1 + rng.below(15)
    (car, floor) = (cars[rng.below(2)], [3, 12][rng.below(2)])
    if rng.below(4) == 0 {
      story.push("{now} hall PRESS {floor} {ways[rng.below(2)]}")
    } else if open_at.swap_remove(car) is some((here, way)) {
      if rng.below(2) == 0 {
        story.push("{now} {car} CLOSE {here} {[30, 90][rng.below(2)]}")
      } else {
        other_way = (way + 1 + rng.below(2)) % 3
        story.push("{now} {car} OPEN {here} {ways[other_way]}")
        open_at[car] = (here, other_way)
      }
    } else {
      way = rng.below(3)
      story.push("{now} {car} OPEN {floor} {ways[way]}")
      open_at[car] = (floor, way)
    }
  }

  story + open_at.map((car, stop) => "{now + 1} {car} CLOSE {stop.0} 0")
}

// Tells a story at floor 12 a line at a time, with drawn pauses. `open` has the way that each open
// car shows, and those cars beat before each line.
pub data Teller {
  rng: random.Rng,
  lines: List<Text> = [],
  now: Int = 0,
  open: Map<Text, Text> = Map(),
  longest_pauses: List<Int> = [3, 3, 12, 40],
}

pub fn Teller.new(seed: u64) -> Teller { Teller { rng: random.new(seed) } }

fn Teller.tell(edit self, line: Str) {
  @lines += @open.map((car, _) => "{@now} {car} BEAT")
  @now += 1 + @rng.below(@longest_pauses[@rng.below(@longest_pauses.size)])
  @lines.push("{@now} {line}")
}

pub fn Teller.press(edit self) { @tell("hall PRESS 12 down{["", "", " lit"][@rng.below(3)]}") }

pub fn Teller.show(edit self, car: Str, way: Str) {
  @tell("{car} OPEN 12 {way}")
  @open[car] = way
}

pub fn Teller.close(edit self, car: Str, load: Int) {
  @tell("{car} CLOSE 12 {load}")
  @open.swap_remove(car)
}

// What follows comes within 30 seconds, if it's no more than four lines.
pub fn Teller.hurry(edit self, tell: fn(edit Teller)) {
  pauses = replace(edit @longest_pauses, [2, 7])
  tell(edit self)
  @longest_pauses = pauses
}

// The car turns round, goes idle or goes out of service.
pub fn Teller.turn(edit self, car: Str) {
  if @rng.below(2) == 0 { return @show(car, ["up", "idle"][@rng.below(2)]) }
  @tell("{car} OUT")
  @open.swap_remove(car)
}

// Presses, and moves of these cars.
pub fn Teller.improvise(edit self, cars: [Text], steps: Int) {
  for _ in 0..steps {
    car = cars[@rng.below(cars.size)]
    if @rng.below(3) == 0 {
      @press()
    } else if @open.get(car) == "down" and @rng.below(4) == 0 {
      @turn(car)
    } else if @open.get(car) == "down" or (@open.has(car) and @rng.below(2) == 0) {
      @close(car, [10, 90, 90][@rng.below(3)])
    } else {
      @show(car, "down")
    }
  }
}

// Anything may happen, and then every car leaves.
pub fn Teller.finish(edit self) -> List<Text> {
  @improvise(["a", "b", "c"], 12)
  for car in @open.keys() { @close(car, 10) }
  @lines
}
