// Puts lengths, calls and their causes into words.
import ./causes { Causes }
import ./korea
import ./landings { Call }
import ./records { floor_name }

// Minutes and seconds, as in "2:05", to the nearest second.
pub fn clock_text(length: Duration) -> Text {
  seconds = (length + 500ms).seconds()
  "{seconds / 60}:{(seconds % 60).zero_pad(2)}"
}

// A cause that happened at all never shows as 0%.
pub fn percent_text(count: Int, whole: Int) -> Text {
  percent = (200 * count + whole) / (2 * whole)
  if percent == 0 and count > 0 { "<1%" } else { "{percent}%" }
}

pub fn call_text(call: Call) -> Text {
  place = "floor {floor_name(call.floor)} going {call.direction.name}"
  "{place}, from {korea.text_of(call.pressed_at)}, pressed {times(call.presses)}"
}

// Cars that were out of service come first, then the causes that single out this floor, and the
// ordinary ones last. `until` is when the wait ended, or how far it has got.
pub fn cause_lines(causes: Causes, until: Moment) -> List<Text> {
  var lines = causes.times_out(until)
    .map(((car, length)) => "car {car} was out of service for {clock_text(length)}")
  add_count(edit lines, "left behind by a full car", causes.left_behind)
  add_count(edit lines, "passed by a full car", causes.passed_full)
  if causes.longest_hold is some(hold) {
    place = "floor {floor_name(hold.floor)}"
    lines.push("car {hold.car} was held open at {place} for {clock_text(hold.length)}")
  }

  add_count(edit lines, "passed by a car with room", causes.passed_with_room)
  add_count(edit lines, "a car came by going the other way", causes.went_other_way)
  add_count(edit lines, "cars stopped at other floors", causes.stops_elsewhere)
  if lines.is_empty() { lines.push("no car went by, and none stopped elsewhere") }
  lines
}

fn add_count(edit lines: List<Text>, what: Str, count: Int) {
  if count > 0 { lines.push("{what} {times(count)}") }
}

fn times(count: Int) -> Text {
  match count {
    1 => "once"
    2 => "twice"
    else => "{count} times"
  }
}
