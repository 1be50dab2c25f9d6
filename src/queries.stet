// Parses a committee's command, such as "HOURS from=2027-01-04 floors=9-16 going=down".
import time
import ./korea
import ./landings { Call }
import ./records { Direction, Floor, parse_floor }

pub type Report = floors | hours | grid | longest

// Which calls a report is about. A call belongs to the day and the hour of its first press.
pub data Filter {
  from: Moment = Moment.epoch(),
  until: Moment = Moment.from_ms(time.max_millis),  // This moment itself is left out.
  floors: (Floor, Floor)? = none,
  hours: (time.Hour, time.Hour) = (0, 23),
  going: Direction? = none,
}

pub type Top = Int where 1 <= it <= 1_000  // How many of the longest to list.

pub data Query { report: Report, filter: Filter = Filter {}, top: Top = 10 }

pub data BadQuery { advice: Text }

// The days aren't tested here, since they choose which stored waits are read at all.
pub fn Filter.admits(self, call: Call) -> Bool {
  (first_hour, last_hour) = @hours
  hours_in = (korea.hour_of(call.pressed_at) - first_hour).floor_mod(24)

  hours_in <= (last_hour - first_hour).floor_mod(24)
    and (@going is none or @going == call.direction)
    and (@floors is not some((lowest, highest)) or lowest <= call.floor <= highest)
}

pub fn parse(name: Str, options: Str) -> Query {
  report = Report.from_name(name.lower_ascii()) else fail BadQuery { advice: "unknown command" }
  var query = Query { report }, seen = Set<Text>()
  for word in options.words() {
    (option, value) = word.cut('=')
    query.set(option, value else "")
    if not seen.add(option) { fail BadQuery { advice: "{option} is given twice" } }
  }

  if query.filter.from >= query.filter.until { fail BadQuery { advice: "from is after to" } }
  query
}

fn Query.set(edit self, option: Str, value: Str) {
  if option == "top" and @report is :longest {
    @top = parse_top(value) else fail BadQuery { advice: "top is from 1 to 1000" }
  } else {
    @filter.set(option, value)
  }
}

fn Filter.set(edit self, option: Str, value: Str) {
  match option {
    "from" => @from = korea.start_of(parse_day(value))
    "to" => @until = korea.start_of(parse_day(value)) + 24h
    "floors" => @floors = parse_floors(value)
      else fail BadQuery { advice: "floors looks like 12 or B2-5" }
    "hours" => @hours = parse_hours(value)
      else fail BadQuery { advice: "hours looks like 7 or 22-2" }
    "going" => @going = Direction.from_name(value)
      else fail BadQuery { advice: "going is up or down" }
    else => fail BadQuery { advice: "unknown option" }
  }
}

fn parse_top(text: Str) -> Top? { Top.of(try text.parse_digits(10)) }

fn parse_day(text: Str) -> time.Date {
  time.Date.parse(text) else fail BadQuery { advice: "a day looks like 2027-01-04" }
}

fn parse_floors(text: Str) -> (Floor, Floor)? {
  (first, last) = ends_of(text)
  (one, other) = (try parse_floor(first), try parse_floor(last))
  if one <= other { (one, other) } else { (other, one) }
}

fn parse_hours(text: Str) -> (time.Hour, time.Hour)? {
  (first, last) = ends_of(text)
  (try time.Hour.of(try first.parse_digits(10)), try time.Hour.of(try last.parse_digits(10)))
}

// "7-9" has the ends 7 and 9, and "7" is both of its ends.
fn ends_of(range: Str) -> (Str, Str) {
  (first, last) = range.cut('-')
  (first, last else first)
}
