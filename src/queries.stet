// Parses a committee's command, such as "HOURS from=2027-01-04 floors=9-16 going=down".
import time
import ./korea
import ./landings { Call, Service }
import ./records { Direction, Floor, parse_floor }

pub const help = """
  FLOORS   waits on each floor, and in the low, middle and high thirds of the tower
  HOURS    waits in each hour of the day
  GRID     the mean wait for each floor in each hour
  LONGEST  the longest waits, and their causes
  GAPS     the longest stretches of missing records
  OUTAGES  the longest times that a car was out of service, from its OUT until it was back
  QUIT
  A wait has the cause "out of service" if a car was out during it. That car's silence isn't a gap.
  A call is canceled if no press or car follows its CANCEL in 30 seconds. It's in no average.
  A CANCEL within 3 seconds of a call's first press takes the call back. It's in no average.
  An extra press doesn't start those 3 seconds afresh, even after a full car.
  service=short keeps the calls that had a car out at any time, and service=full all the others.
  A report takes options, as in: LONGEST from=2027-01-04 to=2027-01-08 top=5
  All but GAPS and OUTAGES also take these:  service=short floors=B1-9 hours=7-8 going=down
  """

pub table Report | is_of_calls: Bool | is_ranking: Bool {
  floors         | true              | false
  hours          | true              | false
  grid           | true              | false
  longest        | true              | true
  gaps           | false             | true
  outages        | false             | true
}

// Which calls a report is about. A call belongs to the day and the hour of its first press.
pub data Filter {
  from: Moment = Moment.epoch(),
  until: Moment = Moment.from_ms(time.max_millis),  // This moment itself is left out.
  floors: (Floor, Floor)? = none,
  hours: (time.Hour, time.Hour) = (0, 23),
  going: Direction? = none,
  service: Service? = none,
}

pub type Top = Int where 1 <= it <= 1_000  // How many of the longest to list.

pub data Query { report: Report, filter: Filter = Filter {}, top: Top = 10 }

pub data BadQuery { advice: Text }

// The days aren't tested here, since they choose which stored waits are read at all.
pub fn Filter.admits(self, call: Call) -> Bool {
  (first_hour, last_hour) = @hours
  hours_in = (korea.hour_of(call.pressed_at) - first_hour).floor_mod(24)

  hours_in <= (last_hour - first_hour).floor_mod(24)
    and (@going is none or @going == call.direction)
    and (@service is none or @service == call.service())
    and (@floors is not some((lowest, highest)) or lowest <= call.floor <= highest)
}

// **Counted once.** Whatever else narrows a report, each of its calls has just one kind of service.
pub proof fn has_one_service(filter: Filter, call: Call) {
  require filter.service is none

  spec (full, short) = (Filter { ..filter, service: :full }, Filter { ..filter, service: :short })
  claim filter.admits(call) == (full.admits(call) or short.admits(call))
  claim not (full.admits(call) and short.admits(call))
}

pub fn parse(name: Str, options: Str) -> Query {
  report = Report.from_name(name.lower_ascii())
    else fail BadQuery { advice: "unknown command, try HELP" }
  var query = Query { report }, seen = Set<Text>()
  for word in options.words() {
    (option, value) = word.cut('=')
    query.set(option, value else "")
    if not seen.add(option) { fail BadQuery { advice: "{option} is given twice" } }
  }

  if query.filter.from >= query.filter.until { fail BadQuery { advice: "from is after to" } }
  query
}

fn Query.set(edit self, option: Str, value: Str) {
  match option {
    "from" => @filter.from = korea.start_of(parse_day(value))
    "to" => @filter.until = korea.start_of(parse_day(value)) + 24h
    "floors" if @report.is_of_calls => @filter.floors = parse_floors(value)
      else fail BadQuery { advice: "floors looks like 12 or B2-5" }
    "hours" if @report.is_of_calls => @filter.hours = parse_hours(value)
      else fail BadQuery { advice: "hours looks like 7 or 22-2" }
    "going" if @report.is_of_calls => @filter.going = Direction.from_name(value)
      else fail BadQuery { advice: "going is up or down" }
    "service" if @report.is_of_calls => @filter.service = Service.from_name(value)
      else fail BadQuery { advice: "service is full or short" }
    "top" if @report.is_ranking => @top = parse_top(value)
      else fail BadQuery { advice: "top is from 1 to 1000" }
    else => fail BadQuery { advice: "unknown option" }
  }
}

fn parse_top(text: Str) -> Top? { Top.of(try text.parse_digits(10)) }

fn parse_day(text: Str) -> time.Date {
  time.Date.parse(text) else fail BadQuery { advice: "a day looks like 2027-01-04" }
}

fn parse_floors(text: Str) -> (Floor, Floor)? {
  (first, last) = ends_of(text)
  (one, other) = (try parse_floor(first), try parse_floor(last))
  if one <= other { (one, other) } else { (other, one) }
}

fn parse_hours(text: Str) -> (time.Hour, time.Hour)? {
  (first, last) = ends_of(text)
  (try time.Hour.of(try first.parse_digits(10)), try time.Hour.of(try last.parse_digits(10)))
}

// "7-9" has the ends 7 and 9, and "7" is both of its ends.
fn ends_of(range: Str) -> (Str, Str) {
  (first, last) = range.cut('-')
  (first, last else first)
}
