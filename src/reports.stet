// The reports that the committee reads.
import time
import unicode { Align }
import ./findings { Finding, is_silence_excused }
import ./korea
import ./landings { Call, Wait }
import ./queries { Filter, Query }
import ./records { Floor, Name, floor_name }
import ./runs { Mark }
import ./state { State }
import ./tallies { Tally }
import ./wording { call_text, cause_lines, clock_text, percent_text }

const bar_width = 20

// Each heading has two lines.
const columns: List<(Text, Text)> = [
  ("", "waits"),
  ("", "mean"),
  ("", "median"),
  ("", "90%"),
  ("", "longest"),
  ("left", "behind"),
  ("passed", "full"),
  ("passed", "w/room"),
  ("held", "doors"),
  ("out of", "service"),
  ("missing", "records"),
  ("no", "answer"),
  ("", "canceled"),
  ("taken", "back"),
]

data Row { label: Text, tally: Tally }

const no_calls = "No calls.\n"

pub fn run(state: State, controllers: [Name], query: Query) -> Text {
  calls = Calls { state, controllers, filter: query.filter }
  match query.report {
    :floors => by_floor(calls.tally_by(call => call.floor))
    :hours => by_hour(calls.tally_by(call => korea.hour_of(call.pressed_at)))
    :grid => grid(calls.tally_by(call => (call.floor, korea.hour_of(call.pressed_at))))
    :longest => longest(calls, query.top)
    :gaps => controllers.map(controller => gaps(state, controller, query)).join("")
    :outages => outages(state, query)
  }
}

// The calls that a report is about.
type Calls { state: read State, controllers: [Name], filter: Filter }

fn Calls.each(self, visit: fn(Finding)) {
  @state.each_finding(@controllers, @filter.from, @filter.until, finding => {
    if @filter.admits(finding.call()) { visit(finding) }
  })
}

fn Calls.tally_by<K: Key + Copy + Owned>(self, key_of: fn(Call) -> K) -> Map<K, Tally> {
  var groups = Map<K, Tally>()
  @each(finding => groups.get_or_insert(key_of(finding.call()), Tally()).add(finding))
  groups
}

// ## Tables

// The floors from the top down, as in the tower, and then its thirds side by side.
fn by_floor(floors: Map<Floor, Tally>) -> Text {
  if floors.is_empty() { return no_calls }
  top_down = floors.entry_list().sorted_by(entry => -entry.key)
  rows = top_down.map(entry => Row { label: floor_name(entry.key), tally: entry.value })
  tally_table("floor", rows, thirds(floors) + [total("all", floors, _ => true)])
}

fn by_hour(hours: Map<time.Hour, Tally>) -> Text {
  if hours.is_empty() { return no_calls }
  in_order = hours.entry_list().sorted_by(entry => entry.key)
  rows = in_order.map(entry => Row { label: "{entry.key.zero_pad(2)}h", tally: entry.value })
  tally_table("hour", rows, [total("all", hours, _ => true)])
}

// The mean wait for each floor in each hour.
fn grid(groups: Map<(Floor, time.Hour), Tally>) -> Text {
  if groups.is_empty() { return no_calls }
  floors = Set.of(groups.map((key, _) => key.0)).keys().sorted().reversed()
  hours = Set.of(groups.map((key, _) => key.1)).keys().sorted()

  var lines: List<List<Text>> = [["floor"] + hours.map(hour => "{hour.zero_pad(2)}h")]
  for floor in floors {
    lines.push(
      [floor_name(floor)] + hours.map(hour => grid_cell(groups.get((floor, hour)) else Tally()))
    )
  }

  canceled = if groups.any((_, tally) => tally.canceled > 0) { ", or canceled calls" } else { "" }
  aligned(lines)
    + "* leaves out waits that overlap missing records, or calls with no answer{canceled}\n"
}

fn grid_cell(tally: Tally) -> Text {
  mean: Text = if tally.summary() is some(summary) { clock_text(summary.mean) } else { "-" }
  if tally.incomplete + tally.unanswered + tally.canceled > 0 { "*{mean}" } else { mean }
}

// Divides the floors above the lobby that had calls. The middle takes any that are left over.
fn thirds(floors: Map<Floor, Tally>) -> List<Row> {
  upper = floors.keys().filter(floor => floor > 1).sorted()
  size = upper.size / 3
  if size == 0 { return [] }

  high_start = upper.size - size
  [("high", upper[high_start..]), ("middle", upper[size..high_start]), ("low", upper[..size])].map(
    ((name, part)) => {
      total("{name} {part[0]}-{part[part.size - 1]}", floors, floor => part.has(floor))
    }
  )
}

fn total<K: Key>(label: Str, groups: Map<K, Tally>, includes: fn(K) -> Bool) -> Row {
  var tally = Tally()
  for key, part in groups {
    if includes(key) { tally.add_all(part) }
  }

  Row { label, tally }
}

fn tally_table(heading: Str, rows: [Row], totals: [Row]) -> Text {
  worst_mean = rows.filter_map(row => row.tally.summary()?.mean).max() else 0s
  var lines: List<List<Text>> = [
    [""] + columns.map(column => column.0),
    [heading] + columns.map(column => column.1),
  ]
  for row in rows { lines.push(cells(row, worst_mean)) }
  lines.push([])
  for row in totals { lines.push(cells(row, worst_mean)) }
  aligned(lines)
}

// Each column that has a heading is aligned to the right.
fn aligned(lines: [List<Text>]) -> Text {
  unicode.format_table(lines, List.filled(lines[0].size, Align.right))
}

fn cells(row: Row, worst_mean: Duration) -> List<Text> {
  tally = row.tally
  waits = tally.lengths.size
  counts = [tally.incomplete, tally.unanswered, tally.canceled, tally.taken_back].map(n => "{n}")
  summary = tally.summary() else return [row.label, "0"] + List.filled(9, Text("-")) + counts

  times = [summary.mean, summary.median, summary.ninetieth, summary.longest].map(clock_text)
  with_cause = [
    tally.left_behind,
    tally.passed_full,
    tally.passed_with_room,
    tally.held,
    tally.out_of_service,
  ]
  shares = with_cause.map(count => percent_text(count, waits))
  [row.label, "{waits}"] + times + shares + counts + [bar(summary.mean, worst_mean)]
}

fn bar(mean: Duration, worst_mean: Duration) -> Text {
  if worst_mean == 0s { "" } else { "█".repeat(mean * bar_width / worst_mean) }
}

// ## The longest waits

fn longest(calls: Calls, top: Size) -> Text {
  var worst = List<Wait>(), unanswered = List<Call>(), tally = Tally()
  calls.each(finding => {
    tally.add(finding)
    if finding.counted_wait() is some(wait) { rank(edit worst, wait, top) }
    if finding is :unanswered(call) { unanswered.push(call) }
  })

  var report = ""
  for wait in worst {
    heading = "{clock_text(wait.length())}  {call_text(wait.call)}"
    report.add(
      explained("{heading}, answered by car {wait.opening.car}", wait.call, wait.answered_at())
    )
  }

  for call in unanswered.sorted_by(call => call.pressed_at) {
    now = calls.state.newest_record_at() else panic("the call's press is a record")
    report.add(explained("no answer yet  {call_text(call)}", call, now))
  }

  Tally { incomplete, canceled, taken_back, .. } = tally
  if incomplete > 0 {
    report.add("Waits left out, as they overlap missing records: {incomplete}\n")
  }

  if canceled > 0 { report.add("Calls canceled: {canceled}\n") }
  if taken_back > 0 { report.add("Calls taken back: {taken_back}\n") }
  if report.is_empty() { no_calls } else { report }
}

// Keeps the `top` longest waits, longest first. Of two that are as long, the earlier comes first.
fn rank(edit worst: List<Wait>, wait: Wait, top: Size) {
  place = worst.partition_point(other => ranking_key(other) <= ranking_key(wait))
  if place >= top { return }
  worst.insert(place, wait)
  worst.truncate(top)
}

fn ranking_key(wait: Wait) -> (Duration, Moment) { (-wait.length(), wait.call.pressed_at) }

fn explained(heading: Str, call: Call, until: Moment) -> Text {
  "{heading}\n" + cause_lines(call.causes, until).map(line => "      {line}\n").join("")
}

// ## Missing records

// When each controller was heard from, and its longest gaps in the days that were asked for.
fn gaps(state: State, controller: Name, query: Query) -> Text {
  runs = state.runs_of(controller)
  first = runs.first()?.first else return "{controller}: never heard from\n"
  last = runs[runs.size - 1].last

  var found = List<(Mark, Mark)>()
  for i in 1..runs.size {
    if is_silence_excused(runs[i - 1], runs[i]) { continue }
    (before, after) = (runs[i - 1].last, runs[i].first)
    if after.at >= query.filter.from and before.at < query.filter.until {
      found.push((before, after))
    }
  }

  heard = "heard from {korea.text_of(first.at)} to {korea.text_of(last.at)}"
  var report = "{controller}: {heard}, {found.size.with_noun("gap", "gaps")}\n"
  found.sort_by(((before, after)) => before.at - after.at)
  for (before, after) in found.first_items(query.top) {
    length = clock_text(after.at - before.at)
    numbers = "between records {before.number} and {after.number}"
    report.add("      {length} from {korea.text_of(before.at)}, {numbers}\n")
  }

  report
}

// ## Cars out of service

// Longest first. Of two that are as long, the earlier comes first.
fn outages(state: State, query: Query) -> Text {
  var found = state.outages_in(query.filter.from, query.filter.until)
  if found.is_empty() { return "No outages.\n" }

  found.sort_by(outage => (outage.from - outage.until, outage.from, outage.car[..]))
  var report = ""
  for outage in found.first_items(query.top) {
    length = clock_text(outage.until - outage.from)
    ending = if outage.is_over { "" } else { ", still out" }
    report.add("{length}  car {outage.car}, from {korea.text_of(outage.from)}{ending}\n")
  }

  report
}
