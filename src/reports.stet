// The tables that the committee reads.
import time
import unicode { Align }
import ./records { Floor, Name, floor_name }
import ./state { State }
import ./tallies { Tally }

const bar_width = 20

// Each heading has two lines.
const columns: List<(Text, Text)> = [
  ("", "waits"),
  ("", "mean"),
  ("", "median"),
  ("", "90%"),
  ("", "longest"),
  ("left", "behind"),
  ("passed", "full"),
  ("passed", "w/room"),
  ("held", "doors"),
  ("missing", "records"),
  ("no", "answer"),
]

data Row { label: Text, tally: Tally }

// The floors from the top down, as in the tower, and then its thirds side by side.
pub fn by_floor(state: State, controllers: [Name]) -> Text {
  var floors = Map<Floor, Tally>()
  state.each_finding(controllers, Moment.epoch(), Moment.from_ms(time.max_millis), finding => {
    floors.get_or_insert(finding.call().floor, Tally()).add(finding)
  })

  if floors.is_empty() { return "No calls.\n" }
  top_down = floors.entry_list().sorted_by(entry => -entry.key)
  var rows = top_down.map(entry => Row { label: floor_name(entry.key), tally: entry.value })
  var totals = thirds(floors)
  totals.push(total("all", floors, _ => true))
  tally_table("floor", rows, totals)
}

// Divides the floors above the lobby that had calls. The middle takes any that are left over.
fn thirds(floors: Map<Floor, Tally>) -> List<Row> {
  upper = floors.keys().filter(floor => floor > 1).sorted()
  size = upper.size / 3
  if size == 0 { return [] }

  high_start = upper.size - size
  [("high", upper[high_start..]), ("middle", upper[size..high_start]), ("low", upper[..size])].map(
    ((name, part)) => {
      total("{name} {part[0]}-{part[part.size - 1]}", floors, floor => part.has(floor))
    }
  )
}

fn total(label: Str, floors: Map<Floor, Tally>, includes: fn(Floor) -> Bool) -> Row {
  var tally = Tally()
  for floor, part in floors {
    if includes(floor) { tally.add_all(part) }
  }

  Row { label, tally }
}

fn tally_table(heading: Str, rows: [Row], totals: [Row]) -> Text {
  worst_mean = rows.filter_map(row => row.tally.summary()?.mean).max() else 0s
  var lines: List<List<Text>> = [
    [""] + columns.map(column => column.0),
    [heading] + columns.map(column => column.1),
  ]
  for row in rows { lines.push(cells(row, worst_mean)) }
  lines.push([])
  for row in totals { lines.push(cells(row, worst_mean)) }
  unicode.format_table(lines, List.filled(lines[0].size, Align.right))
}

fn cells(row: Row, worst_mean: Duration) -> List<Text> {
  tally = row.tally
  waits = tally.lengths.size
  counts: List<Text> = ["{tally.incomplete}", "{tally.unanswered}"]
  summary = tally.summary() else return [row.label, "0"] + List.filled(8, Text("-")) + counts

  times = [summary.mean, summary.median, summary.ninetieth, summary.longest].map(clock_text)
  shares = [tally.left_behind, tally.passed_full, tally.passed_with_room, tally.held].map(
    count => percent_text(count, waits)
  )
  [row.label, "{waits}"] + times + shares + counts + [bar(summary.mean, worst_mean)]
}

fn bar(mean: Duration, worst_mean: Duration) -> Text {
  if worst_mean == 0s { "" } else { "█".repeat(mean * bar_width / worst_mean) }
}

// A cause that happened at all never shows as 0%.
fn percent_text(count: Int, whole: Int) -> Text {
  percent = (200 * count + whole) / (2 * whole)
  if percent == 0 and count > 0 { "<1%" } else { "{percent}%" }
}

// Minutes and seconds, as in "2:05", to the nearest second.
fn clock_text(length: Duration) -> Text {
  seconds = (length + 500ms).seconds()
  "{seconds / 60}:{(seconds % 60).zero_pad(2)}"
}
