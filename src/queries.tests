test "days are whole days in Korea" {
  filter = parse("FLOORS", "from=2027-01-04 to=2027-01-04").filter
  expect filter.from == time.parse("2027-01-03T15:00:00Z")
  expect filter.until == time.parse("2027-01-04T15:00:00Z")
}

test "a range may be one value, and floors may be given from the top" {
  expect parse("grid", "floors=5-B2 hours=7 going=up")
    == Query { report: :grid, filter: Filter { floors: (-2, 5), hours: (7, 7), going: :up } }
}

test "a bad command is told what's wrong" {
  for (name, options, advice) in [
    ("FLORS", "", "unknown command, try HELP"),
    ("HOURS", "car=a", "unknown option"),
    ("GAPS", "floors=3", "unknown option"),
    ("OUTAGES", "hours=7", "unknown option"),
    ("OUTAGES", "service=short", "unknown option"),
    ("GAPS", "service=full", "unknown option"),
    ("GRID", "service=half", "service is full or short"),
    ("LONGEST", "service", "service is full or short"),
    ("HOURS", "top=3", "unknown option"),
    ("LONGEST", "top=0", "top is from 1 to 1000"),
    ("HOURS", "going", "going is up or down"),
    ("HOURS", "hours=7 hours=8", "hours is given twice"),
    ("HOURS", "hours=7-24", "hours looks like 7 or 22-2"),
    ("HOURS", "floors=0-3", "floors looks like 12 or B2-5"),
    ("HOURS", "to=2027-02-30", "a day looks like 2027-01-04"),
    ("HOURS", "from=2027-01-05 to=2027-01-04", "from is after to"),
  ] {
    refusal = {
      _ = parse(name, options)
      Text("accepted")
    } catch e {
      e.advice
    }

    expect refusal == advice
  }
}

test "no options make the parser panic" (options: Text) {
  _ = parse("GRID", options) catch _ {}
}

test "the help names every report" {
  expect help.contains("{each(Report.all).name.upper_ascii()}  ")
}
