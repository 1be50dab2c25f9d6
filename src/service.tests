// What the committee reads about cars that are out of service.
import ./stories { among_beats, ask, deliver, set_aside, state_of, wait_beside }

const counted = "1:40 from 07:00:00, pressed once, answered by car a"

test "a wait is counted while a car is silent, just if that has said that it's out of service" {
  story = wait_beside(["-100 b OUT"])
  expect ask(state_of(story), "LONGEST")[0] == counted
  expect ask(state_of(story.filter(line => line != "-100 b OUT")), "LONGEST") == [set_aside]
}

test "a call has no answer, and isn't set aside, while a car is out of service and silent" {
  expect ask(state_of(among_beats(["-100 b OUT", "0 hall PRESS 12 down"])), "LONGEST")[0]
    == "no answer yet from 07:00:00, pressed once"
}

test "a restart after an OUT is a gap only while its first record is missing" {
  whole = state_of(wait_beside(["-100 b OUT", "60 b BEAT FIRST"]))
  expect ask(whole, "LONGEST")[0] == counted
  expect ask(whole, "GAPS").all(line => line.ends_with(", 0 gaps"))

  var state = state_of(wait_beside(["-100 b OUT", "60 b BEAT FIRST LOST"]))
  expect ask(state, "LONGEST") == [set_aside]
  expect ask(state, "GAPS")[3..] == ["3:10 from 2020-01-06 06:58:20, between records 12 and 2"]

  deliver(edit state, wait_beside(["-100 b OUT", "60 b BEAT FIRST"]))
  command = each("LONGEST", "GAPS", "FLOORS")
  expect ask(state, command) == ask(whole, command)
}

test "a restart after an OUT doesn't last until a closing, but a skipped number does" {
  (back, outcome) = each(("-100 b BEAT FIRST", counted), ("-100 b BEAT LOST", set_aside))
  story = wait_beside(["-210 b OPEN 3 up", "-200 b OUT", back, "150 b CLOSE 3 10"])
  expect ask(state_of(story), "LONGEST")[0] == outcome
}
