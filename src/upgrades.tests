// What earlier releases saved still opens, and its waits go on as they should.
import bytes
import codec
import ./causes { Causes, Hold }
import ./landings { CanceledCall }
import ./stories { apply_all, call_text, morning, records_of, waits_among }
import ./tower { Tower }

fn saved_tower(hex: Str) -> Tower {
  saved = codec.from_hex(hex) else panic("it's hex")
  bytes.try_decode<Tower>(saved) else panic("old data has to open")
}

// A tower as the first release saved it, after these records:
//   0 hall PRESS 9 down, 1 c OPEN 1 up, 2 hall PRESS 1 up, 5 b OPEN 1 up, 10 a PASS 9 down 90,
//   15 b CLOSE 1 90, 18 hall PRESS 1 up, 40 a OPEN 9 down, 50 a CLOSE 9 80
const first_release_tower: List<Text> = [
  "82cea3e6e5624163837f10232f48c601840718ad42955cfab4c063481e401a17aa6b9b054163011e401a17aa6b9b05",
  "646209c0ac8487071833632f92fab472e8dee822f0c0ac841e80c802ad6b9b051e80c802ad6b9b0509e0838522232f",
  "58371e008cccae6b9b05840718ad42955cfab4c0ac841e00326aac6b9b054161098707189c26227a4f91fab418cc47",
  "d5c0ac8486490cf11cc527b2349aa696c60183955cfab4c5b54163011bc0ea210100020000011e00d807aa6b9b0509",
  "1e80143ea86b9b051e00d807aa6b9b05006201c0634887071833632f92fab472e8dee822f0c06348e01ec0b9ecaa6b",
  "9b05018707189c26227a4f91fab418cc47d5c0634886490cf11cc527b2349aa696c600e000010100021e805c26aa6b",
  "9b05011e00995ca86b9b051e80801aab6b9b05e000",
]

test "waits that the first release saved halfway go on, with the causes that they had" {
  var tower = saved_tower(first_release_tower.join(""))
  ended = apply_all(edit tower, records_of([
    "1 c OPEN 1 up LOST",  // This only uses up the number that the saved tower has seen.
    "52 c CLOSE 1 20",
    "55 b PASS 9 down 20",
    "60 hall PRESS 9 down",
  ]))

  expect waits_among(ended).map(wait => (wait.length(), wait.call.causes.left_behind)) == [(16s, 1)]
  call = tower.unanswered_calls(morning + 60s)[0]
  expect call_text(call) == "9 down from 0"
  expect call.service() == :full and ended[0].call().service() == :full
  expect call.causes == Causes {
    left_behind: 1,
    passed_full: 1,
    passed_with_room: 1,
    stops_elsewhere: 2,
    longest_hold: Hold { car: "c", floor: 1, length: 31s },
  }
}

// A tower as it was saved before calls could be taken back, and the call that it had canceled:
//   -100 hall PRESS 3 up, -98 hall CANCEL 3 up, 0 hall PRESS 9 down, 2 hall CANCEL 9 down,
//   3 hall PRESS 12 down
const tower_before_slips: List<Text> = [
  "859a12cea34de3e6e534e96060626209c0ac84829c26ad4287490cf11cc527b234d6899aa696c600e000006000001e",
  "805c26aa6b9b05666203c063488e37120718a531314333632f92fab43bbe11c0abde72e8dee822f0c7f5e0c0634800",
  "e0e0e003e000c054a2e0e000e06209c0ac848e37120718a531314333632f92fab43bbe11c0abde72e8dee822f0c7f5",
  "e0c0ac8400e0e0e009e000c054a28807189c26fc5a227a4f91fab418cc47d5c0ac8487490cf11cc527b234d6899aa6",
  "96c600e0000060000000011e00d807aa6b9b05091e00d807aa6b9b051e00d807aa6b9b05e000e0620cc0ac848e3712",
  "0718a531314333632f92fab43bbe11c0abde72e8dee822f0c7f5e0c0ac8400e0e0e00ce000c054a28807189c26fc5a",
  "227a4f91fab418cc47d5c0ac8487490cf11cc527b234d6899aa696c600e0000060000000011ec09e35aa6b9b050c1e",
  "c09e35aa6b9b051ec09e35aa6b9b05e000e081ab1c60",
]

const call_before_slips: List<Text> = [
  "82852258371e003ffaa56b9b058807189c26fc5a227a4f91fab418cc47d5c0634887490cf11cc527b234d6899aa696",
  "c600e0000060000000011e00f711a46b9b05031e00f711a46b9b051e00f711a46b9b05",
]

test "a slip whose CANCEL an earlier release settled stays canceled, and a later one is taken back" {
  saved_call = codec.from_hex(call_before_slips.join("")) else panic("it's hex")
  settled = bytes.try_decode<CanceledCall>(saved_call) else panic("old data has to open")
  expect call_text(settled.call) == "3 up from -100" and not settled.is_taken_back

  var tower = saved_tower(tower_before_slips.join(""))
  log = records_of(["3 a CANCEL 9 down", "5 a CANCEL 12 down", "60 a BEAT"])
  ended = apply_all(edit tower, log)
  expect ended.map(it => (call_text(it.call()), it is :canceled(call) and call.is_taken_back))
    == [("12 down from 3", true), ("9 down from 0", false)]
}

// A tower as it was saved when a CANCEL just after any press took a call back:
//   0 hall PRESS 9 down, 60 hall PRESS 9 down lit, 62 hall CANCEL 9 down
const tower_with_last_press: List<Text> = [
  "859a12cea34de3e6e534e96060626209c0ac84839c26ad42c0d687490cf11cc527b234d6899aa696c600e000006000",
  "001e80e3b9ad6b9b0501626209c0ac849137120718ca18f627a5312442314333632f92fab43bbe11c0abde72e8dee8",
  "22f0c7f5e0c0ac841e005f9bad6b9b05e000e0e0e0e009e000c054a28807189c26fc5a227a4f91fab418cc47d5c0ac",
  "8487490cf11cc527b234d6899aa696c600e0000060000000021e00d807aa6b9b05091e00d807aa6b9b051e00d807aa",
  "6b9b05e000e081ab1c60",
]

test "a call that an earlier release was about to take back after an extra press is canceled" {
  var tower = saved_tower(tower_with_last_press.join(""))
  ended = apply_all(edit tower, records_of(["93 a BEAT"]))
  [:canceled(it)] = ended[..] else panic("the call has ended")
  expect call_text(it.call) == "9 down from 0" and not it.is_taken_back
}

// The last release with flat landings saved a tower after the first part of each of these stories,
// which all begin with a press at 0. flat_landings.hex has those towers, one on each line.
const interrupted: List<(List<Text>, List<Text>)> = [
  // The answering car stands open.
  (["10 z PASS 9 down 90", "40 a OPEN 9 down"], ["50 a CLOSE 9 90", "55 hall PRESS 9 down"]),
  // It has left full.
  (["40 a OPEN 9 down", "50 a CLOSE 9 90", "52 z PASS 9 down 10"], ["55 hall PRESS 9 down"]),
  // A car has turned since, so a late lit press is a new call.
  (
    ["40 a OPEN 9 down", "50 a CLOSE 9 90", "52 b OPEN 9 down", "55 b OUT"],
    ["90 hall PRESS 9 down lit"],
  ),
  // It has opened again, and someone has pressed at it.
  (
    ["40 a OPEN 9 down", "50 a CLOSE 9 90", "52 a OPEN 9 down", "53 hall PRESS 9 down"],
    ["55 a OUT"],
  ),
  // It opens again for a lit button.
  (
    ["40 a OPEN 9 down", "50 a CLOSE 9 90", "51 hall PRESS 9 down"],
    ["52 a OPEN 9 down", "53 hall PRESS 9 down", "55 a OUT"],
  ),
  // It has done so.
  (
    ["40 a OPEN 9 down", "50 a CLOSE 9 90", "51 hall PRESS 9 down", "52 a OPEN 9 down"],
    ["53 hall PRESS 9 down", "55 a OUT"],
  ),
  // A second full car has left, and will open again.
  (
    ["40 a OPEN 9 down", "50 a CLOSE 9 90", "52 b OPEN 9 down", "55 b CLOSE 9 90"],
    ["57 b OPEN 9 down", "58 b OUT", "60 hall PRESS 9 down"],
  ),
  // It has opened again, and has turned.
  (
    [
      "40 a OPEN 9 down", "50 a CLOSE 9 90", "52 b OPEN 9 down", "55 b CLOSE 9 90",
      "57 b OPEN 9 down", "58 b OUT",
    ],
    ["60 a OPEN 9 down", "62 a CLOSE 9 90", "65 hall PRESS 9 down"],
  ),
  // A press has carried on the wait at a car that will leave with room.
  (
    [
      "40 a OPEN 9 down",
      "50 a CLOSE 9 90",
      "52 b OPEN 9 down",
      "53 hall PRESS 9 down",
      "54 z PASS 9 down 10",
    ],
    ["55 b CLOSE 9 10"],
  ),
  // A press beside two open cars will do so.
  (
    ["40 a OPEN 9 down", "41 b OPEN 9 down", "42 hall PRESS 9 down", "43 z PASS 9 down 10"],
    ["50 a CLOSE 9 90", "55 b CLOSE 9 10"],
  ),
  // A second car has opened for a press at the first, which will leave full.
  (
    ["40 a OPEN 9 down", "42 hall PRESS 9 down", "45 b OPEN 9 down", "46 z PASS 9 down 10"],
    ["50 a CLOSE 9 90"],
  ),
  // The first will turn instead, and someone will walk into a third car.
  (
    [
      "40 a OPEN 9 down",
      "42 hall PRESS 9 down",
      "45 b OPEN 9 down",
      "46 c OPEN 9 down",
      "47 hall PRESS 9 down",
      "48 z PASS 9 down 10",
    ],
    ["50 a OUT", "52 b CLOSE 9 90", "54 c CLOSE 9 10"],
  ),
  // The third has opened for a press of its own.
  (
    [
      "40 a OPEN 9 down",
      "42 hall PRESS 9 down",
      "45 b OPEN 9 down",
      "46 hall PRESS 9 down",
      "47 c OPEN 9 down",
      "48 z PASS 9 down 10",
    ],
    ["50 a OUT", "52 b CLOSE 9 90"],
  ),
  // Another car has left with room, while the answering one stood open.
  (["40 a OPEN 9 down", "42 b OPEN 9 down", "45 b CLOSE 9 10"], ["50 hall PRESS 9 down"]),
  // The answering car has turned, after a press at it.
  (["40 a OPEN 9 down", "42 hall PRESS 9 down", "45 a OUT"], []),
  // A call has been taken back.
  (["2 hall CANCEL 9 down"], ["10 hall PRESS 9 down"]),
  // A CANCEL has found no call.
  (["40 a OPEN 9 down", "50 a CLOSE 9 10", "90 hall CANCEL 9 down"], ["100 hall PRESS 9 down"]),
  // A slip at a silent car is keeping its 30 seconds.
  (["40 a OPEN 9 down", "400 hall PRESS 9 down", "402 hall CANCEL 9 down"], []),
]

const flat_landings: Str = embed "flat_landings.hex"

test "a wait that was saved in a flat landing ends as it would have with no upgrade" {
  index = each(0..interrupted.size)
  (before, after) = interrupted[index]
  story = [Text("0 hall PRESS 9 down")] + before + after + ["900 y OPEN 9 down", "910 y CLOSE 9 10"]
  log = records_of(story)

  var whole = Tower(), upgraded = saved_tower(flat_landings.lines()[index])
  _ = apply_all(edit whole, log[..=before.size])
  ended = apply_all(edit upgraded, log[before.size + 1..])
  expect ended == apply_all(edit whole, log[before.size + 1..]) and not ended.is_empty()
}
