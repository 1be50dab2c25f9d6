// These tests run the real main on a simulated network, disk and clock.
import codec
import sha256
import tasks
import server/scenarios {
  checkpoint, close, power_loss, send_sigterm, set_disk_fault, start, udp_connect_to, wait,
  write_bytes,
}

with scenarios

const collector_port: net.Port = 8091
const token = "the-chair-of-the-committee"
const secret = "the controllers' shared secret"

fn with_server(scenario: fn(), has_car_b: Bool = false) {
  var settings: List<Text> = ["CONTROLLER_KEY={secret}", "COMMITTEE_TOKENS=chair:{token}"]
  settings += ["--collect", "127.0.0.1:{collector_port}", "--listen", "127.0.0.1:8090"]
  settings += ["--data", "data", "--controller", "hall", "--controller", "a"]
  if has_car_b { settings += ["--controller", "b"] }
  scenarios.run(main, settings: settings, scenario)
}

fn signature_of(body: Str, key: Str) -> Text { codec.hex(sha256.hmac(key, body).to_send()) }

fn exchange(socket: Str, datagram: Str) -> Text {
  udp_connect_to(socket, collector_port)
  write_bytes(socket, datagram, 2s).bytes().utf8_lossy()
}

// Sends these lines in one datagram, and returns their receipts, which are empty if no reply came.
fn send(socket: Str, lines: [Text]) -> Text {
  body = lines.join("\n")
  signature = signature_of(body, secret)
  reply = exchange(socket, "{signature}\n{body}")
  if reply.is_empty() { return "" }
  expect reply.lines()[0] == signature
  reply.lines()[1..].join(" ")
}

// Sends a line on the named connection, which stays open, and returns the reply.
fn ask(connection: Str, line: Str) -> Text {
  write_bytes(connection, "{line}\n", 5s).bytes().utf8_lossy()
}

fn sign_in(connection: Str) { expect ask(connection, "LOGIN {token}") == "OK\n" }

// Returns the start of the row for all floors: the number of waits, and their mean.
fn overall(connection: Str) -> Text {
  report = ask(connection, "FLOORS")
  row = report.lines().first_where(line => line.trim().starts_with("all ")) else return report
  row.words().list()[1..3].join(" ")
}

// One wait of 40 seconds, with the records around it that show that it's complete.
const hall_lines: List<Text> = [
  "hall 1 2020-01-06T06:00:00+09:00 BEAT",
  "hall 2 2020-01-06T07:00:00+09:00 PRESS 12 down",
  "hall 3 2020-01-06T07:00:20+09:00 PRESS 12 down",
  "hall 4 2020-01-06T08:00:00+09:00 BEAT",
]

const car_lines: List<Text> = [
  "a 1 2020-01-06T06:00:00+09:00 BEAT",
  "a 2 2020-01-06T07:00:40+09:00 OPEN 12 down",
  "a 3 2020-01-06T07:00:50+09:00 CLOSE 12 10",
  "a 4 2020-01-06T08:00:00+09:00 BEAT",
]

const press = "hall 1 2020-01-06T07:00:00+09:00 PRESS 12 down"

test "each line of a datagram gets its own receipt" {
  with_server(() => {
    expect send("hall", [press, "hall 2 nonsense", press]) == "saved malformed duplicate"
  })
}

test "a record may end in CR LF, and an empty line gets a receipt unless it's at the end" {
  with_server(() => {
    beats: List<Text> = [
      "hall 1 2020-01-06T07:00:01+09:00 BEAT",
      "hall 2 2020-01-06T07:00:02+09:00 BEAT",
    ]
    expect send("hall", ["{beats[0]}\r\n\r\n{beats[1]}\r\n\r\n"]) == "saved malformed saved"
    expect send("hall", beats) == "duplicate duplicate"
  })
}

test "a datagram that isn't signed with the key gets no reply, and saves nothing" {
  with_server(() => {
    expect exchange("stranger", press) == ""
    expect exchange("stranger", "\n{press}") == ""
    expect exchange("stranger", "not hex\n{press}") == ""
    expect exchange("stranger", "{signature_of(press, "some other long secret")}\n{press}") == ""
    expect exchange("stranger", "{signature_of(press, secret)[..32]}\n{press}") == ""
    expect exchange("stranger", "{signature_of("other lines", secret)}\n{press}") == ""
    expect send("hall", [press]) == "saved"
  })
}

test "a datagram of over 8,192 bytes is dropped, and the server carries on" {
  with_server(() => {
    room = 8_192 - 65  // The signature's line has 65 bytes.
    expect send("hall", [press.pad_end(room + 1)]) == ""
    expect send("hall", [press.pad_end(room)]) == "saved"
  })
}

test "the server doesn't start with a key that could be guessed" {
  with_server(() => {
    send_sigterm()
    since = checkpoint()
    start(["CONTROLLER_KEY=short"])
    expect since.exit_codes() == [2]
  })
}

test "an acknowledged record survives a power failure" {
  with_server(() => {
    expect send("hall", [press]) == "saved"
    power_loss()
    start([])
    expect send("hall", [press]) == "duplicate"
  })
}

test "a record that can't be saved isn't acknowledged" {
  with_server(() => {
    set_disk_fault(:full)
    expect send("hall", [press]) == ""
    set_disk_fault(:ok)
    wait(5s)  // The store sets its reserve of room aside again before it takes writes.
    expect send("hall", [press]) == "saved"
  })
}

test "a wait is incomplete until its delayed records arrive" {
  with_server(() => {
    sign_in("chair")
    expect ask("chair", "floors") == "No calls.\nOK\n"
    expect send("car", car_lines) == "saved saved saved saved"
    expect send("hall", hall_lines[2..]) == "saved saved"
    expect send("hall", hall_lines[..1]) == "saved"
    expect overall("chair") == "0 -"
    expect send("hall", hall_lines[1..2]) == "saved"
    expect overall("chair") == "1 0:40"
  })
}

test "records that arrive at once, twice over, make one wait" {
  with_server(() => {
    lines = hall_lines + car_lines
    receipts =
      simulate(only: [], () => tasks.map_index(16, i => send("socket-{i}", [lines[i % 8]])))
    for i in 0..8 {
      expect [receipts[i], receipts[i + 8]].sorted() == ["duplicate", "saved"]
    }

    sign_in("chair")
    expect overall("chair") == "1 0:40"
  })
}

// This runs many times, each with a different crash or disk fault inside `simulate`.
test "whatever fails while a wait is being settled, it's counted once" {
  with_server(() => {
    expect send("hall", hall_lines + car_lines).words().all(receipt => receipt == "saved")
    next_week = "hall 5 2020-01-13T08:00:00+09:00 BEAT"
    receipt = simulate(() => send("hall", [next_week]))
    wait(5s)

    again = send("hall again", [next_week])
    expect again == "duplicate" or (again == "saved" and receipt == "")
    expect send("hall again", hall_lines[1..2]) == "late"

    power_loss()
    start([])
    sign_in("chair")
    expect overall("chair") == "1 0:40"
  })
}

// This too runs with many crashes and disk faults.
test "outages and canceled calls outlast settling and a restart, whatever fails" {
  with_server(() => {
    troubles: List<Text> = [
      "b 1 2020-01-06T06:00:00+09:00 BEAT",
      "b 2 2020-01-06T06:50:00+09:00 OUT",
      "b 1 2020-01-06T06:52:40+09:00 BEAT",
      "b 2 2020-01-06T06:58:20+09:00 OUT",
      "hall 5 2020-01-06T08:10:00+09:00 PRESS 3 up",
      "hall 6 2020-01-06T08:10:20+09:00 CANCEL 3 up",
      "hall 7 2020-01-06T08:20:00+09:00 BEAT",
      "a 5 2020-01-06T08:20:00+09:00 BEAT",
    ]
    expect send("hall", hall_lines + car_lines + troubles)
      .words()
      .all(receipt => receipt == "saved")
    days_later = "hall 8 2020-01-10T08:58:20+09:00 BEAT"
    _ = simulate(() => send("hall", [days_later]))
    wait(5s)
    expect send("hall again", [days_later]) is "saved" | "duplicate"
    expect send("hall again", troubles[5..6]) == "late"

    power_loss()
    start([])
    sign_in("chair")
    expect ask("chair", "LONGEST service=short").lines() == [
      "0:40  floor 12 going down, from 2020-01-06 07:00:00, pressed twice, answered by car a",
      "      car b was out of service for 0:40",
      "Calls canceled: 1",
      "OK",
    ]
    expect ask("chair", "LONGEST service=full") == "No calls.\nOK\n"
    expect ask("chair", "outages").lines() == [
      "5880:00  car b, from 2020-01-06 06:58:20, still out",
      "2:40  car b, from 2020-01-06 06:50:00",
      "OK",
    ]
  }, has_car_b: true)
}

test "a call that's taken back reads the same after four more days and a restart" {
  with_server(() => {
    expect send("hall", [
      "hall 1 2020-01-06T06:00:00+09:00 BEAT",
      "hall 2 2020-01-06T07:00:00+09:00 PRESS 12 down",
      "hall 3 2020-01-06T07:00:02+09:00 CANCEL 12 down",
      "hall 4 2020-01-06T08:00:00+09:00 BEAT",
      "a 1 2020-01-06T06:00:00+09:00 BEAT",
      "a 2 2020-01-06T08:00:00+09:00 BEAT",
    ]) == "saved saved saved saved saved saved"
    commands: List<Str> = ["LONGEST", "FLOORS", "HOURS", "GRID"]
    sign_in("chair")
    reports = commands.map(command => ask("chair", command))
    expect reports[0] == "Calls taken back: 1\nOK\n"

    expect send("hall", ["hall 5 2020-01-10T08:00:00+09:00 BEAT"]) == "saved"
    expect send("hall", ["hall 3 2020-01-06T07:00:02+09:00 CANCEL 12 down"]) == "late"
    power_loss()
    start([])
    sign_in("secretary")
    expect commands.map(command => ask("secretary", command)) == reports
  })
}

test "HELP counts the 3 seconds for taking a call back from its first press" {
  with_server(() => {
    sign_in("chair")
    help = ask("chair", "HELP")
    lines = help.lines()
    canceled = lines.find_where(line => line.starts_with("A call is canceled if"))
      else panic("HELP has no rule for canceled calls")
    expect lines[canceled + 1..canceled + 3] == [
      "A CANCEL within 3 seconds of a call's first press takes the call back. It's in no average.",
      "An extra press doesn't start those 3 seconds afresh, even after a full car.",
    ]
    expect not help.contains("within 3 seconds of a press")
    expect not help.contains("it still gets the 30 seconds")
  })
}

test "nobody reads a report without a token" {
  with_server(() => {
    for (first_line, refusal) in [
      ("FLOORS", "begin with LOGIN and your token"),
      ("LOGIN", "wrong token"),
      ("LOGIN {secret}", "wrong token"),
    ] {
      reply = write_bytes("stranger", "{first_line}\nFLOORS\n", 5s)
      expect reply.bytes() == "ERR {refusal}\n" and reply.is_closed()
      close("stranger")
    }
  })
}

test "a stranger is told the same whether or not anyone has pressed" {
  with_server(() => {
    if each(false, true) { expect send("hall", hall_lines) == "saved saved saved saved" }
    (line, refusal) =
      each(("LONGEST", "begin with LOGIN and your token"), ("LOGIN {token}x", "wrong token"))
    expect write_bytes("stranger", "{line}\nLONGEST\n", 5s).bytes() == "ERR {refusal}\n"

    // Nor does the committee's token let anyone add a record, or learn from its receipt.
    expect exchange("other", "{signature_of(hall_lines[1], token)}\n{hall_lines[1]}") == ""
  })
}

test "a mistyped command leaves the connection open, and QUIT or an endless line closes it" {
  with_server(() => {
    sign_in("chair")
    expect ask("chair", "FLORS").starts_with("ERR unknown command")
    expect ask("chair", "help").ends_with("going=down\nOK\n")
    (line, farewell) = each(("QUIT", "OK\n"), ("x".repeat(2_000)[..], "ERR line too long\n"))
    reply = write_bytes("chair", "{line}\n", 5s)
    expect reply.bytes() == farewell and reply.is_closed()
  })
}

test "a command may be in lower case and end in CR LF, and a reply's lines end in LF alone" {
  with_server(() => {
    reply = write_bytes("chair", "login {token}\r\n\r\noutages\r\nquit\r\n", 5s)
    expect reply.bytes() == "OK\nERR unknown command, try HELP\nNo outages.\nOK\nOK\n"
  })
}

test "a command may have 1,024 bytes before its line's end, and no more" {
  with_server(() => {
    sign_in("chair")
    ending = each("\n", "\r\n")
    longest = write_bytes("chair", "{"OUTAGES".pad_end(1_024)}{ending}", 5s)
    expect longest.bytes() == "No outages.\nOK\n" and not longest.is_closed()
    too_long = write_bytes("chair", "{"OUTAGES".pad_end(1_025)}{ending}", 5s)
    expect too_long.bytes() == "ERR line too long\n" and too_long.is_closed()
  })
}

test "the server stops cleanly, even while it's saving" {
  with_server(() => {
    sign_in("chair")
    set_disk_fault(:slow(500ms))
    since = checkpoint()
    _ = tasks.all(
      () => send("hall", [press]),
      () => {
        wait(100ms)
        send_sigterm()
      },
    )
    expect since.exit_codes() == [0]
  })
}
