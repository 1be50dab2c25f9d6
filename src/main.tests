// These tests run the real main on a simulated network, disk and clock.
import codec
import sha256
import server/scenarios {
  checkpoint, power_loss, send_sigterm, set_disk_fault, start, udp_connect_to, wait, write_bytes,
}

with scenarios

const collector_port: net.Port = 8090
const secret = "the controllers' shared secret"

fn with_server(scenario: fn()) {
  scenarios.run(
    main,
    settings: [
      "--collect",
      "127.0.0.1:8090",
      "--data",
      "data",
      "--controller",
      "hall",
      "--controller",
      "a",
      "CONTROLLER_KEY={secret}",
    ],
    scenario,
  )
}

fn signature_of(body: Str, key: Str) -> Text { codec.hex(sha256.hmac(key, body).to_send()) }

fn exchange(socket: Str, datagram: Str) -> Text {
  udp_connect_to(socket, collector_port)
  write_bytes(socket, datagram, 2s).bytes().utf8_lossy()
}

// Sends these lines in one datagram, and returns their receipts, which are empty if no reply came.
fn send(socket: Str, lines: [Str]) -> Text {
  body = lines.join("\n")
  signature = signature_of(body, secret)
  reply = exchange(socket, "{signature}\n{body}")
  if reply.is_empty() { return "" }
  expect reply.lines()[0] == signature
  reply.lines()[1..].join(" ")
}

const press = "hall 1 2020-01-06T07:00:00+09:00 PRESS 12 down"

test "each line of a datagram gets its own receipt" {
  with_server(() => {
    expect send("hall", [press, "hall 2 nonsense", press]) == "saved malformed duplicate"
  })
}

test "a datagram that isn't signed with the key gets no reply, and saves nothing" {
  with_server(() => {
    expect exchange("stranger", press) == ""
    expect exchange("stranger", "\n{press}") == ""
    expect exchange("stranger", "{signature_of(press, "some other long secret")}\n{press}") == ""
    expect exchange("stranger", "{signature_of(press, secret)[..32]}\n{press}") == ""
    expect exchange("stranger", "{signature_of("other lines", secret)}\n{press}") == ""
    expect send("hall", [press]) == "saved"
  })
}

test "the server doesn't start with a key that could be guessed" {
  with_server(() => {
    send_sigterm()
    since = checkpoint()
    start(["CONTROLLER_KEY=short"])
    expect since.exit_codes() == [2]
  })
}

test "an acknowledged record survives a power failure" {
  with_server(() => {
    expect send("hall", [press]) == "saved"
    power_loss()
    start([])
    expect send("hall", [press]) == "duplicate"
  })
}

test "a record that can't be saved isn't acknowledged" {
  with_server(() => {
    set_disk_fault(:full)
    expect send("hall", [press]) == ""
    set_disk_fault(:ok)
    wait(5s)  // The store sets its reserve of room aside again before it takes writes.
    expect send("hall", [press]) == "saved"
  })
}

test "the server stops cleanly" {
  with_server(() => {
    expect send("hall", [press]) == "saved"
    since = checkpoint()
    send_sigterm()
    expect since.exit_codes() == [0]
  })
}
