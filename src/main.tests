// These tests run the real main on a simulated network, disk and clock.
import server/scenarios {
  checkpoint, power_loss, send_sigterm, set_disk_fault, start, udp_connect_to, write_bytes,
}

with scenarios

const collector_port: net.Port = 8090

fn with_server(scenario: fn()) {
  scenarios.run(main, settings: ["--collect", "127.0.0.1:8090", "--data", "data"], scenario)
}

// Sends these lines in one datagram, and returns their receipts, which are empty if no reply came.
fn send(socket: Str, lines: [Str]) -> Text {
  udp_connect_to(socket, collector_port)
  reply = write_bytes(socket, lines.join("\n"), 2s).bytes().utf8_lossy()
  reply.lines().join(" ")
}

const press = "hall 1 2020-01-06T07:00:00+09:00 PRESS 12 down"

test "each line of a datagram gets its own receipt" {
  with_server(() => {
    expect send("hall", [press, "hall 2 nonsense", press]) == "saved malformed duplicate"
  })
}

test "an acknowledged record survives a power failure" {
  with_server(() => {
    expect send("hall", [press]) == "saved"
    power_loss()
    start([])
    expect send("hall", [press]) == "duplicate"
  })
}

test "a record that can't be saved isn't acknowledged" {
  with_server(() => {
    set_disk_fault(:full)
    expect send("hall", [press]) == ""
    set_disk_fault(:ok)
    expect send("hall", [press]) == "saved"
  })
}

test "the server stops cleanly" {
  with_server(() => {
    expect send("hall", [press]) == "saved"
    since = checkpoint()
    send_sigterm()
    expect since.exit_codes() == [0]
  })
}
