// Runs the built server on real sockets: a week of a made-up tower's traffic, in datagrams of the
// largest size, and then each report, before and after a restart.
import exec
import net
import settings
import /demo/sender
import /demo/traffic { Traffic }

const key: Literal = "a key for this test alone"
const token: Literal = "a-token-for-this-test-alone"
const max_datagram_size = 8_192
const signature_line_size = 65

fn start_server(port: net.Port) -> exec.Child {
  program = Env.get("PROGRAM") else panic("PROGRAM isn't set")
  var words: List<Text> = ["--collect", "127.0.0.1:{port}", "--listen", "127.0.0.1:{port}"]
  words += ["--data", "data"] + traffic.controllers.map(name => "--controller={name}")
  variables: List<exec.EnvVar> = [
    exec.EnvVar { name: "CONTROLLER_KEY", value: "{key}" },
    exec.EnvVar { name: "COMMITTEE_TOKENS", value: "chair:{token}" },
  ]
  start = exec.Start { output: :pipe, error: :inherit, settings: variables }
  :started(server) =
    exec.start(exec.any_program(program, words), start) else panic("the server didn't start")
  if Exec.stream(server, :output)?.next() is none { panic("the server didn't start") }
  server
}

fn stop_server(take server: exec.Child) {
  if exec.stop(server, :term, 10s) is not :exited(0) { panic("the server didn't stop cleanly") }
}

// Each datagram's last line is padded, so that it has exactly the largest size.
fn send_all(port: net.Port, lines: [Text]) {
  :ok(socket) = Udp.connect("127.0.0.1", port) else panic("there's no socket")
  for part in lines.chunks(150) {
    var padded = copy part
    spare = max_datagram_size - signature_line_size - part.join("\n").size
    padded[part.size - 1].add(" ".repeat(spare))
    receipts = sender.send(socket, key, padded)
    if receipts.count(receipt => receipt is "saved" | "duplicate") != part.size {
      panic("a record was refused")
    }
  }
}

fn reports(port: net.Port) -> Text {
  connection = net.connect("127.0.0.1", port)
  connection.add(
    "LOGIN {token}\nFLOORS\nHOURS\nGRID\nLONGEST top=1000\nGAPS\nOUTAGES\nQUIT\n".bytes
  )
  var bytes = List<u8>()
  while connection.next() is some(part) { bytes.extend(part) }
  bytes.utf8_lossy()
}

fn main() {
  port = settings.port("PORT") else panic("PORT isn't set")
  var tower = Traffic(Clock.now().round_down(24h) - 8 * 24h, 1)
  tower.run(7 * 24h)
  tower.wind_down()

  server = start_server(port)
  send_all(port, tower.lines)
  text = reports(port)
  stop_server(server)

  if text.lines().count(line => line == "OK") != 8 { panic("a command was refused") }
  row = text.lines().first_where(line => line.trim().starts_with("all ")) else panic("no total")
  total_ms = tower.waits.sum(wait => (wait.answered_at - wait.pressed_at).ms())
  mean = (total_ms / tower.waits.size + 500) / 1_000
  truth = "all {tower.waits.size} {mean / 60}:{(mean % 60).zero_pad(2)}"
  if row.words().list()[..3].join(" ") != truth { panic("the waits aren't the residents' own") }

  restarted = start_server(port)
  if reports(port) != text { panic("a restart changed a report") }
  stop_server(restarted)
}
