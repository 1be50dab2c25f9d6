// Plays the controllers of a made-up tower, so that there's something to report on.
import cli
import io
import random
import settings
import ./sender
import ./traffic { Traffic }

const lines_per_datagram = 100

type Days = Int where 1 <= it <= 3_650
type Permille = Int where 0 <= it <= 1_000

// Sends days of elevator traffic, up to an hour ago, signed with CONTROLLER_KEY.
data Options is cli.Cli {
  to: settings.Peer,  // the server's --collect address
  days: Days = 7,
  lose: Permille = 0,  // how many records in a thousand are never sent
}

fn main() -> u8 {
  Options { to, days, lose } = cli.read<Options>("elevator-demo")
  key = settings.secret("CONTROLLER_KEY") else return io.report(2, "set CONTROLLER_KEY")
  :ok(socket) = Udp.connect(to.host, to.port) else return io.report(1, "can't reach that address")

  var tower = Traffic(Clock.now().round_down(1h) - days * 24h - 1h, 1), rng = random.new(1)
  var receipts = Map<Text, Int>()
  for day in 1..=days {
    tower.run(24h)
    if day == days { tower.wind_down() }
    lines = replace(edit tower.lines, []).filter(_ => rng.below(1_000) >= lose)
    for part in lines.chunks(lines_per_datagram) {
      for receipt in sender.send(socket, key.expose(), part) { receipts.increment(receipt) }
    }
  }

  for receipt, count in receipts { Console.print("{receipt}: {count}") }
  Console.print("true waits: {tower.waits.size}")
  0
}
