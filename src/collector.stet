// Takes the controllers' datagrams, and acknowledges their records once those are on disk.
import net
import tasks
import server/rules
import ./records
import ./state { database, Receipt }

const max_datagram_size = 8_192
const max_datagrams_in_progress = 256

data Datagram { sender: net.Peer, bytes: List<u8> }

// Serves until it's canceled or the socket fails. Each datagram has a task of its own, so that
// those that arrive together share one write to the disk.
pub fn serve(socket: net.Socket) {
  tasks.workers<Datagram>(
    max_tasks: max_datagrams_in_progress,
    limits: tasks.request_limits,
    () => next_datagram(socket),
    datagram => handle_datagram(socket, datagram),
  )
}

fn next_datagram(socket: net.Socket) -> tasks.Next<Datagram> {
  var bytes = List<u8>()

  // A longer datagram is dropped.
  match Udp.receive(socket, edit bytes, max_datagram_size) {
    :ok(_, sender) => :ok(Datagram { sender, bytes })
    :refused | :timed_out => :not_yet
    :closed | :canceled | :malformed => :done
  }
}

// A controller sends a datagram again until it gets a reply, so silence is the answer to a failure.
fn handle_datagram(socket: net.Socket, datagram: Datagram) {
  receipts = save(datagram.bytes) catch e { return Log.line("can't save a datagram: {e}") }
  _ = Udp.reply(socket, datagram.sender, receipts.map(receipt => "{receipt.name}\n").join(""))
}

// Returns a receipt for each line.
fn save(lines: [u8]) -> List<Receipt> {
  parsed = lines.trim_end().split('\n').map(line => records.parse(line))
  database.change(rules.no_caller(), (state, _) => {
    var receipts = List<Receipt>()
    for line in parsed {
      receipts.push(if line is some(record) { state.add(record) } else { :malformed })
    }

    receipts
  })
}
