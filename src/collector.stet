// Takes the controllers' datagrams, and acknowledges their records once those are on disk.
import codec
import keys
import net
import tasks
import server/rules
import server/saved_state
import ./records { Name }
import ./state { database, Receipt }

const max_datagram_size = 8_192
const max_datagrams_in_progress = 256

data Datagram { sender: net.Peer, bytes: List<u8> }

// Serves until it's canceled or the socket fails. Each datagram has a task of its own, so that
// those that arrive together share one write to the disk.
pub fn serve(socket: net.Socket, key: keys.Key, controllers: [Name]) {
  tasks.workers<Datagram>(
    max_tasks: max_datagrams_in_progress,
    limits: tasks.request_limits,
    () => next_datagram(socket),
    datagram => handle_datagram(socket, key, controllers, datagram) catch e {
      Log.line("can't save a datagram: {e}")
    },
  )
}

fn next_datagram(socket: net.Socket) -> tasks.Next<Datagram> {
  var bytes = List<u8>()

  // A longer datagram is dropped.
  match Udp.receive(socket, edit bytes, max_datagram_size) {
    :ok(_, sender) => :ok(Datagram { sender, bytes })
    :refused | :timed_out => :not_yet
    :closed | :canceled | :malformed => :done
  }
}

// A controller sends a datagram again until it gets a reply, so silence is the answer to a failure.
// It's also the answer to a stranger, whose address may be forged.
fn handle_datagram(socket: net.Socket, key: keys.Key, controllers: [Name], datagram: Datagram) {
  // Only lines that were signed with the controllers' key are saved.
  claim before save(saved, _) { keys.verify(key, saved, _) returned some(_) }
  claim never uses saved_state.Store except [save]
  claim before Udp.reply(_, _, _) { save(_, _) returned _ }

  (first_line, rest) = datagram.bytes.cut('\n')
  lines = rest else return
  signature = codec.from_hex(first_line.trim()) else return
  if keys.verify(key, lines, signature) is none { return }

  // The signature tells the controller which of its datagrams this reply is for.
  var reply = "{codec.hex(signature)}\n"
  for receipt in save(lines, controllers) { reply.add("{receipt.name}\n") }

  _ = Udp.reply(socket, datagram.sender, reply)
}

// Returns a receipt for each line.
fn save(lines: [u8], controllers: [Name]) -> List<Receipt> {
  claim if succeeds { saved_state.Database.change returned _ }

  parsed = lines.trim_end().split('\n').map(line => records.parse(line))
  database.change(rules.no_caller(), (state, tx) => {
    receipts = state.add_all(parsed, controllers, tx.now)
    state.settle(controllers)
    receipts
  })
}
