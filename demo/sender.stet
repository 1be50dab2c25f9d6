// The controllers' side of the protocol: it signs their lines, and sends them until they're
// acknowledged.
import codec
import net
import sha256
import tasks

const max_attempts = 10
const reply_timeout = 1s
const max_reply_size = 65_535

pub data NoReply {}

NoReply is Shown {
  fn text(self) -> LogLine {
    "the server didn't reply. Is it running, with the same CONTROLLER_KEY?"
  }
}

// Sends the lines as one datagram, and returns their receipts.
pub fn send(socket: net.Socket, key: Str, lines: [Text]) -> List<Text> {
  body = lines.join("\n")
  signature = codec.hex(sha256.hmac(key, body).to_send())
  for _ in 0..max_attempts {
    _ = Udp.write(socket, "{signature}\n{body}")
    if receive(socket, signature) is some(receipts) { return receipts }
  }

  fail NoReply {}
}

// Ignores late replies to earlier datagrams.
fn receive(socket: net.Socket, signature: Str) -> List<Text>? {
  tasks.limit_waits(reply_timeout, () => {
    loop {
      var bytes = List<u8>()
      match Udp.receive(socket, edit bytes, max_reply_size) {
        :ok(_, _) => {}
        :refused => continue  // The server may still be starting.
        :timed_out | :closed | :canceled | :malformed => return none
      }

      reply = bytes.utf8_lossy()
      if reply.strip_prefix("{signature}\n") is some(receipts) {
        return receipts.lines().map(receipt => "{receipt}")
      }
    }
  })
}
