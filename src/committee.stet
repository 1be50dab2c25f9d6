// Handles one connection from the residents' committee: a sign-in, and then a command on each line.
import net
import server/auth_throttle
import server/config
import server/listener
import server/saved_state
import server/store
import ./queries
import ./records { Name }
import ./reports
import ./state { database }

const max_line_size = 1_024

pub const options: listener.Options = listener.Options {
  idle_timeout: 10m,
  request_read_timeout: 60s,
  shutdown_timeout: 4s,
}

pub fn handle_connection(
  edit connection: listener.Connection,
  tokens: config.Tokens,
  controllers: [Name],
) {
  // Nothing is read from the store, and no command is run, for someone who hasn't shown a token.
  claim before store.read_state(_, _) {
    auth_throttle.verify_token_text(_, _, tokens) returned :valid(_)
  }

  claim before respond(_, _, _) {
    auth_throttle.verify_token_text(_, _, tokens) returned :valid(_)
  }

  claim never uses saved_state.Store except [respond]
  claim never uses saved_state.Database.change

  // Until a token is accepted, all that's sent is one of these refusals.
  claim before listener.Connection.send(_, reply) {
    auth_throttle.verify_token_text(_, _, tokens) returned :valid(_)
      or reply == "ERR begin with LOGIN and your token\n"
      or reply == "ERR wrong token\n"
      or reply == "ERR try later\n"
  }

  connection.mark_idle()  // A shutdown doesn't wait for a connection that is between requests.
  (command, token) = cut_command(connection.read_line(max_line_size))
  if command != "LOGIN" {
    return connection.send("ERR begin with LOGIN and your token\n")
  }

  match auth_throttle.verify_token_text(connection.socket, token, tokens) {
    :valid(_) => connection.send("OK\n")
    :invalid => return connection.send("ERR wrong token\n")
    :try_later => return connection.send("ERR try later\n")
  }

  loop {
    connection.mark_idle()
    (name, rest) = cut_command(connection.read_line(max_line_size))
    if name == "QUIT" { return connection.send("OK\n") }
    connection.send(respond(name, rest, controllers))
  }
}

// People type these lines, so a command's name may be in either case.
fn cut_command(line: [u8]) -> (Text, Text) {
  text = line.utf8_lossy()
  (name, rest) = text.trim().cut(' ')
  (name.upper_ascii(), (rest else "").trim())
}

fn respond(name: Str, rest: Str, controllers: [Name]) -> Text {
  if name == "HELP" { return "{queries.help}\nOK\n" }
  query = queries.parse(name, rest) catch e { return "ERR {e.advice}\n" }
  report = store.read_state(
    database.state(),
    state => reports.run(state, controllers, query),
  ) catch e {
    Log.line("can't read the waits: {e}")
    return "ERR the waits can't be read now\n"
  }

  "{report}OK\n"
}

// The listener calls this whenever a connection ends, unless handle_connection returned normally.
pub fn send_goodbye(socket: net.Conn, reason: listener.EndReason) {
  match reason {
    :full => _ = Net.write(socket, "ERR too many connections\n")
    :too_long => _ = Net.write(socket, "ERR line too long\n")
    :draining | :idle | :stopped(_) | :closed | :aborted => {}
  }
}
